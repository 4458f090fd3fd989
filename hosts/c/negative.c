// A small artist's tool. It keeps the files, and leaves the tones to the library. This file has the
// calls that make a negative and draw a chart. The files, the options and the report are in tool/.
//
//     negative [--max-ink PERCENT] SCAN.pgm PATCHES.txt PHOTO.pgm NEGATIVE.pgm
//     negative --chart COLUMNS ROWS SIDE CHART.pgm
//
// It exits with 0 if it wrote the negative or the chart, 1 if the strip has too few tones or too many
// spoiled patches, and 2 for bad input, a failed write or a lack of memory. Unless it exits with 0, the
// output is as it was.
#include <signal.h>
#include <stdlib.h>
#include "sunprint.h"
#include "tool/give_up.h"
#include "tool/options.h"
#include "tool/patch_file.h"
#include "tool/picture.h"
#include "tool/report.h"
#include "tool/save.h"

// Hands the scan, the patches and the photograph to the library, which turns the photograph into its negative.
static sunprint_CalibrationOrRefusal convert(
  const Picture *scanned, sunprint_PatchSlice patches, uint16_t max_ink, Picture *photo) {
  sunprint_Scan scan = {.width = scanned->width, .height = scanned->height, .stride = scanned->width};
  scan.pixels = scanned->white == 255
    ? (sunprint_Pixels){.kind = sunprint_Pixels_gray8, .gray8 = {scanned->pixels, scanned->size}}
    : (sunprint_Pixels){.kind = sunprint_Pixels_gray16, .gray16 = {scanned->pixels, scanned->size}};

  return photo->white == 255
    ? sunprint_make_negative8_up_to(&scan, patches, max_ink, (sunprint_MutableBytes){photo->pixels, photo->size})
    : sunprint_make_negative16_up_to(&scan, patches, max_ink, (sunprint_MutableU16Slice){photo->pixels, photo->size});
}

// Returns false if the strip has too few tones or too many spoiled patches.
static bool make_negative(NegativeOptions options) {
  Picture scanned = read_picture(options.scan_path);
  sunprint_PatchSlice patches = read_patches(options.patches_path);
  Picture photo = read_picture(options.photo_path);
  FILE *report = is_standard_output(options.out_path) ? stderr : stdout;

  sunprint_CalibrationOrRefusal result;
  WITHIN_MEMORY(options.scan_path, result = convert(&scanned, patches, options.max_ink, &photo));

  bool is_made = result.kind == sunprint_CalibrationOrRefusal_ok;
  if (is_made) {
    Save save = begin_save(options.out_path, &photo);
    report_negative(report, &result.ok, patches);
    if (!has_arrived(report)) abandon_save(&save, "the report", reason_for(errno));
    finish_save(&save);
    sunprint_drop_Calibration(&result.ok);
  } else {
    report_refusal(report, &result.failed, patches, &options);
    if (!has_arrived(report)) give_up("the report", reason_for(errno));
    sunprint_drop_Refusal(&result.failed);
  }

  free(scanned.pixels);
  free((void *)patches.data);
  free(photo.pixels);
  return is_made;
}

static void draw_chart(ChartOptions options) {
  sunprint_ChartPictureOrChartRefusal drawn;
  WITHIN_MEMORY(options.out_path, drawn = sunprint_Chart_draw(&options.chart, options.side));
  if (drawn.kind != sunprint_ChartPictureOrChartRefusal_ok) give_up("--chart", chart_refusal_text(drawn.failed));

  Picture picture = {drawn.ok.width, drawn.ok.height, 255, drawn.ok.pixels.size, drawn.ok.pixels.data};
  Save save = begin_save(options.out_path, &picture);
  finish_save(&save);
  sunprint_drop_ChartPicture(&drawn.ok);
}

int main(int argc, char **argv) {
  // These would kill the tool at a failed write, before it could say why or undo its save.
  signal(SIGPIPE, SIG_IGN);
  signal(SIGXFSZ, SIG_IGN);

  if (asks_for_chart(argc, argv)) {
    draw_chart(read_chart_options(argc, argv));
    return 0;
  }
  return make_negative(read_negative_options(argc, argv)) ? 0 : 1;
}
