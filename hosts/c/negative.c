// A small artist's tool. It keeps the files, and leaves the tones to the library.
//
//     negative [--max-ink PERCENT] SCAN.pgm PATCHES.txt PHOTO.pgm NEGATIVE.pgm
//     negative --chart COLUMNS ROWS SIDE CHART.pgm
//
// It exits with 0 if it wrote the negative or the chart, 1 if the strip has too few tones or too many
// spoiled patches, and 2 for bad input, a failed write or a lack of memory. Unless it exits with 0, the
// output is as it was.
#include <ctype.h>
#include <signal.h>
#include <stdlib.h>
#include <string.h>
#include "sunprint.h"
#include "tool/give_up.h"
#include "tool/numbers.h"
#include "tool/options.h"
#include "tool/picture.h"
#include "tool/report.h"
#include "tool/save.h"

// ---- The patch file. A line is a patch's x, y, width, height and ink in percent, or a chart ----

static bool parse_patch(const char *line, sunprint_Patch *patch) {
  uint32_t box[4];
  for (int i = 0; i < 4; i++) {
    if (!parse_whole(&line, &box[i])) return false;
  }

  *patch = (sunprint_Patch){.x = box[0], .y = box[1], .width = box[2], .height = box[3]};
  return parse_ink(line, &patch->ink);
}

// Returns what follows the word `chart`, or NULL if the line doesn't begin with it.
static const char *after_chart(const char *line) {
  while (isspace((unsigned char)*line)) line++;
  return strncmp(line, "chart", strlen("chart")) == 0 ? line + strlen("chart") : NULL;
}

static bool parse_chart(const char *text, sunprint_Chart *chart, sunprint_CornerArray4 *corners) {
  if (!isspace((unsigned char)*text)) return false;
  if (!parse_whole(&text, &chart->columns) || !parse_whole(&text, &chart->rows)) return false;
  for (int i = 0; i < 4; i++) {
    if (!parse_whole(&text, &corners->data[i].x) || !parse_whole(&text, &corners->data[i].y)) return false;
  }
  return *text == '\0';
}

// This is like getline, but a line ends at LF, CR LF or CR, and its end is left out.
static ssize_t read_line(char **line, size_t *capacity, FILE *file, const char *path) {
  int c = getc(file);
  if (c == EOF) return -1;

  size_t size = 0;
  for (;; c = getc(file)) {
    if (size == *capacity) {
      *capacity = 2 * size + 80;
      *line = realloc(*line, *capacity);
      if (!*line) give_up(path, reason_for(ENOMEM));
    }
    if (c == '\n' || c == '\r' || c == EOF) break;
    (*line)[size++] = c;
  }

  if (c == '\r' && (c = getc(file)) != '\n') ungetc(c, file);
  (*line)[size] = '\0';
  return size;
}

static _Noreturn void give_up_at(const char *path, size_t line_number, const char *verb, const char *rest) {
  char why[200];
  snprintf(why, sizeof why, "line %zu %s %s", line_number, verb, rest);
  give_up(path, why);
}

static void append(sunprint_PatchSlice *patches, const sunprint_Patch *more, size_t count, const char *path) {
  sunprint_Patch *all = realloc((void *)patches->data, (patches->size + count) * sizeof *all);
  if (!all) give_up(path, reason_for(ENOMEM));
  memcpy(all + patches->size, more, count * sizeof *all);
  *patches = (sunprint_PatchSlice){all, patches->size + count};
}

static sunprint_PatchSlice read_patches(const char *path) {
  FILE *file = open_file(path, "r");
  sunprint_PatchSlice patches = {NULL, 0};
  size_t capacity = 0;
  char *line = NULL;
  ssize_t size;
  for (size_t number = 1; (size = read_line(&line, &capacity, file, path)) >= 0; number++) {
    char *comment = memchr(line, '#', size);
    if (comment) size = comment - line;
    line[size] = '\0';
    if (strspn(line, " \t") == (size_t)size) continue;

    bool has_nul = memchr(line, '\0', size);
    const char *chart_text = after_chart(line);
    if (chart_text) {
      sunprint_Chart chart;
      sunprint_CornerArray4 corners;
      if (has_nul || !parse_chart(chart_text, &chart, &corners)) {
        give_up_at(path, number, "isn't", "chart, columns, rows, and x and y for four corners, in whole numbers");
      }

      sunprint_PatchListOrChartRefusal found;
      WITHIN_MEMORY(path, found = sunprint_Chart_patches(&chart, &corners));
      if (found.kind != sunprint_PatchListOrChartRefusal_ok) {
        give_up_at(path, number, "is refused:", chart_refusal_text(found.failed));
      }
      append(&patches, found.ok.data, found.ok.size, path);
      sunprint_drop_PatchList(&found.ok);
    } else {
      sunprint_Patch patch;
      if (has_nul || !parse_patch(line, &patch)) {
        give_up_at(path, number, "isn't", "x, y, width, height and ink from 0 to 100");
      }
      append(&patches, &patch, 1, path);
    }
  }

  if (ferror(file)) give_up(path, reason_for(errno));
  free(line);
  fclose(file);
  return patches;
}

// ---- The calls ----

// Hands the scan, the patches and the photograph to the library, which turns the photograph into its negative.
static sunprint_CalibrationOrRefusal convert(
  const Picture *scanned, sunprint_PatchSlice patches, uint16_t max_ink, Picture *photo) {
  sunprint_Scan scan = {.width = scanned->width, .height = scanned->height, .stride = scanned->width};
  scan.pixels = scanned->white == 255
    ? (sunprint_Pixels){.kind = sunprint_Pixels_gray8, .gray8 = {scanned->pixels, scanned->size}}
    : (sunprint_Pixels){.kind = sunprint_Pixels_gray16, .gray16 = {scanned->pixels, scanned->size}};

  return photo->white == 255
    ? sunprint_make_negative8_up_to(&scan, patches, max_ink, (sunprint_MutableBytes){photo->pixels, photo->size})
    : sunprint_make_negative16_up_to(&scan, patches, max_ink, (sunprint_MutableU16Slice){photo->pixels, photo->size});
}

// Returns false if the strip has too few tones or too many spoiled patches.
static bool make_negative(NegativeOptions options) {
  Picture scanned = read_picture(options.scan_path);
  sunprint_PatchSlice patches = read_patches(options.patches_path);
  Picture photo = read_picture(options.photo_path);
  FILE *report = is_standard_output(options.out_path) ? stderr : stdout;

  sunprint_CalibrationOrRefusal result;
  WITHIN_MEMORY(options.scan_path, result = convert(&scanned, patches, options.max_ink, &photo));

  bool is_made = result.kind == sunprint_CalibrationOrRefusal_ok;
  if (is_made) {
    Save save = begin_save(options.out_path, &photo);
    report_negative(report, &result.ok, patches);
    if (!has_arrived(report)) abandon_save(&save, "the report", reason_for(errno));
    finish_save(&save);
    sunprint_drop_Calibration(&result.ok);
  } else {
    report_refusal(report, &result.failed, patches, &options);
    if (!has_arrived(report)) give_up("the report", reason_for(errno));
    sunprint_drop_Refusal(&result.failed);
  }

  free(scanned.pixels);
  free((void *)patches.data);
  free(photo.pixels);
  return is_made;
}

static void draw_chart(ChartOptions options) {
  sunprint_ChartPictureOrChartRefusal drawn;
  WITHIN_MEMORY(options.out_path, drawn = sunprint_Chart_draw(&options.chart, options.side));
  if (drawn.kind != sunprint_ChartPictureOrChartRefusal_ok) give_up("--chart", chart_refusal_text(drawn.failed));

  Picture picture = {drawn.ok.width, drawn.ok.height, 255, drawn.ok.pixels.size, drawn.ok.pixels.data};
  Save save = begin_save(options.out_path, &picture);
  finish_save(&save);
  sunprint_drop_ChartPicture(&drawn.ok);
}

int main(int argc, char **argv) {
  // These would kill the tool at a failed write, before it could say why or undo its save.
  signal(SIGPIPE, SIG_IGN);
  signal(SIGXFSZ, SIG_IGN);

  if (asks_for_chart(argc, argv)) {
    draw_chart(read_chart_options(argc, argv));
    return 0;
  }
  return make_negative(read_negative_options(argc, argv)) ? 0 : 1;
}
