// A small artist's tool. It keeps the files, and leaves the tones to the library.
//
//     negative [--max-ink PERCENT] SCAN.pgm PATCHES.txt PHOTO.pgm NEGATIVE.pgm
//     negative --chart COLUMNS ROWS SIDE CHART.pgm
//
// It exits with 0 if it wrote the negative or the chart, 1 if the strip has too few tones or too many
// spoiled patches, and 2 for bad input, a failed write or a lack of memory. Unless it exits with 0, the
// output is as it was.
#include <ctype.h>
#include <signal.h>
#include <stdlib.h>
#include <string.h>
#include "sunprint.h"
#include "tool/give_up.h"
#include "tool/picture.h"
#include "tool/save.h"

// ---- The patch file. A line is a patch's x, y, width, height and ink in percent, or a chart ----

static const char *const chart_refusals[] = {
  [sunprint_ChartRefusal_bad_grid] = "a chart has 1 to 32 columns, 1 to 32 rows, and 9 to 512 cells",
  [sunprint_ChartRefusal_bad_side] = "a cell's side is a whole number of pixels, from 1 to 1000",
  [sunprint_ChartRefusal_bad_corners] = "the corners' outline crosses itself, is dented, or has three on a line",
  [sunprint_ChartRefusal_small_cell] = "a cell is too small for a patch of one pixel",
};

// Reads a number that's a whole word, and moves past it and the white space around it.
static bool parse_number(const char **text, double *number) {
  char *end;
  *number = strtod(*text, &end);
  if (end == *text || !(*end == '\0' || isspace((unsigned char)*end))) return false;
  while (isspace((unsigned char)*end)) end++;
  *text = end;
  return true;
}

static bool parse_whole(const char **text, uint32_t *whole) {
  double number;
  if (!parse_number(text, &number) || !(number >= 0 && number <= UINT32_MAX)) return false;
  *whole = number;
  return *whole == number;
}

// Reads a percentage that ends the text, and rounds it to an ink out of 65535.
static bool parse_ink(const char *text, uint16_t *ink) {
  double percent;
  if (!parse_number(&text, &percent) || *text != '\0' || !(percent >= 0 && percent <= 100)) return false;
  *ink = percent * 655.35 + 0.5;
  return true;
}

static bool parse_patch(const char *line, sunprint_Patch *patch) {
  uint32_t box[4];
  for (int i = 0; i < 4; i++) {
    if (!parse_whole(&line, &box[i])) return false;
  }

  *patch = (sunprint_Patch){.x = box[0], .y = box[1], .width = box[2], .height = box[3]};
  return parse_ink(line, &patch->ink);
}

// Returns what follows the word `chart`, or NULL if the line doesn't begin with it.
static const char *after_chart(const char *line) {
  while (isspace((unsigned char)*line)) line++;
  return strncmp(line, "chart", strlen("chart")) == 0 ? line + strlen("chart") : NULL;
}

static bool parse_chart(const char *text, sunprint_Chart *chart, sunprint_CornerArray4 *corners) {
  if (!isspace((unsigned char)*text)) return false;
  if (!parse_whole(&text, &chart->columns) || !parse_whole(&text, &chart->rows)) return false;
  for (int i = 0; i < 4; i++) {
    if (!parse_whole(&text, &corners->data[i].x) || !parse_whole(&text, &corners->data[i].y)) return false;
  }
  return *text == '\0';
}

// This is like getline, but a line ends at LF, CR LF or CR, and its end is left out.
static ssize_t read_line(char **line, size_t *capacity, FILE *file, const char *path) {
  int c = getc(file);
  if (c == EOF) return -1;

  size_t size = 0;
  for (;; c = getc(file)) {
    if (size == *capacity) {
      *capacity = 2 * size + 80;
      *line = realloc(*line, *capacity);
      if (!*line) give_up(path, reason_for(ENOMEM));
    }
    if (c == '\n' || c == '\r' || c == EOF) break;
    (*line)[size++] = c;
  }

  if (c == '\r' && (c = getc(file)) != '\n') ungetc(c, file);
  (*line)[size] = '\0';
  return size;
}

static _Noreturn void give_up_at(const char *path, size_t line_number, const char *verb, const char *rest) {
  char why[200];
  snprintf(why, sizeof why, "line %zu %s %s", line_number, verb, rest);
  give_up(path, why);
}

static void append(sunprint_PatchSlice *patches, const sunprint_Patch *more, size_t count, const char *path) {
  sunprint_Patch *all = realloc((void *)patches->data, (patches->size + count) * sizeof *all);
  if (!all) give_up(path, reason_for(ENOMEM));
  memcpy(all + patches->size, more, count * sizeof *all);
  *patches = (sunprint_PatchSlice){all, patches->size + count};
}

static sunprint_PatchSlice read_patches(const char *path) {
  FILE *file = open_file(path, "r");
  sunprint_PatchSlice patches = {NULL, 0};
  size_t capacity = 0;
  char *line = NULL;
  ssize_t size;
  for (size_t number = 1; (size = read_line(&line, &capacity, file, path)) >= 0; number++) {
    char *comment = memchr(line, '#', size);
    if (comment) size = comment - line;
    line[size] = '\0';
    if (strspn(line, " \t") == (size_t)size) continue;

    bool has_nul = memchr(line, '\0', size);
    const char *chart_text = after_chart(line);
    if (chart_text) {
      sunprint_Chart chart;
      sunprint_CornerArray4 corners;
      if (has_nul || !parse_chart(chart_text, &chart, &corners)) {
        give_up_at(path, number, "isn't", "chart, columns, rows, and x and y for four corners, in whole numbers");
      }

      sunprint_PatchListOrChartRefusal found;
      WITHIN_MEMORY(path, found = sunprint_Chart_patches(&chart, &corners));
      if (found.kind != sunprint_PatchListOrChartRefusal_ok) {
        give_up_at(path, number, "is refused:", chart_refusals[found.failed]);
      }
      append(&patches, found.ok.data, found.ok.size, path);
      sunprint_drop_PatchList(&found.ok);
    } else {
      sunprint_Patch patch;
      if (has_nul || !parse_patch(line, &patch)) {
        give_up_at(path, number, "isn't", "x, y, width, height and ink from 0 to 100");
      }
      append(&patches, &patch, 1, path);
    }
  }

  if (ferror(file)) give_up(path, reason_for(errno));
  free(line);
  fclose(file);
  return patches;
}

// ---- Drawing a chart ----

static bool parse_argument(const char *text, uint32_t *whole) { return parse_whole(&text, whole) && *text == '\0'; }

static void save_chart(const char *columns, const char *rows, const char *cell_side, const char *path) {
  sunprint_Chart chart;
  uint32_t side;
  if (!parse_argument(columns, &chart.columns) || !parse_argument(rows, &chart.rows)) {
    give_up("--chart", chart_refusals[sunprint_ChartRefusal_bad_grid]);
  }
  if (!parse_argument(cell_side, &side)) give_up("--chart", chart_refusals[sunprint_ChartRefusal_bad_side]);

  sunprint_ChartPictureOrChartRefusal drawn;
  WITHIN_MEMORY(path, drawn = sunprint_Chart_draw(&chart, side));
  if (drawn.kind != sunprint_ChartPictureOrChartRefusal_ok) give_up("--chart", chart_refusals[drawn.failed]);

  sunprint_U8List pixels = drawn.ok.pixels;
  Save save = begin_save(path, &(Picture){drawn.ok.width, drawn.ok.height, 255, pixels.size, pixels.data});
  finish_save(&save);
  sunprint_drop_ChartPicture(&drawn.ok);
}

// ---- The call ----

static sunprint_CalibrationOrRefusal convert(
  const Picture *strip, sunprint_PatchSlice patches, uint16_t max_ink, Picture *photo, const char *scan_path) {
  sunprint_Scan scan = {.width = strip->width, .height = strip->height, .stride = strip->width};
  scan.pixels = strip->white == 255
    ? (sunprint_Pixels){.kind = sunprint_Pixels_gray8, .gray8 = {strip->pixels, strip->size}}
    : (sunprint_Pixels){.kind = sunprint_Pixels_gray16, .gray16 = {strip->pixels, strip->size}};

  sunprint_MutableBytes narrow = {photo->pixels, photo->size};
  sunprint_MutableU16Slice wide = {photo->pixels, photo->size};
  sunprint_CalibrationOrRefusal result;
  WITHIN_MEMORY(scan_path, result = photo->white == 255
    ? sunprint_make_negative8_up_to(&scan, patches, max_ink, narrow)
    : sunprint_make_negative16_up_to(&scan, patches, max_ink, wide));
  return result;
}

static double percent_of(uint16_t ink) { return ink / 655.35; }

static void print_list(FILE *report, const char *title, sunprint_IntList list, sunprint_PatchSlice patches) {
  fprintf(report, "%s:%s", title, list.size == 0 ? " none" : "");
  for (size_t i = 0; i < list.size; i++) {
    size_t index = list.data[i];
    fprintf(report, "%s %zu (%.0f%%)", i == 0 ? "" : ",", index + 1, percent_of(patches.data[index].ink));
  }
  fprintf(report, "\n");
}

static void print_lists(FILE *report, sunprint_Findings found, sunprint_PatchSlice patches) {
  print_list(report, "Flat patches", found.flat_patches, patches);
  if (found.spoiled_patches.size > 0) print_list(report, "Spoiled patches", found.spoiled_patches, patches);
}

int main(int argc, char **argv) {
  // These would kill the tool at a failed write, before it could say why or undo its save.
  signal(SIGPIPE, SIG_IGN);
  signal(SIGXFSZ, SIG_IGN);

  if (argc > 1 && strcmp(argv[1], "--chart") == 0) {
    if (argc != 6) give_up("usage", "negative --chart COLUMNS ROWS SIDE CHART.pgm");
    save_chart(argv[2], argv[3], argv[4], argv[5]);
    return 0;
  }

  uint16_t max_ink = sunprint_full_ink;
  if (argc > 1 && strcmp(argv[1], "--max-ink") == 0) {
    if (argc == 2 || !parse_ink(argv[2], &max_ink)) give_up("--max-ink", "needs a number from 0 to 100, with no % sign");
    argc -= 2;
    argv += 2;
  }

  if (argc != 5) {
    give_up("usage", "negative [--max-ink PERCENT] SCAN.pgm PATCHES.txt PHOTO.pgm NEGATIVE.pgm, "
      "or --chart COLUMNS ROWS SIDE CHART.pgm");
  }
  Picture strip = read_picture(argv[1]);
  sunprint_PatchSlice patches = read_patches(argv[2]);
  Picture photo = read_picture(argv[3]);
  FILE *report = is_standard_output(argv[4]) ? stderr : stdout;

  sunprint_CalibrationOrRefusal result = convert(&strip, patches, max_ink, &photo, argv[1]);
  bool is_made = result.kind == sunprint_CalibrationOrRefusal_ok;
  if (is_made) {
    Save save = begin_save(argv[4], &photo);
    fprintf(report, "Distinguishable tones: %lld\n", (long long)result.ok.findings.tones);
    fprintf(report, "Usable ink: %.0f%% to %.0f%%\n", percent_of(result.ok.darkest.ink),
      percent_of(result.ok.lightest.ink));
    print_lists(report, result.ok.findings, patches);
    if (!has_arrived(report)) abandon_save(&save, "the report", reason_for(errno));
    finish_save(&save);
    sunprint_drop_Calibration(&result.ok);
  } else if (result.failed.kind == sunprint_Refusal_too_few_tones) {
    sunprint_Findings found = result.failed.too_few_tones;
    fprintf(report, "Distinguishable tones: %lld. A negative needs %d, so none was made.\n", (long long)found.tones,
      sunprint_min_tones);
    print_lists(report, found, patches);
    sunprint_drop_Refusal(&result.failed);
  } else if (result.failed.kind == sunprint_Refusal_too_many_spoiled) {
    sunprint_Findings found = result.failed.too_many_spoiled;
    fprintf(report, "Distinguishable tones: %lld. No negative was made, since too many patches are spoiled.\n",
      (long long)found.tones);
    print_lists(report, found, patches);
    sunprint_drop_Refusal(&result.failed);
  } else if (result.failed.kind == sunprint_Refusal_bad_patch) {
    char why[100];
    snprintf(why, sizeof why, "patch %zu is empty, or isn't inside the scan", (size_t)result.failed.bad_patch + 1);
    give_up(argv[2], why);
  } else if (result.failed.kind == sunprint_Refusal_narrow_ink_range) {
    give_up(argv[2], "its usable inks are nearly the same. Are they in percent?");
  } else if (result.failed.kind == sunprint_Refusal_low_ink_limit) {
    give_up("--max-ink", "has to be at least 4 levels of 255 (1.6%) above the start of the usable ink");
  } else {
    give_up(argv[1], "its size doesn't match its pixels");
  }

  if (!is_made && !has_arrived(report)) give_up("the report", reason_for(errno));

  free(strip.pixels);
  free((void *)patches.data);
  free(photo.pixels);
  return is_made ? 0 : 1;
}
