#include "patch_file.h"
#include <ctype.h>
#include <stdlib.h>
#include <string.h>
#include <sys/types.h>
#include "give_up.h"
#include "numbers.h"
#include "report.h"

static bool parse_patch(const char *line, sunprint_Patch *patch) {
  uint32_t box[4];
  for (int i = 0; i < 4; i++) {
    if (!parse_whole(&line, &box[i])) return false;
  }

  *patch = (sunprint_Patch){.x = box[0], .y = box[1], .width = box[2], .height = box[3]};
  return parse_ink(line, &patch->ink);
}

// Returns what follows the word `chart`, or NULL if the line doesn't begin with it.
static const char *after_chart(const char *line) {
  while (isspace((unsigned char)*line)) line++;
  return strncmp(line, "chart", strlen("chart")) == 0 ? line + strlen("chart") : NULL;
}

static bool parse_chart(const char *text, sunprint_Chart *chart, sunprint_CornerArray4 *corners) {
  if (!isspace((unsigned char)*text)) return false;
  if (!parse_whole(&text, &chart->columns) || !parse_whole(&text, &chart->rows)) return false;
  for (int i = 0; i < 4; i++) {
    if (!parse_whole(&text, &corners->data[i].x) || !parse_whole(&text, &corners->data[i].y)) return false;
  }
  return *text == '\0';
}

// This is like getline, but a line ends at LF, CR LF or CR, and its end is left out.
static ssize_t read_line(char **line, size_t *capacity, FILE *file, const char *path) {
  int c = getc(file);
  if (c == EOF) return -1;

  size_t size = 0;
  for (;; c = getc(file)) {
    if (size == *capacity) {
      *capacity = 2 * size + 80;
      *line = realloc(*line, *capacity);
      if (!*line) give_up(path, reason_for(ENOMEM));
    }
    if (c == '\n' || c == '\r' || c == EOF) break;
    (*line)[size++] = c;
  }

  if (c == '\r' && (c = getc(file)) != '\n') ungetc(c, file);
  (*line)[size] = '\0';
  return size;
}

static _Noreturn void give_up_at(const char *path, size_t line_number, const char *verb, const char *rest) {
  char why[200];
  snprintf(why, sizeof why, "line %zu %s %s", line_number, verb, rest);
  give_up(path, why);
}

static void append(sunprint_PatchSlice *patches, const sunprint_Patch *more, size_t count, const char *path) {
  sunprint_Patch *all = realloc((void *)patches->data, (patches->size + count) * sizeof *all);
  if (!all) give_up(path, reason_for(ENOMEM));
  memcpy(all + patches->size, more, count * sizeof *all);
  *patches = (sunprint_PatchSlice){all, patches->size + count};
}

sunprint_PatchSlice read_patches(const char *path) {
  FILE *file = open_file(path, "r");
  sunprint_PatchSlice patches = {NULL, 0};
  size_t capacity = 0;
  char *line = NULL;
  ssize_t size;
  for (size_t number = 1; (size = read_line(&line, &capacity, file, path)) >= 0; number++) {
    char *comment = memchr(line, '#', size);
    if (comment) size = comment - line;
    line[size] = '\0';
    if (strspn(line, " \t") == (size_t)size) continue;

    bool has_nul = memchr(line, '\0', size);
    const char *chart_text = after_chart(line);
    if (chart_text) {
      sunprint_Chart chart;
      sunprint_CornerArray4 corners;
      if (has_nul || !parse_chart(chart_text, &chart, &corners)) {
        give_up_at(path, number, "isn't", "chart, columns, rows, and x and y for four corners, in whole numbers");
      }

      sunprint_PatchListOrChartRefusal found;
      WITHIN_MEMORY(path, found = sunprint_Chart_patches(&chart, &corners));
      if (found.kind != sunprint_PatchListOrChartRefusal_ok) {
        give_up_at(path, number, "is refused:", chart_refusal_text(found.failed));
      }
      append(&patches, found.ok.data, found.ok.size, path);
      sunprint_drop_PatchList(&found.ok);
    } else {
      sunprint_Patch patch;
      if (has_nul || !parse_patch(line, &patch)) {
        give_up_at(path, number, "isn't", "x, y, width, height and ink from 0 to 100");
      }
      append(&patches, &patch, 1, path);
    }
  }

  if (ferror(file)) give_up(path, reason_for(errno));
  free(line);
  fclose(file);
  return patches;
}
