#include "options.h"
#include <string.h>
#include "give_up.h"
#include "numbers.h"
#include "report.h"

bool asks_for_chart(int argc, char **argv) { return argc > 1 && strcmp(argv[1], "--chart") == 0; }

NegativeOptions read_negative_options(int argc, char **argv) {
  uint16_t max_ink = sunprint_full_ink;
  if (argc > 1 && strcmp(argv[1], "--max-ink") == 0) {
    if (argc == 2 || !parse_ink(argv[2], &max_ink)) {
      give_up("--max-ink", "needs a number from 0 to 100, with no % sign");
    }
    argc -= 2;
    argv += 2;
  }

  if (argc != 5) {
    give_up("usage", "negative [--max-ink PERCENT] SCAN.pgm PATCHES.txt PHOTO.pgm NEGATIVE.pgm, "
      "or --chart COLUMNS ROWS SIDE CHART.pgm");
  }
  return (NegativeOptions){
    .max_ink = max_ink, .scan_path = argv[1], .patches_path = argv[2], .photo_path = argv[3], .out_path = argv[4]};
}

static uint32_t chart_number(const char *text, sunprint_ChartRefusal if_mistyped) {
  uint32_t whole;
  if (!parse_whole(&text, &whole) || *text != '\0') give_up("--chart", chart_refusal_text(if_mistyped));
  return whole;
}

ChartOptions read_chart_options(int argc, char **argv) {
  if (argc != 6) give_up("usage", "negative --chart COLUMNS ROWS SIDE CHART.pgm");
  ChartOptions options = {.out_path = argv[5]};
  options.chart.columns = chart_number(argv[2], sunprint_ChartRefusal_bad_grid);
  options.chart.rows = chart_number(argv[3], sunprint_ChartRefusal_bad_grid);
  options.side = chart_number(argv[4], sunprint_ChartRefusal_bad_side);
  return options;
}
