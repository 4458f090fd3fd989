// The command line. Each reader gives up if it's wrong.
#pragma once
#include "sunprint.h"

typedef struct {
  uint16_t max_ink;
  const char *scan_path, *patches_path, *photo_path, *out_path;
} NegativeOptions;

typedef struct {
  sunprint_Chart chart;
  uint32_t side;
  const char *out_path;
} ChartOptions;

bool asks_for_chart(int argc, char **argv);
NegativeOptions read_negative_options(int argc, char **argv);
ChartOptions read_chart_options(int argc, char **argv);
