// Puts the library's answers into the artist's words.
#pragma once
#include <stdio.h>
#include "options.h"
#include "sunprint.h"

void report_negative(FILE *report, const sunprint_Calibration *calibration, sunprint_PatchSlice patches);

// Reports a strip that has too few tones or too many spoiled patches. Any other refusal means that the
// input is bad, so this gives up.
void report_refusal(
  FILE *report, const sunprint_Refusal *refusal, sunprint_PatchSlice patches, const NegativeOptions *options);

const char *chart_refusal_text(sunprint_ChartRefusal refusal);
