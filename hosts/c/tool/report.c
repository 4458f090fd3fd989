#include "report.h"
#include "give_up.h"

static double percent_of(uint16_t ink) { return ink / 655.35; }

static void print_list(FILE *report, const char *title, sunprint_IntList list, sunprint_PatchSlice patches) {
  fprintf(report, "%s:%s", title, list.size == 0 ? " none" : "");
  for (size_t i = 0; i < list.size; i++) {
    size_t index = list.data[i];
    fprintf(report, "%s %zu (%.0f%%)", i == 0 ? "" : ",", index + 1, percent_of(patches.data[index].ink));
  }
  fprintf(report, "\n");
}

static void print_lists(FILE *report, sunprint_Findings found, sunprint_PatchSlice patches) {
  print_list(report, "Flat patches", found.flat_patches, patches);
  if (found.spoiled_patches.size > 0) print_list(report, "Spoiled patches", found.spoiled_patches, patches);
}

void report_negative(FILE *report, const sunprint_Calibration *calibration, sunprint_PatchSlice patches) {
  fprintf(report, "Distinguishable tones: %lld\n", (long long)calibration->findings.tones);
  fprintf(report, "Usable ink: %.0f%% to %.0f%%\n", percent_of(calibration->darkest.ink),
    percent_of(calibration->lightest.ink));
  print_lists(report, calibration->findings, patches);
}

void report_refusal(
  FILE *report, const sunprint_Refusal *refusal, sunprint_PatchSlice patches, const NegativeOptions *options) {
  switch (refusal->kind) {
    case sunprint_Refusal_too_few_tones:
      fprintf(report, "Distinguishable tones: %lld. A negative needs %d, so none was made.\n",
        (long long)refusal->too_few_tones.tones, sunprint_min_tones);
      print_lists(report, refusal->too_few_tones, patches);
      return;
    case sunprint_Refusal_too_many_spoiled:
      fprintf(report, "Distinguishable tones: %lld. No negative was made, since too many patches are spoiled.\n",
        (long long)refusal->too_many_spoiled.tones);
      print_lists(report, refusal->too_many_spoiled, patches);
      return;
    case sunprint_Refusal_bad_patch: {
      char why[100];
      snprintf(why, sizeof why, "patch %zu is empty, or isn't inside the scan", (size_t)refusal->bad_patch + 1);
      give_up(options->patches_path, why);
    }
    case sunprint_Refusal_narrow_ink_range:
      give_up(options->patches_path, "its usable inks are nearly the same. Are they in percent?");
    case sunprint_Refusal_low_ink_limit:
      give_up("--max-ink", "has to be at least 4 levels of 255 (1.6%) above the start of the usable ink");
    default:
      give_up(options->scan_path, "its size doesn't match its pixels");
  }
}

const char *chart_refusal_text(sunprint_ChartRefusal refusal) {
  static const char *const texts[] = {
    [sunprint_ChartRefusal_bad_grid] = "a chart has 1 to 32 columns, 1 to 32 rows, and 9 to 512 cells",
    [sunprint_ChartRefusal_bad_side] = "a cell's side is a whole number of pixels, from 1 to 1000",
    [sunprint_ChartRefusal_bad_corners] = "the corners' outline crosses itself, is dented, or has three on a line",
    [sunprint_ChartRefusal_small_cell] = "a cell is too small for a patch of one pixel",
  };
  return texts[refusal];
}
