// The patch file. A line is a patch's x, y, width, height and ink in percent, or a chart.
#pragma once
#include "sunprint.h"

// Reads the patches, or gives up. The caller frees their data.
sunprint_PatchSlice read_patches(const char *path);
