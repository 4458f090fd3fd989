# sunprint
A library for C that makes negatives for cyanotypes. Give it a scan of a printed test strip, the positions of its patches and a gray photograph, and it rewrites the photograph in place as a negative that prints evenly on that paper.

It reads each patch by its median, so brush streaks are ignored. It pools patches that came out in the wrong order, leaves out the flat ends, and inverts the response that's left. If the strip shows fewer than five distinguishable tones, it leaves the photograph alone and lists the flat patches. NOTES.md has the finer rules.

## Try it
Build the library, and the small tool that calls it:

    stet release sunprint.stet --lib c -o dist/c
    cc -O2 -iquote dist/c hosts/c/negative.c dist/c/sunprint_rt.c dist/c/libsunprint.a -pthread -o dist/negative

A simulated darkroom supplies a streaky strip and a photograph, and then prints the negative in blue:

    python3 examples/darkroom.py samples tmp/demo
    dist/negative tmp/demo/scan.pgm tmp/demo/patches.txt tmp/demo/photo.pgm tmp/demo/negative.pgm
    python3 examples/darkroom.py print tmp/demo/negative.pgm tmp/demo/print.ppm

The tool reads binary PGM files of 8 or 16 bits. Each line of the patch file has x, y, width, height and ink in percent. It exits with 0 if it wrote the negative, 1 if the strip has too few tones, and 2 for bad input.

## Call it from C
```c
#include <stdio.h>
#include "sunprint.h"

int main(void) {
  // This scan has one pixel for each patch. Ink goes from 0 for clear film to 65535 for full ink.
  uint8_t strip[] = {40, 40, 60, 140, 200, 240};
  sunprint_Scan scan = {.width = 6, .height = 1, .stride = 6,
                        .pixels = {.kind = sunprint_Pixels_gray8, .gray8 = {strip, 6}}};
  sunprint_Patch patches[6];
  for (int i = 0; i < 6; i++) {
    patches[i] = (sunprint_Patch){.x = i, .y = 0, .width = 1, .height = 1, .ink = i * 13107};
  }

  uint8_t photo[] = {0, 204, 255};
  sunprint_CalibrationOrRefusal result = sunprint_make_negative8(
    &scan, (sunprint_PatchSlice){patches, 6}, (sunprint_MutableBytes){photo, 3});

  if (result.kind == sunprint_CalibrationOrRefusal_ok) {
    printf("%d %d %d\n", photo[0], photo[1], photo[2]);  // 204 51 0, where darker is more ink
    sunprint_drop_Calibration(&result.ok);
    return 0;
  }

  if (result.failed.kind == sunprint_Refusal_too_few_tones) {
    sunprint_IntList flat = result.failed.too_few_tones.flat_patches;
    for (size_t i = 0; i < flat.size; i++) printf("patches[%d] is flat\n", (int)flat.data[i]);
  } else {
    puts("The scan's size or a patch's position is wrong.");
  }
  sunprint_drop_Refusal(&result.failed);
  return 1;
}
```

| Call, after `sunprint_` | What it does |
|-|-|
| `make_negative8`, `make_negative16` | Reads a strip, and converts a photograph. The scan may have either depth |
| `calibrate` | Reads a strip, and returns its usable range, its flat patches and a curve |
| `Curve_convert8`, `Curve_convert16` | Converts more photographs, or one a row at a time. Threads can share a curve |
| `Curve_ink_for` | Returns the ink for one tone, as for drawing the curve |
| `measure` | Returns the tone that each patch printed |

The header, dist/c/sunprint.h, describes each type. An A4 scan at 1200 dpi takes under a second to read, and a photograph of 100 megapixels about a tenth of that to convert.

## What's proved
For every scan, list of patches and photograph:
- A lighter tone never gets less ink, and equal values give equal values.
- A refusal leaves the photograph untouched. A strip is refused just when its scan lacks pixels, a patch is empty or outside it, or its fitted tones have fewer than five that can be told apart. In that last case, the patches that are listed are just those whose fitted tone can't be told from another ink's.
- A strip whose readings span less than 20 levels of 255 is always refused.
- If more than half of a patch lies between two tones, so does its reading.
- Black gets the ink at the dark end of the reported usable range, white gets the greater ink at its light end, and the other tones fall between. An 8-bit negative has the nearest inks that it can hold.
- The library doesn't panic. The process can still abort if memory runs out, if `pixels.kind` is invalid, or if the photograph shares memory with the scan or the patches. Make the call inside `sunprint_TRY` to survive those.

## What's only tested
- That the fitted tones are the least-squares ones, which is compared with a textbook formula.
- Where the usable range ends.
- The checks of a scan's size and a patch's position. They're proved to keep every read inside the pixels, but that they draw the line in the right place is tested.
- That the negative prints evenly. On simulated papers with grain, streaks and 21 patches, a ramp keeps within 1% of full scale of a straight line. No real print has been measured.
- The C tool, and calls from C. test/hosts.sh builds and tests both, and needs cc and python3.
