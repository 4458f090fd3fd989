# sunprint
A library for C that makes negatives for cyanotypes. Give it a scan of a printed test strip, the positions of its patches and a gray photograph, and it rewrites the photograph in place as a negative that prints evenly on that paper.

It reads each patch by its median, so brush streaks are ignored. It leaves out spoiled patches, pools others that came out in the wrong order, drops the flat ends, and inverts the response that's left. If the strip shows fewer than five distinguishable tones, or more than a quarter of its patches are spoiled, it leaves the photograph alone. With those refusals, as with a negative, it lists the flat patches and the spoiled ones. NOTES.md has the finer rules.

If your film only takes so much ink, give that as a limit. The usable range then ends there, and the whole photograph is fitted under it, so no highlights are clipped. Patches beyond the first ink that reaches the limit are ignored, so smears there do no harm.

It can also draw a test chart, and find that chart's patches in a crooked scan from four corners. The chart has each ink at two opposite places, to cancel an uneven coat.

Two patches clash if one reads at least 30 levels of 255 lighter than the other, though it has the same ink or less. All those with the most clashes are set aside as spoiled, and the rest are counted again, until none has more than one.

## Limits
- A scan can't always show which patch is wrong. A bad patch that clashes with fewer than two others is still pooled, and good patches may be left out where bad ones lie together or the coat is very uneven.
- The chart cancels a coat that changes steadily across the sheet, unless that spoils patches. It doesn't cancel stronger light in the middle.
- A chart's columns, rows and corners are believed, and its mark isn't read. Wrong ones may give a poor negative with no refusal. The chart in the example below, given as 7 by 6, is accepted, and its ramp strays by 58 levels of 255.
- A chart has 1 to 32 columns, 1 to 32 rows, and 9 to 512 cells, and is drawn with cells of 1 to 1000 pixels a side. The largest takes 612 MB.
- The library's inks are out of 65535. Inks out of 100, 255 or 1023 are refused, because a usable range has to span 4 levels of 255. Inks out of 4095 can get past that, and give a very thin negative.
- If no patch has just the limit's ink, the first ink above the limit still counts, and may be smeared. It can then shorten the range, spoil a good patch or get the strip refused. So put the limit at a patch's ink if you can.
- An ink limit has to leave five tones among the patches that count, and be at least 4 levels of 255 above black's ink, or it's refused. An 8-bit negative may be up to half a level over the limit.
- The tool only replaces a file if it can keep its owner, group, mode and access list. Otherwise it says why, leaves the file as it was and exits with 2. So you can't replace a colleague's file, even if you may write to it, unless you're root. Save under a new name instead. A memory card, which has no permissions, is fine. The tool reads access lists as Linux keeps them, so it needs Linux. It knows POSIX and NFSv4 lists, but not a Windows share's, or a security label.

## Try it
Build the library, and the small tool that calls it:

    stet release sunprint.stet --lib c -o dist/c
    cc -O2 -iquote dist/c hosts/c/negative.c hosts/c/tool/*.c dist/c/sunprint_rt.c dist/c/libsunprint.a -pthread -o dist/negative

Draw a chart of 6 columns and 7 rows, with cells of 40 pixels. A simulated darkroom supplies a photograph, prints the chart on a coat that thickens by 15% across the sheet, and scans it askew:

    python3 examples/darkroom.py samples tmp/demo
    dist/negative --chart 6 7 40 tmp/demo/chart.pgm
    python3 examples/darkroom.py scan tmp/demo/chart.pgm tmp/demo/crooked.pgm

Find the corners of the grid in that scan, inside the frame. Start at cell 1, which is next to the frame's extra inked cell, go to the other end of its row, and on round. That may be either way, since a print may be mirrored. Then make the negative, and print it in blue:

    echo 'chart 6 7 79 45 317 74 283 352 45 322' > tmp/demo/corners.txt
    dist/negative tmp/demo/crooked.pgm tmp/demo/corners.txt tmp/demo/photo.pgm tmp/demo/negative.pgm
    python3 examples/darkroom.py print tmp/demo/negative.pgm tmp/demo/print.ppm

A line of the patch file is either `chart COLUMNS ROWS X1 Y1 X2 Y2 X3 Y3 X4 Y4`, or one patch's x, y, width, height and ink in percent, with white space between them. The two kinds can be mixed. For a streaky strip with typed patches, try tmp/demo/scan.pgm and tmp/demo/patches.txt.

To limit the ink, put `--max-ink` and a percentage from 0 to 100 before the four files:

    dist/negative --max-ink 70 tmp/demo/crooked.pgm tmp/demo/corners.txt tmp/demo/photo.pgm tmp/demo/negative.pgm

The tool reads binary PGM files of 8 or 16 bits. It exits with 0 if it wrote the negative or the chart, 1 if the strip has too few tones or too many spoiled patches, and 2 for bad input, a limit that's too low, a lack of memory, or a picture or report that couldn't be written in full. Unless it exits with 0, the output file is as it was, or still absent, so the command can be run again. A pipe or a device may already have had part of the picture.

## Call it from C
```c
#include <stdio.h>
#include "sunprint.h"

static void print_findings(sunprint_Findings found) {
  sunprint_IntList flat = found.flat_patches, spoiled = found.spoiled_patches;
  for (size_t i = 0; i < flat.size; i++) printf("patches[%d] is flat\n", (int)flat.data[i]);
  for (size_t i = 0; i < spoiled.size; i++) printf("patches[%d] is spoiled\n", (int)spoiled.data[i]);
}

int main(void) {
  // This scan has one pixel for each patch. Ink goes from 0 for clear film to 65535 for full ink.
  uint8_t strip[] = {40, 40, 60, 140, 200, 240};
  sunprint_Scan scan = {.width = 6, .height = 1, .stride = 6,
                        .pixels = {.kind = sunprint_Pixels_gray8, .gray8 = {strip, 6}}};
  sunprint_Patch patches[6];
  for (int i = 0; i < 6; i++) {
    patches[i] = (sunprint_Patch){.x = i, .y = 0, .width = 1, .height = 1, .ink = i * 13107};
  }

  uint8_t photo[] = {0, 204, 255};
  sunprint_CalibrationOrRefusal result = sunprint_make_negative8(
    &scan, (sunprint_PatchSlice){patches, 6}, (sunprint_MutableBytes){photo, 3});

  if (result.kind == sunprint_CalibrationOrRefusal_ok) {
    printf("%d %d %d\n", photo[0], photo[1], photo[2]);  // 204 51 0, where darker is more ink
    print_findings(result.ok.findings);
    sunprint_drop_Calibration(&result.ok);
    return 0;
  }

  if (result.failed.kind == sunprint_Refusal_too_few_tones) {
    print_findings(result.failed.too_few_tones);
  } else if (result.failed.kind == sunprint_Refusal_too_many_spoiled) {
    print_findings(result.failed.too_many_spoiled);
  } else {
    puts("The scan's size, a patch's position or the scale of the inks is wrong.");
  }
  sunprint_drop_Refusal(&result.failed);
  return 1;
}
```

| Call, after `sunprint_` | What it does |
|-|-|
| `make_negative8`, `make_negative16` | Reads a strip, and converts a photograph. The scan may have either depth |
| `calibrate` | Reads a strip, and returns its usable range, its flat and spoiled patches and a curve |
| `calibrate_up_to`, `make_negative8_up_to`, `make_negative16_up_to` | The same, with an ink limit out of 65535 after the patches. One that leaves too few tones is refused as `too_few_tones`, and one that leaves too little ink as `low_ink_limit` |
| `Curve_convert8`, `Curve_convert16` | Converts more photographs, or one a row at a time. Threads can share a curve |
| `Curve_ink_for` | Returns the ink for one tone, as for drawing the curve |
| `measure` | Returns the tone that each patch printed, even if it's spoiled |
| `Chart_draw` | Returns a chart as an 8-bit negative. Free it with `drop_ChartPicture` |
| `Chart_patches` | Returns a patch for each of a chart's cells, from its four corners in the scan. Free them with `drop_PatchList` |

The header, dist/c/sunprint.h, describes each type. An A4 scan at 1200 dpi takes under a second to read, and a photograph of 100 megapixels about a tenth of that to convert. Looking for spoiled patches adds about 0.2 s for a million patches, and each round of setting them aside visits all that are left. So a strip of pure noise takes about 0.2 s with 10,000 patches, and 10 s with 65,536.

## What's proved
The proofs are about the library, and the C tool is only tested. The numbers are those of the rules in NOTES.md. Two tones can be told apart if they differ by at least 5 levels of 255, and otherwise they look alike.

These hold for every scan, list of patches and photograph, in `calibrate`, `make_negative8` and `make_negative16`.
- **Order (1, 2).** A lighter tone never gets less ink, and equal values give equal values. That's also true of `Curve_convert8` and `Curve_convert16`.
- **Streaks (4).** A patch reads as the median of its own pixels, here and in `measure`. So if more than half of it lies between two tones, so does its reading.
- **Spoiled patches (9, 10).** Just the patches that the rule for clashes spoils are left out, whatever their order. A patch with fewer than two clashes is never one of them. Striking them from the list gives the same curve, and spoils no more.
- **The fit.** Each patch that's left counts once, in one pool. Its fitted tone is that pool's mean, rounded down, and more ink never has a darker one. Different inks share a pool only if they came out in the wrong order: wherever the pool is split between two inks, the side with less ink printed lighter on average.
- **The usable range (5).** It runs from the most ink whose fitted tone looks like the darkest, to the least whose fitted tone looks like the lightest. Black gets the first of those inks, white gets the second, and the other tones fall between.
- **Evenness (6).** Equal steps in the photograph print as equal steps, to within one step of ink in 65535, on a paper that follows the fit. Such a paper responds in straight lines from one end of the range, through each pool at its mean ink, to the other end.
- **A clean strip (5, 6).** If no patch is out of order and repeats agree, none is spoiled. The range and evenness then hold of the tones just as they were read.
- **Refusals (3, 7).** A refusal leaves the photograph untouched, and names the first of these that applies. Nothing else is refused.
  1. The scan's rows overlap or lack pixels.
  2. A patch is empty or outside the scan. The first such patch is named.
  3. Fewer than five fitted tones can be told apart. That's always so if the readings span less than 20 levels of 255.
  4. More than a quarter of the patches are spoiled.
  5. The usable range spans less than 4 levels of ink in 255.
- **Findings (3).** A strip that's accepted, or refused for its tones or spoiled patches, comes with a count and two lists. The count is the most fitted tones that can all be told apart. One list has just the spoiled patches, and the other has just those of the rest whose fitted tone looks like another ink's. Each patch comes once, in rising order.
- **No blank negative (8).** Black and white get inks that are at least 4 levels of 255 apart, at either depth and from any curve.
- **The patches' order (12).** It never changes whether a strip is accepted, or the curve that `calibrate` returns.
- **No crash (7).** The library doesn't panic, and those three calls always end.

These hold for every ink limit, in the three `_up_to` calls.
- **Never over the limit (13).** No tone of the curve and no pixel of a 16-bit negative has more ink than the limit. No pixel of an 8-bit negative is more than half a level over. Charts have no limit, and are drawn up to full ink.
- **Smears (9).** A patch counts unless some other has less ink and already reaches the limit. If two scans differ only in the patches that don't count, `calibrate_up_to` gives the same curve, range and findings, or the same refusal. Those patches are in neither list, and the others keep their numbers.
- **A high limit (14).** If no patch passes it, `calibrate_up_to` gives just the curve, the range and the findings that `calibrate` does, or the same refusal.
- **A lower limit (5, 6).** If the range of the patches that count passes the limit, it ends there, with the tone that's on the fit's straight line there, rounded down. Black keeps its ink, white gets just the limit, and the tones between are even, as above.
- **Too low a limit (8).** If the patches that count are usable, the strip is refused just when the limit is less than 4 levels of 255 above black's ink, and the photograph is then untouched.
- **The rest.** All else in the first list holds of the patches that count, but "A clean strip" is only proved where their range doesn't pass the limit. A patch that's empty or outside the scan is refused even if it doesn't count.

These hold for every chart, side and set of corners.
- **The picture.** `Chart_draw` refuses just what's outside the limits, and otherwise each pixel has the ink of its cell or of the frame.
- **Its patches (11).** `Chart_patches` gives one for each cell, in order. Each is wholly inside its own cell, and has the ink that's drawn there. It's the largest upright square with an odd side that's centered on the pixel holding the cell's center, and leaves an eighth of the cell clear at each side. The call refuses just what NOTES.md says, and names the first reason.
- **The opposite corner (12).** Starting there gives the same refusal, or the same patches in reverse. So an accepted strip gives the same curve, whatever other patches are listed with them, with any limit or none.
- **No crash (7).** Neither call panics, and both always end.

The proofs stop at these places:
- Nothing proves that a print has five tones that can be told apart. They're counted over the patches that count, the last of which may be above the limit, and "No blank negative" is only about ink.
- Evenness is in the scan's own values, with no gamma or color profile applied. So the scan should be encoded as the photograph is.
- A cell is where the corners put it. Nothing checks them against the scan, or allows for a sheet that was cockled.
- The range and evenness are about 16-bit inks. An 8-bit negative is proved to have the nearest inks that it can hold, which may be half a level off, even past an end of the range.
- C's pointers and sizes are taken to be true. It's checked on every call that `pixels.kind` is valid, and that the photograph shares no memory with the scan or the patches. The process aborts if that check fails or memory runs out, unless the call is inside `sunprint_TRY`.

## What's only tested
- That the negative prints evenly on a paper that curves between its patches. The simulated papers have grain and streaks. With 21 equal steps, a 16-bit ramp keeps within 1% of full scale of a straight line. With 11 to 256 inks, uneven steps, repeats and either depth of scan, it strays by at most 0.8% more than the paper bends between its patches. No real print has been measured.
- That under an ink limit, with 21 equal steps, a ramp also strays by at most 0.8% more than the paper bends.
- That the fit is the least-squares one. It's compared with a textbook formula.
- That the order of the patches doesn't change the count of tones or which patches are flat, and that `make_negative8` then gives the same pixels.
- That a chart cancels an uneven coat. In the example above, the printed ramp strays by at most 4 levels of 255.
- The C tool, with its `--chart`, its `--max-ink` and its reading of the patch file, and calls from C, including those from several threads. test/hosts.sh builds and tests both, and needs cc, glibc and python3.
- That the tool keeps a replaced file's owner, group, mode and access list (15), and that a failed write or a lack of memory leaves the output as it was (16). The tests of owners only run as root. hosts/c/faults.c stands in for a memory card, a lack of memory and a user who can't give a file away. No real card or NFS disk has been tried.
