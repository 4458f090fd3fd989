# sunprint
sunprint makes negatives for cyanotypes, the blue prints that sunlight makes through a sheet of inked film. Their tones respond very unevenly to ink, so a plain negative gives a poor print. You print a test strip of known inks on your own paper, and scan it. From that scan, sunprint turns a gray photograph into a negative that prints evenly on that paper.

It's a library for C, written in Stet, and comes with a small tool called `negative`.

## Make a negative
These commands run as shown, from this folder. They need Linux, `stet`, `cc` and Python 3.10 or later. First build the library and the tool:

    stet release sunprint.stet --lib c -o dist/c
    cc -O2 -iquote dist/c hosts/c/negative.c hosts/c/tool/*.c dist/c/sunprint_rt.c dist/c/libsunprint.a -pthread -o dist/negative

Draw a chart to use as the test strip, with 6 columns, 7 rows and cells of 40 pixels. It has each ink at two opposite places, to cancel an uneven coat of sensitizer. You would then print it on film, expose it and scan the print. Here a simulated darkroom supplies a photograph, prints the chart on a coat that thickens by 15% across the sheet, and scans it askew:

    python3 examples/darkroom.py samples tmp/demo
    dist/negative --chart 6 7 40 tmp/demo/chart.pgm
    python3 examples/darkroom.py scan tmp/demo/chart.pgm tmp/demo/crooked.pgm

Find the four corners of the grid in that scan, inside the frame. Start at cell 1, which is next to the frame's extra inked cell, go to the other end of its row, and on round. That may be either way, since a print may be mirrored. Write them in a patch file. Then give the tool the scan, the patch file, the photograph and a name for the negative:

    echo 'chart 6 7 79 45 317 74 283 352 45 322' > tmp/demo/corners.txt
    dist/negative tmp/demo/crooked.pgm tmp/demo/corners.txt tmp/demo/photo.pgm tmp/demo/negative.pgm

It saves the negative, and prints this report:

```text
Distinguishable tones: 12
Usable ink: 25% to 80%
Flat patches: 1 (100%), 2 (95%), 3 (90%), 4 (85%), 5 (80%), 16 (25%), 17 (20%), 18 (15%), 19 (10%), 20 (5%), 21 (0%), 22 (0%), 23 (5%), 24 (10%), 25 (15%), 26 (20%), 27 (25%), 38 (80%), 39 (85%), 40 (90%), 41 (95%), 42 (100%)
```

This paper is already as dark as it gets at 25% ink, and as light as it gets at 80%, so the negative uses the inks between those. A flat patch is one whose tone can't be told from that of another ink. To see the negative printed in blue, run this and open print.ppm:

    python3 examples/darkroom.py print tmp/demo/negative.pgm tmp/demo/print.ppm

If your film only takes so much ink, put `--max-ink` and a percentage from 0 to 100 before the four files. The whole photograph is then fitted under that limit, so no highlights are clipped:

    dist/negative --max-ink 70 tmp/demo/crooked.pgm tmp/demo/corners.txt tmp/demo/photo.pgm tmp/demo/negative.pgm

```text
Distinguishable tones: 10
Usable ink: 25% to 70%
Flat patches: 16 (25%), 17 (20%), 18 (15%), 19 (10%), 20 (5%), 21 (0%), 22 (0%), 23 (5%), 24 (10%), 25 (15%), 26 (20%), 27 (25%)
```

You can use a strip of your own in place of the chart. A line of the patch file is either `chart COLUMNS ROWS X1 Y1 X2 Y2 X3 Y3 X4 Y4`, or one patch's x, y, width, height and ink in percent, with white space between them. The two kinds can be mixed. For a streaky strip with typed patches, try tmp/demo/scan.pgm and tmp/demo/patches.txt.

The tool reads gray pictures as binary PGM files of 8 or 16 bits. It exits with 0 if it wrote the negative or the chart, 1 if the strip has too few tones or too many spoiled patches, and 2 for bad input, a limit that's too low, a lack of memory, or a picture or report that couldn't be written in full. Unless it exits with 0, the output file is as it was, or still absent, so the command can be run again. A pipe or a device may already have had part of the picture.

## Call it from C
This program prints `204 51 0`, and then says that `patches[0]` and `patches[1]` are flat. Build it as the tool is built above, with your file in place of those in hosts/c.

```c
#include <stdio.h>
#include "sunprint.h"

static void print_findings(sunprint_Findings found) {
  sunprint_IntList flat = found.flat_patches, spoiled = found.spoiled_patches;
  for (size_t i = 0; i < flat.size; i++) printf("patches[%d] is flat\n", (int)flat.data[i]);
  for (size_t i = 0; i < spoiled.size; i++) printf("patches[%d] is spoiled\n", (int)spoiled.data[i]);
}

int main(void) {
  // This scan has one pixel for each patch. Ink goes from 0 for clear film to 65535 for full ink.
  uint8_t strip[] = {40, 40, 60, 140, 200, 240};
  sunprint_Scan scan = {.width = 6, .height = 1, .stride = 6,
                        .pixels = {.kind = sunprint_Pixels_gray8, .gray8 = {strip, 6}}};
  sunprint_Patch patches[6];
  for (int i = 0; i < 6; i++) {
    patches[i] = (sunprint_Patch){.x = i, .y = 0, .width = 1, .height = 1, .ink = i * 13107};
  }

  uint8_t photo[] = {0, 204, 255};
  sunprint_CalibrationOrRefusal result = sunprint_make_negative8(
    &scan, (sunprint_PatchSlice){patches, 6}, (sunprint_MutableBytes){photo, 3});

  if (result.kind == sunprint_CalibrationOrRefusal_ok) {
    printf("%d %d %d\n", photo[0], photo[1], photo[2]);  // 204 51 0, where darker is more ink
    print_findings(result.ok.findings);
    sunprint_drop_Calibration(&result.ok);
    return 0;
  }

  if (result.failed.kind == sunprint_Refusal_too_few_tones) {
    print_findings(result.failed.too_few_tones);
  } else if (result.failed.kind == sunprint_Refusal_too_many_spoiled) {
    print_findings(result.failed.too_many_spoiled);
  } else {
    puts("The scan's size, a patch's position or the scale of the inks is wrong.");
  }
  sunprint_drop_Refusal(&result.failed);
  return 1;
}
```

| Call, after `sunprint_` | What it does |
|-|-|
| `make_negative8`, `make_negative16` | Reads a strip, and converts a photograph in place. The scan may have either depth |
| `calibrate` | Reads a strip, and returns its usable range, its flat and spoiled patches and a curve |
| `calibrate_up_to`, `make_negative8_up_to`, `make_negative16_up_to` | The same, with an ink limit out of 65535 after the patches. One that leaves too few tones is refused as `too_few_tones`, and one that leaves too little ink as `low_ink_limit` |
| `Curve_convert8`, `Curve_convert16` | Converts more photographs, or one a row at a time. Threads can share a curve |
| `Curve_ink_for` | Returns the ink for one tone, as for drawing the curve |
| `measure` | Returns the tone that each patch printed, even if it's spoiled |
| `Chart_draw` | Returns a chart as an 8-bit negative. Free it with `drop_ChartPicture` |
| `Chart_patches` | Returns a patch for each of a chart's cells, from its four corners in the scan. Free them with `drop_PatchList` |

The header, dist/c/sunprint.h, describes each type. An A4 scan at 1200 dpi takes under a second to read, and a photograph of 100 megapixels about a tenth of that to convert. Looking for spoiled patches adds about 0.2 s for a million patches, and each round of setting them aside visits all that are left. So a strip of pure noise takes about 0.2 s with 10,000 patches, and 10 s with 65,536.

## How a strip is read
1. Each patch reads as its median tone, so brush streaks are ignored.
2. Under an ink limit, a patch counts unless some other has less ink and already reaches the limit. The rest are ignored, so smears there do no harm. With no limit, every patch counts.
3. Two patches that count clash if one reads at least 30 levels of 255 lighter than the other, though it has the same ink or less. All those with the most clashes are set aside as spoiled, and the clashes are counted again, until no patch has more than one. The patches that are left are kept.
4. Kept patches that came out in the wrong order are pooled, which gives each ink a fitted tone. Two tones can be told apart if they differ by at least 5 levels of 255, and otherwise they look alike.
5. If fewer than five tones can be told apart, or more than a quarter of the patches that count are spoiled, the photograph is left alone. The flat patches and the spoiled ones are listed, as they are with a negative.
6. Otherwise the flat ends are dropped, which leaves the usable range, and the photograph's tones are spread evenly over it.

NOTES.md has the finer rules.

## Limits
**A bad patch can go unnoticed.**
- A scan can't always show which patch is wrong. Good patches may be left out where bad ones lie together, or the coat is very uneven.
- A bad patch with only one clash is pooled, and isn't called spoiled. So one cell that the brush missed can bend the example's ramp by 23 levels of 255, and only be listed as flat.
- A dark blot on the clear patch, or glare on the fullest, is in order, so it's believed and isn't listed. It stretches the range over inks that print alike, which loses the darkest or lightest tones. Two such patches can get a dead strip accepted.
- Neighboring patches that read exactly alike aren't smoothed. The negative skips the inks between them, which can draw a contour in a smooth sky. If they're one level out of order it doesn't, and the report is the same.

**Inks are taken as you give them.**
- The tool's inks are in percent. Step numbers or densities can pass for those, and give a negative that prints as solid blue. Only the line `Usable ink` gives a hint.
- The library's inks are out of 65535. Inks out of 100, 255 or 1023 are refused, because a usable range has to span 4 levels of 255. Inks out of 4095 can get past that, and give a very thin negative.
- Inks that are only nearly the same, such as a typed 25% and a chart's 25.1%, aren't averaged as repeats are. Two sheets with such inks can give a less even negative than two whose inks are equal.
- If no patch has just the limit's ink, the first ink above the limit still counts, and may be smeared. It can then shorten the range, spoil a good patch or get the strip refused. So put the limit at a patch's ink if you can.
- An ink limit has to leave five tones among the patches that count, and be at least 4 levels of 255 above black's ink, or it's refused. An 8-bit negative may be up to half a level over the limit.

**A chart is taken as you describe it.**
- A chart has 1 to 32 columns, 1 to 32 rows, and 9 to 512 cells, and is drawn with cells of 1 to 1000 pixels a side. The largest takes 612 MB.
- A chart's columns, rows and corners are believed, and its mark isn't read. Wrong ones may give a poor negative with no refusal. The chart in the example above, given as 7 by 6, is accepted, and its ramp strays by 58 levels of 255.
- The chart cancels a coat that changes steadily across the sheet, unless that spoils a patch. The opposite cell is then believed alone, so a slightly worse coat can make a much worse negative. It doesn't cancel stronger light in the middle.
- A chart that's photographed at a slant is divided as if it were scanned, so it may be refused, or give a poor negative.
- A corner may be below the scan or to its right, but not above it or to its left, since its numbers can't be negative. The patches have to be inside the scan.

**The tool replaces a file with a new one.**
- The tool only replaces a file if it can keep its owner, group, mode and access list. Otherwise it says why, leaves the file as it was and exits with 2. So you can't replace a colleague's file, even if you may write to it, unless you're root. Save under a new name instead. A memory card, which has no permissions, is fine. The tool reads access lists as Linux keeps them, so it needs Linux. It knows POSIX and NFSv4 lists, but not a Windows share's, or a security label.
- Other hard links to a replaced file keep the old picture.

**A caller of the library has two more things to avoid.**
- A photograph that lies inside the scan's buffer aborts the process, even if no patch touches it, unless the call is inside `sunprint_TRY`.
- A very long strip with some grain is slow. A million patches take 1 s if the grain's standard deviation is 1% of full scale, and 99 s if it's 3%.

## What's proved
The proofs are about the library, and the tool is only tested. The numbers are those of the rules in NOTES.md.

These hold for every scan, list of patches, photograph and ink limit, in `calibrate`, `make_negative8`, `make_negative16` and their three `_up_to` forms. A call that takes no limit has one of full ink.

**Reading the strip**
- **Streaks (4).** A patch reads as the median of its own pixels, here and in `measure`. So if more than half of it lies between two tones, so does its reading.
- **Ignored patches (9).** If two scans differ only in patches that don't count, `calibrate_up_to` gives the same curve, range and findings, or the same refusal.
- **Spoiled patches (9, 10).** Of the patches that count, just those that the rule for clashes spoils are left out, whatever their order. A patch with fewer than two clashes is never one of them. The curve depends only on the limit and the kept patches, and a list of just those would have none spoiled.
- **The fit.** Each kept patch is used once, in one pool. Its fitted tone is that pool's mean, rounded down, and more ink never has a darker one. Different inks share a pool only if they came out in the wrong order: wherever the pool is split between two inks, the side with less ink printed lighter on average.
- **Findings (3).** A strip that's accepted, or refused for its tones or spoiled patches, comes with a count and two lists. The count is the most fitted tones that can all be told apart. One list has just the spoiled patches, and the other has just the kept ones whose fitted tone looks like another ink's. Each patch comes once, in rising order, by its place in the whole list that you gave.
- **The patches' order (12).** It never changes whether a strip is accepted, or the curve that `calibrate` or `calibrate_up_to` returns.

**The negative**
- **Order (1, 2).** A lighter tone never gets less ink, and equal values give equal values. That's also true of `Curve_convert8` and `Curve_convert16`.
- **The usable range (5).** It runs from the most ink whose fitted tone looks like the darkest, to the least whose fitted tone looks like the lightest, or to the limit if that's less. Black gets the first of those inks, white gets the last, and the other tones fall between.
- **Evenness (6).** Equal steps in the photograph print as equal steps, to within one step of ink in 65535, on a paper that follows the fit. Such a paper responds in straight lines from one end of the range, through each pool at its mean ink, to the other end. If the limit ends the range, the tone there is the one on that line, rounded down.
- **A clean strip (5, 6).** If no patch that counts is out of order and repeats agree, none is spoiled. Unless the limit cuts the range short, the range and evenness then hold of the tones just as they were read.
- **No blank negative (8).** Black and white get inks that are at least 4 levels of 255 apart, at either depth and from any curve.
- **Never over the limit (13).** No tone of the curve and no pixel of a 16-bit negative has more ink than the limit. No pixel of an 8-bit negative is more than half a level over.
- **A high limit (14).** If no patch passes it, `calibrate_up_to` gives just the curve, the range and the findings that `calibrate` does, or the same refusal.

**Refusals**
- **The reasons (3, 7, 8).** A refusal leaves the photograph untouched, and names the first of these that applies. Nothing else is refused.
  1. The scan's rows overlap or lack pixels.
  2. A patch is empty or outside the scan, even if it doesn't count. The first such patch is named.
  3. Fewer than five fitted tones can be told apart.
  4. More than a quarter of the patches that count are spoiled.
  5. The usable range, before the limit ends it, spans less than 4 levels of ink in 255.
  6. The limit is less than 4 levels of 255 above black's ink.
- **A washed-out strip (3).** If the patches that count span less than 20 levels of 255, the strip is always refused.
- **No crash (7).** The library doesn't panic, and these six calls always end.

These hold for every chart, side and set of corners.
- **The picture.** `Chart_draw` refuses just the sizes that the limits above rule out, and otherwise each pixel has the ink of its cell or of the frame. It takes no ink limit, and draws up to full ink.
- **Its patches (11).** `Chart_patches` gives one for each cell, in order. Each is wholly inside its own cell, and has the ink that's drawn there. It's the largest upright square with an odd side that's centered on the pixel holding the cell's center, and leaves an eighth of the cell clear at each side. The call refuses just what NOTES.md says, and names the first reason.
- **The opposite corner (12).** Starting there gives the same refusal, or the same patches in reverse. So an accepted strip gives the same curve, whatever other patches are listed with them, with any limit or none.
- **No crash (7).** Neither call panics, and both always end.

The proofs stop at these places:
- Nothing proves that a print has five tones that can be told apart. They're counted over the patches that count, the last of which may be above the limit, and "No blank negative" is only about ink.
- Evenness is in the scan's own values, with no gamma or color profile applied. So the scan should be encoded as the photograph is.
- A cell is where the corners put it. Nothing checks them against the scan, or allows for a sheet that was cockled.
- The range and evenness are about 16-bit inks. An 8-bit negative is proved to have the nearest inks that it can hold, which may be half a level off, even past an end of the range.
- C's pointers and sizes are taken to be true. It's checked on every call that `pixels.kind` is valid, and that the photograph shares no memory with the scan or the patches. The process aborts if that check fails or memory runs out, unless the call is inside `sunprint_TRY`.

## What's only tested
Tests cover these, and no proof does.
- The negative prints evenly on a paper that curves between its patches. The simulated papers have grain and streaks. With 21 equal steps, a 16-bit ramp keeps within 1% of full scale of a straight line. With 11 to 256 inks, uneven steps, repeats and either depth of scan, it strays by at most 0.8% more than the paper bends between its patches. No real print has been measured.
- Under an ink limit, with 21 equal steps, a ramp also strays by at most 0.8% more than the paper bends.
- The fit is the least-squares one. It's compared with a textbook formula.
- The order of the patches doesn't change the count of tones or which patches are flat, and `make_negative8` then gives the same pixels.
- A chart cancels an uneven coat. In the example above, the printed ramp strays by at most 4 levels of 255.
- The tool reads its options and files, and words its reports, as described here. Calls from C work, even from several threads. test/hosts.sh builds and tests both, and needs cc, glibc and python3.
- The tool keeps a replaced file's owner, group, mode and access list (15), and a failed write or a lack of memory leaves the output as it was (16). The tests of owners only run as root. hosts/c/faults.c stands in for a memory card, a lack of memory and a user who can't give a file away. No real card or NFS disk has been tried.
