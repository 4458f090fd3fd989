# Notes

## Rules that must always hold
1. A lighter tone in my photograph never gets less ink in the negative.
2. Equal values in my photograph always give equal values in the negative.
3. If my strip shows too few distinguishable tones, my photograph stays untouched, and I'm told which patches are flat.
4. Brush streaks that cover less than half of a patch never pull its reading outside the tones of the rest of it.
5. My negative uses the whole usable range of ink, and nothing outside it.
6. The negative prints evenly on paper that behaves as my strip did.
7. No scan, patch, chart or corners crash my tool. A patch outside the scan, or a scan that lacks pixels, is refused, and never harms my photograph.
8. My photograph is never replaced by a blank negative because my inks were too close together.
9. My strip is judged and fitted on all of the patches that count, less the spoiled ones, and I'm told of each spoiled one. If it's accepted, I get just the negative that I'd get by striking both the ignored and the spoiled patches from my list. Ignored patches never change my negative or my report, whatever they read.
10. The order of my patches never changes which of them are spoiled.
11. However my sheet lay, each patch of a chart is wholly inside its own cell, and has just the ink that was drawn there.
12. Starting a chart's corners from the opposite one never changes my negative.
13. My negative never has more ink than my limit, but for rounding to 8 bits.
14. A limit that no patch passes changes nothing.
15. Replacing a file never changes who can read or write it.
16. When the tool refuses or fails, my output file is as it was, or still absent.

## Other rules
### Strips and negatives
- Which patches count depends only on their inks. So if the first ink that reaches the limit is spoiled, the next one doesn't count in its place. Ignored patches have no part in the clashes, the tones, the fit, the range or the quarter that may be spoiled.
- Patches may overlap. Repeats of an ink are averaged, and each patch has the same weight, whatever its size.
- A patch with an even number of pixels reads as the darker of its two middle tones.
- Patches that were pooled for being out of order are flat, and so is every patch of a strip whose steps are very fine. Small steps still add up to distinguishable tones, and flat patches alone never cause a refusal.
- A strip with fewer than five different inks is refused for too few tones, and its list of flat patches may be empty.
- The five tones are counted before the range gives up almost 5 levels at each end, so a faint strip can pass whose print has only three.
- The refusals for a narrow range of ink and for a low limit list no patches, flat or spoiled.
- If the range ends at the limit, white gets just the limit, even where less ink prints the same.
- The photograph's own range isn't stretched: 0 is black and the depth's largest value is white.
- The negative isn't mirrored. That's part of printing, which the tool keeps.

### Charts
- A chart's cells are numbered row by row from the top left. The first and last have full ink, the second and the last but one have the next, and so on to clear film at the middle cell or pair. The inks are equal steps from 255 to 0, each rounded to a whole level, halves up.
- A clear frame, one cell wide, goes round the grid. Its four corner cells have full ink, and so does the one above cell 1.
- The cells come from dividing each of the grid's sides equally, and joining the opposite marks by straight lines. Dividing eight times as finely gives a cell's center, and its middle, which is the cell less an eighth at each side.
- A cell's patch may touch the edge of its middle. Pixel x spans from x to x + 1, and a center between pixels belongs to the one to the right, or below.
- A chart is refused first for columns and rows outside the limits. Drawing it is then refused for its side. Finding its patches is then refused for corners whose outline crosses itself, is dented or has three on a line, and last for any cell that's too small for a patch of one pixel.

### The C tool
- It makes or replaces a file only once the whole picture is saved beside it as a draft and the report is written. So the output may be the photograph itself, and has to be in a folder that the tool can write to. A failed write gives exit 2 even where the strip would have given 1, and a file behind standard output is put back as it was. If only the last step fails, which gives the draft its name, the report has already been printed. If the tool is killed, it may leave the draft behind, with a name that begins `negative-draft`.
- Wherever memory runs out, it says `too large for memory` and writes nothing. If that's while it measures or converts, it names the scan.
- If the negative goes to standard output, the report goes to standard error.
- The report has a line of spoiled patches after the flat ones, and only if there are some.
- It numbers patches from 1, and the library from 0. A `chart` line, whose word is in lower case, stands for all of that chart's patches, at that place in the list.
- It refuses a PGM file with bytes after its last pixel, even a second picture. It allows white space there, unless the first pixel could be white space or a comment from the header.
- A line of the patch file, and so a comment, ends at LF, CR LF or CR alone. Each counts as one line's end when a message gives a line's number.
- A number in the patch file, or after `--chart` or `--max-ink`, may be in any form that C reads, such as `+20`, `2e1` or `0x14`.
- It rounds a percentage, of a patch or of `--max-ink`, to the nearest ink out of 65535. It reports inks to the nearest whole percent, so a limit of 72.5 shows as 73%.
