# Notes

## Open questions
- **If the first ink that reaches my limit is spoiled, should the next one count in its place?** It doesn't, as rule 17 says. So rule 9 is about the list that's left once the ignored patches are struck. Striking just the spoiled patch by hand lets the next ink count, which can change the negative. Say that inks of 0, 10, … 90% read 40, 60, … 180, and then 60 and 220. Under a limit of 75%, the range ends at 70%, but with the 80% patch struck it ends at 75%.

## Rules that must always hold
1. A lighter tone in my photograph never gets less ink in the negative.
2. Equal values in my photograph always give equal values in the negative.
3. If my strip shows too few distinguishable tones, my photograph stays untouched, and I'm told which patches are flat.
4. Brush streaks that cover less than half of a patch never pull its reading outside the tones of the rest of it.
5. My negative uses the whole usable range of ink, and nothing outside it.
6. The negative prints evenly on paper that behaves as my strip did.
7. A patch outside the scan, or a scan that lacks pixels, is refused, and never crashes my tool or harms my photograph.
8. My photograph is never replaced by a blank negative because my inks were too close together.
9. An accepted strip gives just the negative that I'd get by striking its spoiled patches from my list, along with any that my limit ignores, and I'm told of each spoiled one.
10. A strip with no spoiled patch is judged and fitted on all of its patches that count.
11. The order of my patches never changes which of them are spoiled.
12. However my sheet lay, each patch of a chart is wholly inside its own cell, and has just the ink that was drawn there.
13. Starting a chart's corners from the opposite one never changes my negative.
14. No chart or corners crash my tool.
15. My negative never has more ink than my limit, but for rounding to 8 bits.
16. With no limit, or one that no patch passes, I get just the negative and the report that I got before there were limits.
17. Patches beyond the first ink that reaches my limit never change my negative or my report, whatever they read.
18. Replacing a file never changes who can read or write it.
19. When the tool refuses or fails, my output file is as it was, or still absent.

## Other rules
- Under an ink limit, a strip counts only as far as its least ink that's at or above the limit, with every patch of that ink. If no ink reaches the limit, all patches count.
- Patches with more ink are ignored. They have no part in the clashes, the tones, the fit, the range or the quarter that may be spoiled, and are in neither list. They keep their numbers, and one that's empty or outside the scan is still refused.
- Two patches clash if one reads at least 30 levels of 255 lighter than the other, though it has the same ink or less.
- If the highest count of clashes is two or more, every patch with that count is spoiled. Those are set aside and the rest are counted again, until no patch has more than one clash.
- The fit, the count of tones, the flat patches and the range come from the patches that are left. A spoiled patch is never listed as flat.
- Wherever the flat patches are listed, so are the spoiled ones. Both lists have places in the list that was given, each once, in rising order.
- A strip is refused if more than a quarter of its patches are spoiled, with the count of tones and both lists. That refusal comes after too few tones, and before a narrow range of ink.
- A strip needs five tones, 5 levels of 255 apart. They're counted over the patches that count, less the spoiled ones, so a limit that leaves too few is refused as any such strip is. The range then gives up almost 5 levels at each end, so a faint strip can pass whose print has only three tones.
- A usable range of less than 4 levels of ink in 255 is refused, at either depth. That refusal lists no patches, flat or spoiled.
- Evenness is in the scan's own values: equal steps in the photograph become equal steps in a scan of the print. No gamma or color profile is applied, so the scan should be encoded as the photograph is.
- Scans and photographs are gray, with 8 or 16 bits.
- An 8-bit negative gets the nearest ink that 8 bits hold, which may be half a level outside the usable range, or over the limit.
- Neighboring patches that print alike are believed, and aren't smoothed. The negative skips the inks between them, which can draw a contour in a smooth sky.
- A patch is flat if its fitted tone can't be told from that of a patch with a different ink. So patches that were pooled for being out of order are flat, and so is every patch of a strip whose steps are very fine. Small steps still add up to distinguishable tones, and flat patches alone never cause a refusal.
- A strip with fewer than five different inks is refused for too few tones, and its list of flat patches may be empty.
- Patches may come in any order, and may overlap. Repeats of an ink are averaged. Each patch counts once, whatever its size.
- A patch with an even number of pixels reads as the darker of its two middle tones.
- The usable range runs from the most ink that still looks like the darkest fitted tone, to the least that already looks like the lightest, or to the ink limit if that's less.
- Between patches, the response is taken to be straight. A pool inside the range counts as one point at its mean ink.
- If the range ends at the limit, its tone there is on that straight line, rounded down out of 65535. White gets just the limit, even where less ink prints the same.
- A limit doesn't apply to drawing a chart. A chart's patches count, or are ignored, as any others are.
- A limit that's less than 4 levels of 255 above black's ink is refused, and the C tool exits with 2. That refusal comes after all of those for the patches that count, and lists no patches.
- The photograph's own range isn't stretched: 0 is black and the depth's largest value is white.
- The negative isn't mirrored. That's part of printing, which the tool keeps.
- A chart has 1 to 32 columns, 1 to 32 rows, and 9 to 512 cells, numbered row by row from the top left. It's drawn as an 8-bit negative, with a cell's side from 1 to 1000 pixels. If both are wrong, the refusal is for the columns and rows.
- A chart's first and last cells have full ink, the second and the last but one have the next, and so on to clear film at the middle cell or pair. The inks are equal steps from 255 to 0, each rounded to a whole level, halves up.
- A clear frame, one cell wide, goes round the grid. Its four corner cells have full ink, and so does the one above cell 1.
- A chart's corners are those of its grid, inside the frame. They start at cell 1, go to the other end of its row, and on round in either direction. The mark above cell 1 isn't read from the scan. Pixel x spans from x to x + 1.
- The cells come from dividing each of the grid's sides equally, and joining the opposite marks by straight lines. Dividing eight times as finely gives a cell's center, and its middle, which is the cell less an eighth at each side.
- A cell's patch is the largest upright square with an odd side that's centered on the pixel holding the cell's center, and lies wholly in the middle. It may touch the middle's edge. A center between pixels belongs to the one to the right, or below.
- Finding a chart's patches is refused for columns and rows outside the limits, then for corners whose outline crosses itself, is dented or has three on a line, and then for any cell that's too small for a patch of one pixel. The corners may be outside the scan, so long as the patches aren't.
- In the patch file, a line `chart COLUMNS ROWS X1 Y1 X2 Y2 X3 Y3 X4 Y4` stands for that chart's patches, at that place in the list, and each counts when patches are numbered. The word is in lower case.
- The C tool makes or replaces a file only once the whole negative or chart is saved beside it and the report is written, so the output may be the photograph itself. That needs a folder that it can write to. If it's killed, it may leave that draft behind, with a name that begins `negative-draft`.
- If the picture or the report can't be written in full, the C tool exits with 2, even where it would have exited with 1. If only its last step fails, which gives the draft its name, the report has already been printed. A file behind standard output is put back as it was, but a pipe or a device may have had part of the picture.
- Wherever memory runs out, the C tool says `too large for memory`, writes nothing and exits with 2. If that's while it measures or converts, it names the scan.
- A replaced file keeps its owner, group, whole mode and access list, and gains no list from its folder. If the C tool can't keep one of those, it says which, leaves the file as it was and exits with 2.
- If the negative goes to standard output, the C tool's report goes to standard error.
- The C tool refuses a PGM file with bytes after its last pixel, even a second picture. It allows white space there, unless the first pixel could be white space or a comment from the header.
- A number in the patch file, or after `--chart` or `--max-ink`, may be in any form that C reads, such as `+20`, `2e1` or `0x14`.
- The C tool rounds a percentage, of a patch or of `--max-ink`, to the nearest ink out of 65535. It reports inks to the nearest whole percent, so a limit of 72.5 shows as 73%.
- A line of the patch file, and so a comment, ends at LF, CR LF or CR alone. Each counts as one line's end when a message gives a line's number.
- The C tool prints its line of spoiled patches after the flat ones, and only if there are some.
- The C tool numbers patches from 1, and the library from 0.
