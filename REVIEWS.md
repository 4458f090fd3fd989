# Reviews

## 2027-01-07, of a8c9c47: no bug found

### What was tried
- **Answers.** 5,000 random strips went through the tool, with ties, repeats, noise, spoiled patches, both depths, and ink limits at and between patches. Each exit code, negative, count of tones and list of patches matched a separate model of NOTES.md in exact fractions. A refusal never touched the photograph.
- **Charts.** The example from each corner in each direction, charts of 9 to 512 cells, uneven coats, each cell of the 6 by 7 chart blotted or missed in turn, the largest corners, and the largest chart, of 612 MB.
- **The tool.** Files that were cut short, doubled or linked, output over the photograph or the scan, a failed save, closed streams, the tool piped into itself, six runs onto one file, and odd forms and places of `--max-ink`.
- **Calls from C.** Every seventh ink limit, empty and null arguments, the largest sizes, shared memory, eight threads, and a million patches.

### For the owner to decide
The program does what its documents say in each of these, or they don't say. They could still hurt, worst first. Strips are 8-bit, with one pixel for each patch.

1. **Smeared patches above the ink limit still count.** The ticket asks for that, but a strip that's printed on film that puddles is likely to have them. Inks of 0, 10, … 70% read 40, 60, … 180, and with `--max-ink 70` they give a range of 0% to 70%. Add patches of 80, 90 and 100% that smeared. If those read 135, the range ends at 50%, and the good 70% patch is the one that's called spoiled. If they read 60, the strip is refused. Should the patches above the limit be left out? Today the artist has to strike them, and a `chart` line can't do that.
2. **A low limit gives an almost blank print, with no warning.** This is the open question in NOTES.md. With README.md's chart and `--max-ink 27`, the tool reports 12 tones and exits with 0, and the whole print spans 2 levels of 255. If the output is the photograph itself, six values are all that's left of it.
3. **One missed cell can bend the curve, and not be called spoiled.** On the example's paper with an even coat, let cell 8 of the 6 by 7 chart read as bare paper. It's 48 levels from the other cell of its ink, but that's its only clash, so the two are averaged. The ramp strays by 23 levels in a scan of the print, in place of 2. The cell is only listed as flat, among 25 others. Should a single clash be reported?
4. **A tie draws a contour, and a near tie doesn't.** With inks of 0, 20, … 100% that read 40 80 140 140 200 240, the photograph's 127 and 128 become 153 and 102. If the third patch reads 141, they become 129 and 128. The two reports are the same.
5. **Inks out of 4095 are accepted.** A strip that reads 40 60 100 180 220 240 then gives a negative from 255 to 239, in place of the photograph.
6. **A photograph inside the scan's buffer aborts the caller,** outside `sunprint_TRY`, even if no patch touches it. That could happen if the two are cut from one picture. Should it be a refusal?
7. **A very long strip with some grain is slow.** A million patches on a steady 16-bit ramp take 1 s with grain whose standard deviation is 1% of full scale, and 99 s with 3%. It would take a caller that made a patch of each pixel.
8. **Two failed writes could be missed.** If the report can't be written, as with `>/dev/full`, the tool exits with 0, and nobody is told of the spoiled patches. A failed save to a new name exits with 2, but leaves part of a negative there.
