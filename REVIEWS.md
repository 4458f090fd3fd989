# Reviews

## 2027-01-07, of a8c9c47: no bug found

### What was tried
- **Answers.** 5,000 random strips went through the tool, with ties, repeats, noise, spoiled patches, both depths, and ink limits at and between patches. Each exit code, negative, count of tones and list of patches matched a separate model of NOTES.md in exact fractions. A refusal never touched the photograph.
- **Charts.** The example from each corner in each direction, charts of 9 to 512 cells, uneven coats, each cell of the 6 by 7 chart blotted or missed in turn, the largest corners, and the largest chart, of 612 MB.
- **The tool.** Files that were cut short, doubled or linked, output over the photograph or the scan, a failed save, closed streams, the tool piped into itself, six runs onto one file, and odd forms and places of `--max-ink`.
- **Calls from C.** Every seventh ink limit, empty and null arguments, the largest sizes, shared memory, eight threads, and a million patches.

### For the owner to decide
The program does what its documents say in each of these, or they don't say. They could still hurt, worst first. Strips are 8-bit, with one pixel for each patch.

1. **Smeared patches above the ink limit still count.** The ticket asks for that, but a strip that's printed on film that puddles is likely to have them. Inks of 0, 10, … 70% read 40, 60, … 180, and with `--max-ink 70` they give a range of 0% to 70%. Add patches of 80, 90 and 100% that smeared. If those read 135, the range ends at 50%, and the good 70% patch is the one that's called spoiled. If they read 60, the strip is refused. Should the patches above the limit be left out? Today the artist has to strike them, and a `chart` line can't do that.
2. **A low limit gives an almost blank print, with no warning.** This is the open question in NOTES.md. With README.md's chart and `--max-ink 27`, the tool reports 12 tones and exits with 0, and the whole print spans 2 levels of 255. If the output is the photograph itself, six values are all that's left of it.
3. **One missed cell can bend the curve, and not be called spoiled.** On the example's paper with an even coat, let cell 8 of the 6 by 7 chart read as bare paper. It's 48 levels from the other cell of its ink, but that's its only clash, so the two are averaged. The ramp strays by 23 levels in a scan of the print, in place of 2. The cell is only listed as flat, among 25 others. Should a single clash be reported?
4. **A tie draws a contour, and a near tie doesn't.** With inks of 0, 20, … 100% that read 40 80 140 140 200 240, the photograph's 127 and 128 become 153 and 102. If the third patch reads 141, they become 129 and 128. The two reports are the same.
5. **Inks out of 4095 are accepted.** A strip that reads 40 60 100 180 220 240 then gives a negative from 255 to 239, in place of the photograph.
6. **A photograph inside the scan's buffer aborts the caller,** outside `sunprint_TRY`, even if no patch touches it. That could happen if the two are cut from one picture. Should it be a refusal?
7. **A very long strip with some grain is slow.** A million patches on a steady 16-bit ramp take 1 s with grain whose standard deviation is 1% of full scale, and 99 s with 3%. It would take a caller that made a patch of each pixel.
8. **Two failed writes could be missed.** If the report can't be written, as with `>/dev/full`, the tool exits with 0, and nobody is told of the spoiled patches. A failed save to a new name exits with 2, but leaves part of a negative there.

## 2027-01-07, of ce43516: two small bugs in the tool's save, and none in the library

### What was tried
- **Measuring.** 100,000 patches of many pixels, in padded scans of both depths that lay against unreadable memory, matched a median found by sorting. A patch and a photograph of over 2^32 pixels came out right too.
- **Calls from C.** Memory ran out under 1,553 different limits inside `sunprint_TRY`, and the photograph was always untouched. A thread with an 80 KB stack, valgrind, the header in C++, README.md's C example, and its times for an A4 scan and 100 megapixels were all fine.
- **Charts.** Every allowed shape on an uneven coat, corners up to 15 pixels off, the frame's corners in place of the grid's, and a chart seen in perspective.
- **Strips.** Bad patches at the ends, shadows that lighten with too much sun, and two sheets in one list.
- **The tool.** 6,000 damaged pictures and patch files under sanitizers caused no crash, and no refusal changed the output. Also tried were groups, access lists, long names, folders, open descriptors and swapped arguments.

### Bugs
Both use the files from `darkroom.py samples`, and `negative scan.pgm patches.txt photo.pgm photo.pgm`. Neither changes a pixel.

1. **Replacing a file changes who can read and write it.**
   - Input: photo.pgm has the mode 660, and belongs to a group other than the user's main one, as a studio's might. Or it has an access list that lets its owner and one other user read and write it, and gives its group nothing.
   - Right answer: the same people can read and write it afterward. The tool means to keep that, as `test_a_replaced_file_keeps_its_permissions` shows, and no owner would want a conversion to hand a private picture to others.
   - What it did: it exited with 0, and gave no warning. The first file still had the mode 660, but now belonged to the user's main group, which gained the access that the studio lost. `--chart` does that too. The second file lost its list and was left as plain 660, so its group could read and write it, and the other user was shut out. Run by root, the tool also took another user's file from them.
2. **A file with a long name can't be replaced.**
   - Input: the photograph's name is 249 to 255 bytes long, such as 82 Chinese characters and `.pgm`.
   - Right answer: the negative, and exit 0. The name is valid, and NOTES.md says that the output may be the photograph itself, given a folder that the tool can write to.
   - What it did: it said `File name too long`, exited with 2, and left the photograph as it was. It saves to such a name if that's new, and then fails when it's run again. A name of 248 bytes works.

### For the owner to decide
These follow the documents, or the documents don't say. They're worst first.

1. **A dark blot on the clear patch, or glare on the fullest, is believed.** It's in order, so it never clashes. Inks of 0, 10, … 100% that read 40 40 40 60 100 140 180 220 240 240 240 give a range of 20% to 80%. If the first reads 10, the range starts at 0%, and the photograph's darkest 34 tones all print as black. If the last reads 255, the lightest 19 print as white. Neither patch is in either list. Such patches can also pass a dead strip: 120 120 125 130 130 130 is refused, but not with 20 and 250 at its ends. Should one patch beyond a flat stretch be reported?
2. **A slightly worse coat can make a much worse negative.** README.md says that a chart cancels a coat "unless that spoils patches", and this is what that costs. On the example's paper, with no grain, an 18 by 2 chart whose coat changes by 16% across the grid gives a ramp that strays by 2 levels. At 17%, the lighter of its two clear cells is spoiled, the darker is believed, and the ramp strays by 16, with 21 tones printed as black. At 15%, 43 of the 817 shapes with 13 cells or more have spoiled cells, and the worst stray by 15. Should a cell and its opposite be left out together?
3. **Inks that are nearly the same aren't averaged.** Take two strips of 21 steps on the example's paper, one with shadows 15 levels lighter. With the same inks, the ramp strays by 2 levels. If the second has a chart's inks, such as 25.1% for 25%, it strays by 9, and 15 tones of the photograph get one ink. A file that mixes a chart with typed patches would have such inks.
4. **Step numbers or densities pass for percentages.** The sample strip with inks of 1 to 21, or of 0.05 to 3.05, is accepted, and its negative prints as solid blue. Only the line `Usable ink` gives a hint.
5. **A chart that's photographed at a slant is divided as if it were scanned.** With the far edge 20% shorter, 6 by 7 is fine and 16 by 16 is refused. At 30%, 6 by 7 is accepted with good cells called spoiled, and strays by 24 levels.
6. **A corner can't be above the scan, or to its left.** The ticket for charts asked for that, but NOTES.md only says that the corners may be outside the scan. The tool refuses `-1` as not being a whole number.
7. **The tool aborts if memory runs out while it measures.** With 700 MB allowed and one patch of 256 megapixels, it prints `sunprint: Memory` and dies by SIGABRT. Elsewhere it says `too large for memory`, and exits with 2.
