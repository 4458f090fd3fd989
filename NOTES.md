# Notes

## Open questions
- **Should a strip that's refused for a narrow range of ink list its spoiled patches?** It doesn't, since that refusal has no list of flat patches either. So if leaving a patch out is what made the range too narrow, nothing names it.

## Rules that must always hold
1. A lighter tone in my photograph never gets less ink in the negative.
2. Equal values in my photograph always give equal values in the negative.
3. If my strip shows too few distinguishable tones, my photograph stays untouched, and I'm told which patches are flat.
4. Brush streaks that cover less than half of a patch never pull its reading outside the tones of the rest of it.
5. My negative uses the whole usable range of ink, and nothing outside it.
6. The negative prints evenly on paper that behaves as my strip did.
7. A patch outside the scan, or a scan that lacks pixels, is refused, and never crashes my tool or harms my photograph.
8. My photograph is never replaced by a blank negative because my inks were too close together.
9. An accepted strip gives just the negative that I'd get by striking its spoiled patches from my list, and I'm told of each one.
10. A strip with no spoiled patch is judged and fitted on all of its patches.
11. The order of my patches never changes which of them are spoiled.

## Other rules
- Two patches clash if one reads at least 30 levels of 255 lighter than the other, though it has the same ink or less.
- If the highest count of clashes is two or more, every patch with that count is spoiled. Those are set aside and the rest are counted again, until no patch has more than one clash.
- The fit, the count of tones, the flat patches and the range come from the patches that are left. A spoiled patch is never listed as flat.
- Wherever the flat patches are listed, so are the spoiled ones. Both lists have places in the list that was given, each once, in rising order.
- A strip is refused if more than a quarter of its patches are spoiled, with the count of tones and both lists. That refusal comes after too few tones, and before a narrow range of ink.
- A strip needs five tones, 5 levels of 255 apart. They're counted over the whole strip, less its spoiled patches. The range then gives up almost 5 levels at each end, so a faint strip can pass whose print has only three tones.
- A usable range of less than 4 levels of ink in 255 is refused, at either depth.
- Evenness is in the scan's own values: equal steps in the photograph become equal steps in a scan of the print. No gamma or color profile is applied, so the scan should be encoded as the photograph is.
- Scans and photographs are gray, with 8 or 16 bits.
- An 8-bit negative gets the nearest ink that 8 bits hold, which may be half a level outside the usable range.
- Neighboring patches that print alike are believed, and aren't smoothed. The negative skips the inks between them, which can draw a contour in a smooth sky.
- A patch is flat if its fitted tone can't be told from that of a patch with a different ink. So patches that were pooled for being out of order are flat, and so is every patch of a strip whose steps are very fine. Small steps still add up to distinguishable tones, and flat patches alone never cause a refusal.
- A strip with fewer than five different inks is refused for too few tones, and its list of flat patches may be empty.
- Patches may come in any order, and may overlap. Repeats of an ink are averaged. Each patch counts once, whatever its size.
- A patch with an even number of pixels reads as the darker of its two middle tones.
- The usable range runs from the most ink that still looks like the darkest fitted tone, to the least that already looks like the lightest.
- Between patches, the response is taken to be straight. A pool inside the range counts as one point at its mean ink.
- The photograph's own range isn't stretched: 0 is black and the depth's largest value is white.
- The negative isn't mirrored. That's part of printing, which the tool keeps.
- The C tool replaces a file only once the whole negative is saved beside it, so the output may be the photograph itself. That needs a folder that it can write to. If it's killed, it may leave that draft behind.
- If the negative goes to standard output, the C tool's report goes to standard error.
- The C tool refuses a PGM file with bytes after its last pixel, even a second picture. It allows white space there, unless the first pixel could be white space or a comment from the header.
- A number in the patch file may be in any form that C reads, such as `+20`, `2e1` or `0x14`.
- A line of the patch file, and so a comment, ends at LF, CR LF or CR alone. Each counts as one line's end when a message gives a line's number.
- The C tool prints its line of spoiled patches after the flat ones, and only if there are some.
- The C tool numbers patches from 1, and the library from 0.
