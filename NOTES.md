# Notes

## Open questions
The brief leaves these open. Each has the answer that the library uses today.

- **How few tones are too few?** Fewer than 5, since fewer can't show a toe, a middle and a shoulder.
- **When are two tones distinguishable?** When they're at least 5 levels of 255 apart in the scan, which is about 2%.
- **What is "evenly"?** Equal steps in the photograph become equal steps in a scan of the print. No gamma or color profile is applied, so the scan should be encoded as the photograph is.
- **What about color?** Scans and photographs are gray, with 8 or 16 bits. The tool turns a blue scan to gray before it calls.
- **What does rule 5 mean for an 8-bit negative?** It gets the nearest ink that 8 bits hold, which may be half a level outside the usable range.
- **Should two neighboring patches that print alike be smoothed over?** Only if they're out of order. Otherwise the strip is believed, and the negative jumps across the inks between them. If one of them only strayed, that draws a contour in a smooth sky. With 21 steps, an exact tie makes the ink jump by 14 levels of 255, and a patch that strays one level further, and so is pooled, by 2.
- **Should a spoiled patch be left out?** It's pooled like any other. If the brush misses most of the darkest of 21 patches, the range can start at 30% ink and not 0, so the print loses its shadows. The only sign is the list of flat patches.
- **Should the five tones all be inside the usable range?** They're counted over the whole strip, and the range then gives up almost 5 levels at each end. So a faint strip can pass whose print has only three tones.
- **How narrow a range of ink is too narrow?** Less than 4 levels of 255, which is about 1.6%, since an 8-bit negative then has no room for five tones. It's refused at either depth, because one curve serves both. That catches inks that were given out of 100, 255 or 1023 and not 65535. Inks out of 4095 can pass, and give a very thin negative.

## Rules that must always hold
1. A lighter tone in my photograph never gets less ink in the negative.
2. Equal values in my photograph always give equal values in the negative.
3. If my strip shows too few distinguishable tones, my photograph stays untouched, and I'm told which patches are flat.
4. Brush streaks that cover less than half of a patch never pull its reading outside the tones of the rest of it.
5. My negative uses the whole usable range of ink, and nothing outside it.
6. The negative prints evenly on paper that behaves as my strip did.
7. A patch outside the scan, or a scan that lacks pixels, is refused, and never crashes my tool or harms my photograph.
8. My photograph is never replaced by a blank negative because my inks were too close together.

## Other rules
- A patch is flat if its fitted tone can't be told from that of a patch with a different ink. So patches that were pooled for being out of order are flat, and so is every patch of a strip whose steps are very fine. Small steps still add up to distinguishable tones, and flat patches alone never cause a refusal.
- A strip with fewer than five different inks is refused for too few tones, and its list of flat patches may be empty.
- Patches may come in any order, and may overlap. Repeats of an ink are averaged. Each patch counts once, whatever its size.
- A patch with an even number of pixels reads as the darker of its two middle tones.
- The usable range runs from the most ink that still looks like the darkest fitted tone, to the least that already looks like the lightest.
- Between patches, the response is taken to be straight. A pool inside the range counts as one point at its mean ink. Where neighboring patches printed exactly alike, the negative skips the inks between them.
- The photograph's own range isn't stretched: 0 is black and the depth's largest value is white.
- The negative isn't mirrored. That's part of printing, which the tool keeps.
- The C tool replaces a file only once the whole negative is saved beside it, so the output may be the photograph itself. That needs a folder that it can write to. If it's killed, it may leave that draft behind.
- If the negative goes to standard output, the C tool's report goes to standard error.
- The C tool refuses a PGM file with bytes after its last pixel, even a second picture. It allows white space there, unless the first pixel could be white space or a comment from the header.
- The C tool numbers patches from 1, and the library from 0.
