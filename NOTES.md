# Notes

## Open questions
The brief leaves these open. Each has the answer that the library uses today.

- **How few tones are too few?** Fewer than 5, since fewer can't show a toe, a middle and a shoulder.
- **When are two tones distinguishable?** When they're at least 5 levels of 255 apart in the scan, which is about 2%.
- **What is "evenly"?** Equal steps in the photograph become equal steps in a scan of the print. No gamma or color profile is applied, so the scan should be encoded as the photograph is.
- **What about color?** Scans and photographs are gray, with 8 or 16 bits. The tool turns a blue scan to gray before it calls.

## Rules that must always hold
1. A lighter tone in my photograph never gets less ink in the negative.
2. Equal values in my photograph always give equal values in the negative.
3. If my strip shows too few distinguishable tones, my photograph stays untouched, and I'm told which patches are flat.
4. Brush streaks that cover less than half of a patch never pull its reading outside the tones of the rest of it.
5. My negative uses the whole usable range of ink, and nothing outside it.
6. The negative prints evenly on paper that behaves as my strip did.
7. A wrong patch position or scan size is refused, and never crashes my tool or harms my photograph.
