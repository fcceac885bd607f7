# Notes

## Open questions
- **Which spreadsheet?** SPEC.md doesn't name one. The codes are Excel's, as an .xlsx file stores them. No spreadsheet was at hand to try them in, so the rules for reading a code are written down from what's commonly known of Excel, and the package avoids the shapes of code where that's in doubt. Other spreadsheets may treat the minus sign differently in a code that has conditions.
- **Does a negative number that rounds to zero keep its sign?** SPEC.md makes no exception, so it does: -0.2 shows as `-0`. That often costs a section. A caller who wants `0` hides that sign with `:minus_unless_zero`.
- **What if ranges overlap, or leave a gap?** Both are refused, since either would be a guess at what was intended. Ranges may overlap where they show numbers alike, and an `otherwise` display fills the gaps.

## Rules that must always hold
1. Every number is shown the way I asked for its range, even when it's exactly on a boundary.
2. A negative number shows its sign exactly once, unless I hid it. No other number gets a sign.
3. My literal text appears as I wrote it. It never scales the number or stands for a digit.
4. Every code fits a spreadsheet: at most three number sections, two conditions and 255 characters.
5. I only get extra conditional rules when one code can't do the job.
6. A preview shows what the code and its extra rules would show in a cell.
