# Notes

## Open questions
- **Which spreadsheet?** SPEC.md doesn't name one. The codes are Excel's, as an .xlsx file stores them. No spreadsheet was at hand to try them in, so the rules for reading a code are written down from what's commonly known of Excel, and the package avoids the shapes of code where that's in doubt. Other spreadsheets may treat the minus sign differently in a code that has conditions.
- **Does a negative number that rounds to zero keep its sign?** SPEC.md makes no exception, so it does: -0.2 shows as `-0`. That often costs a section. A caller who wants `0` hides that sign with `:minus_unless_zero`.
- **What if ranges overlap, or leave a gap?** Both are refused, since either would be a guess at what was intended. Ranges may overlap where they show numbers alike, and an `otherwise` display fills the gaps.
- **Is text that looks like a sign allowed on a number that isn't negative?** It is, as a dash for zero has to be, and so it is under `:hidden`. So the prefix `-` shows 5 as `-5` in a range with no negative numbers. Rule 2 is read as saying that the package adds no sign there.
- **Should another mark be refused on a negative number?** Only dashes, pluses and parentheses in the places listed below count as signs. So -5 can show as `-▲5`, `-5 CR` or `-5K-€`. Refusing more would also refuse text that means something else.
- **May a trailing minus follow a decimal point?** It does. With only optional places, -5 shows as `5.-`, and with the suffix `.-` as `5.--`. A Swiss reader would take either for a price of 5. The alternative is to refuse those displays.
- **Should an extra rule's formula force an exact comparison?** It's a plain `B2>0.3`. If Excel compares only 15 digits there, 0.1 + 0.2 misses that rule and is shown by the main code, though its preview follows the rule. `(B2-0.3)>0` is said to be exact, but that needs trying in Excel, as does how a code's own conditions compare.
- **How hard should it try to save an extra rule?** Rule 5 is read as counting only conditions at zero or at the caller's bounds. So red negative numbers under `:minus_unless_zero` take an extra rule. A condition at -0.5 wouldn't quite do, since -0.49999999999999994 also rounds to -1. A bound such as 1e300 takes a rule too, since it's too long for a code without its exponent.

## Rules that must always hold
1. Every number is shown the way I asked for its range, even when it's exactly on a boundary.
2. A negative number shows exactly one sign unless I hid it, counting a plus in its text. No other number gets a sign.
3. My literal text appears as I wrote it. It never scales the number or stands for a digit.
4. Every code fits a spreadsheet: at most three number sections, two conditions and 255 characters.
5. I only get extra conditional rules when one code can't do the job, apart from the exceptions above.
6. A preview shows what the code and its extra rules would show in a cell.

## Other rules
- Ranges that touch or overlap are merged if they look alike. The sign only sets two displays apart where there are negative numbers. The range around zero is split there if its two sections are too long for one code.
- `.and_below` and `.and_at_most` replace a range's upper end, even with a higher one.
- A code is only used if no negative number can reach a section whose minus is in doubt, such as the second of `[<-10]a;b`. Rule 5 counts only those codes. So that one is written `[<-10]a;[=0]b;b`, or if that's too long, `[<-10]a;[>=-10]b;0`, where no number reaches the last section.
- `:minus_unless_zero` relies on the spreadsheet's own minus near zero. So if those negative numbers have a look of their own, such as red, they usually take an extra rule. They needn't if they all round to zero, and then `:minus_unless_zero` and `:hidden` can each use the other's section. Not all of those above -0.5 do, since -0.49999999999999994 rounds to -1.
- Unless some sign is hidden, the code gives a sign to every negative number that it doesn't show as zero, even without its extra rules.
- When not everything fits, the code serves as many as it can find room for of the eight ranges nearest to zero, and prefers the nearer ones. That isn't always the fewest extra rules possible.
- A display with only text still gets the sign, as in `-n/a`, unless it's `:hidden`.
- Text looks like a minus sign if a dash starts or ends the prefix, ends the suffix, or comes straight after the digits with no letter next. So does a dash that starts the prefix's last word, or ends a word that touches the digits. So `5K-`, `5-€`, `Loss: -$5` and `5K- a year` have a sign, but `5-day` doesn't, and nor do the prices `5.-`, `5,-` and `5/-`. A dash is a minus, a hyphen or an en dash, and not an em dash.
- A plus, `+` or `＋`, is a sign wherever a dash in the prefix is one, and is refused just when that dash would be. In `5+` and `A+B: 5` it's only text. Its problem is `:plus_in_text`, which is only reported if the rules have no other.
- Parentheses look like a sign if they go around the digits, as in `$(5)`, or around all of a display that has only text.
- In looking for a sign, invisible characters such as direction marks are skipped, and full-width parentheses count. With no digits, the prefix and the suffix are judged together as one prefix.
- Negative zero is zero. An infinite bound leaves its end of a range open. NaN and the infinities have no preview.
- A preview rounds the first 15 significant digits, with halves going away from zero, and uses `,` and `.` as an English spreadsheet does. It doesn't know the column's width.
- Numbers are compared with bounds exactly.
