# Notes

## Rules that must always hold
1. Every number is shown the way I asked for its range, even when it's exactly on a boundary.
2. A negative number shows exactly one sign unless I hid it, counting a plus in its text. No other number gets a sign.
3. My literal text appears as I wrote it. It never scales the number or stands for a digit.
4. Every code fits a spreadsheet: at most three number sections, two conditions and 255 characters.
5. I only get extra conditional rules when one code can't do the job.
6. A preview shows what the code and its extra rules would show in a cell.
7. A negative number that doesn't round to zero never loses its sign to save an extra rule.
8. No number shows as having reached the start of its next step, however many digits it has. With an `M` step, I never see `1000.0K`.
9. In one display, a loss takes the same step as a gain of the same size, and shows exactly one sign, as it would without steps.
10. Without its extra rules, the code may show a number in an earlier step than its own, but never in a step that it hasn't reached, unless its own rule asks for that look.
11. A mark changes nothing about a number's digits, step or color.
12. Without its extra rules, the code shows digits for every number whose own display has digits. That outranks saving an extra rule.
13. Without its extra rules, the code shows exactly one sign on a loss whose own sign isn't hidden, or at most one if it shows it as zero. That loss gets no text or color that I gave only to numbers above zero. This outranks saving an extra rule too.

## Other rules
- The codes are Excel's, as an .xlsx file stores them. The package avoids the shapes of code where Excel's reading is in doubt.
- `:minus` keeps the sign of a number that rounds to zero, so -0.2 shows as `-0`. `:minus_unless_zero` opts out.
- Gaps and conflicting overlaps are refused. Ranges may overlap where they look alike, and an `otherwise` display fills the gaps.
- Text that looks like a sign is allowed under `:hidden`, and on numbers that aren't negative. So the prefix `-` shows 5 as `-5`. Rule 2 says that the package adds no sign there.
- In a prefix, a suffix or a label, only dashes, pluses and parentheses, in the places listed below, count as signs. Anything else there, such as `▲` or `CR`, is only text, unless it repeats the display's mark.
- A trailing minus may follow a decimal point, as in `5.-`.
- An extra rule's formula has plain comparisons, such as `B2>0.3`.
- Rule 5 counts only conditions at zero or at my bounds, written without an exponent. So a bound such as 1e300 fits in no code, and its extra rule is needed. A switch between steps counts as one of my bounds.
- Ranges that touch or overlap are merged if they look alike. The sign only sets two displays apart where there are negative numbers. The range around zero is split there if its two sections are too long for one code.
- Displays with no digits look alike if their whole text and their color are the same, whichever of the prefix, the label and the suffix hold that text. They get the same codes too.
- `.and_below` and `.and_at_most` replace a range's upper end, even with a higher one.
- A code is only used if no negative number can reach a section whose minus is in doubt, such as the second of `[<-10]a;b`. Rule 5 counts only those codes. So that one is written `[<-10]a;[=0]b;b`, or if that's too long, `[<-10]a;[>=-10]b;0`, where no number reaches the last section. If even that's too long, any two conditions will do, as in `[>=-10]b;[<0]a;0`. A section that no number reaches is `0`, and is never left empty.
- A minus in doubt rules a code out even for a negative number that rounds to zero. So blue numbers above -0.4 and up to and including 0, among plain ones, take an extra rule.
- `:minus_unless_zero` relies on the spreadsheet's own minus near zero. So if those negative numbers have a look of their own, such as red, they usually take an extra rule. They needn't if they all round to zero, and then `:minus_unless_zero` and `:hidden` can each use the other's section. Not all of those above -0.5 do, since -0.49999999999999994 rounds to -1.
- For rule 13, the prefix, the suffix with its label, and the color are each compared exactly. One that zero or any loss takes isn't only for numbers above zero, so green from zero upward can reach a loss.
- Nor does the code alone give such a loss text that looks like a sign or a plus, even as its one sign. In another number's text, such as `100:-`, that may not be meant as one.
- When not everything fits, the code serves as many as it can of the eight ranges nearest to zero. Of the codes that do, it prefers those with fewer sections of plain digits, and then those that serve the nearer ranges. With more ranges, that isn't always the fewest extra rules possible.
- A section may serve no range, so that the others can. It takes the look of a range that goes to it, or else of another range near zero, with a minus if losses go there. Plain whole numbers are the last resort, or percentages if rule 10 rules those out.
- A display with only text still gets the sign, as in `-n/a`, unless it's `:hidden`.
- Text looks like a minus sign if a dash starts or ends the prefix, ends the suffix, or comes straight after the digits with no letter next. So does a dash that starts the prefix's last word, or ends a word that touches the digits. So `5K-`, `5-€`, `Loss: -$5` and `5K- a year` have a sign, but `5-day` doesn't, and nor do the prices `5.-`, `5,-` and `5/-`. A dash is a minus, a hyphen or an en dash, and not an em dash.
- A plus, `+` or `＋`, is a sign wherever a dash in the prefix is one, and is refused just when that dash would be. In `5+` and `A+B: 5` it's only text. Its problem is `:plus_in_text`, which is only reported if the rules have no other.
- Parentheses look like a sign if they go around the digits, as in `$(5)`, or around all of a display that has only text.
- In looking for a sign, invisible characters such as direction marks are skipped, and full-width parentheses count. With no digits, the prefix and the suffix are judged together as one prefix.
- Negative zero is zero. An infinite bound leaves its end of a range open. NaN and the infinities have no preview.
- A preview rounds the first 15 significant digits of the shortest decimal that reads back as the number, with halves going away from zero. It uses `,` and `.` as an English spreadsheet does, and doesn't know the column's width.
- Numbers are compared with bounds exactly.

### Marks
- A mark is the number's one sign, even if it has text on both sides, as in `-5 CR`. So the display's own text can't have another, as with `:minus`.
- A mark is literal text, so rule 3 covers it. It counts toward a code's length, and a workbook has to be able to store it.
- A mark is refused if it's blank, has two signs or has a plus before the digits. Any other mark is my own choice, even one that a reader wouldn't take for a sign.
- A mark is judged first by itself, as the text around some digits. It's blank if it has only spaces and invisible characters. It has two signs if it looks like a sign, and still would without any one of its dashes or parentheses.
- It's then judged for two signs in the same way, together with the display's text. With no digits, that text is tried both as a prefix and as a suffix that touches no digits.
- A mark that no negative number takes isn't judged. A problem with a mark, by itself or with the text, is only reported if the rules have no other, apart from `:plus_in_text`.
- Marks are compared exactly. Where rules overlap on negative numbers, a mark conflicts with every other kind of sign, even `-` with `:minus`.
- A mark that's spelled like `:minus`, `:parentheses` or `:trailing_minus` gets the same codes as that sign, and shares its sections.
- For rule 5, a sign isn't the same as text in a prefix or a suffix. So the mark ` CR` shares no section with a hidden sign and the suffix ` CR`, just as `:trailing_minus` shares none with the suffix `-`.

### Steps
- A display's `label` shows even if it has no steps.
- A number takes the last step that it reaches. It reaches one when its size, rounded as it would show just before that step, is at least the step's start.
- The switch comes just after the last 15-digit number that doesn't reach the step, as in `[>999.499999999999]`. So every longer number above that one counts as reaching it.
- Overlaps, stored characters, second signs and length are judged as if each step were written out by hand, with its label joined to the suffix, and a problem names the range that it would then. A step that none of the display's numbers take isn't judged for these.
- Steps are refused if the display has no digits or its own scale isn't ones, if their starts don't strictly rise, or if two units have the same label. That's so even for a step that no number takes, or an `otherwise` display that fills no gap. Labels are compared exactly.
- Rule 10 covers the steps of every display, and not just the number's own, even those that no number takes. A look is the digits, text and color. If one display has a look at several steps, or under the first, it counts from the earliest.
