# Notes

## Rules that must always hold
1. Every number is shown the way I asked for its range, even when it's exactly on a boundary.
2. A negative number shows exactly one sign unless I hid it, at any step, and counting a plus in its text. If it doesn't round to zero, it never loses that sign to save an extra rule. The package adds no sign to any other number.
3. My literal text, a mark included, appears as I wrote it. It never scales the number or stands for a digit.
4. Every code fits a spreadsheet: at most three number sections, two conditions and 255 characters.
5. I only get extra conditional rules when one code can't do the job.
6. A preview shows what the code and its extra rules would show in a cell.
7. No number shows as having reached the start of its next step, however many digits it has. With an `M` step, I never see `1000.0K`.
8. In one display, a loss takes the same step as a gain of the same size.
9. A mark changes nothing about a number's digits, step or color.
10. Without its extra rules, the code doesn't mislead me in any of these ways. That outranks saving an extra rule.
    - It may show a number in an earlier step than its own, but never in a step that it hasn't reached, unless its own rule asks for that look.
    - It shows digits for every number whose own display has digits.
    - It shows exactly one sign on a loss whose own sign isn't hidden, or at most one if it shows it as zero. That loss gets no text or color that I gave only to numbers above zero.

## Other rules
These are the ones that neither SPEC.md nor README.md gives.

### Ranges and numbers
- Negative zero is zero. An infinite bound leaves its end of a range open.
- `.and_below` and `.and_at_most` replace a range's upper end, even with a higher one.
- Ranges that touch or overlap are merged if they look alike. The sign only sets two displays apart where there are negative numbers. The range around zero is split there if its two sections are too long for one code.
- Displays with no digits look alike if their whole text and their color are the same, whichever of the prefix, the label and the suffix hold that text. They get the same codes too.
- A preview rounds halves away from zero. It uses `,` and `.` as an English spreadsheet does, and doesn't know the column's width.

### When one code can do the job (rule 5)
- A code only counts if its conditions are at zero, at my bounds or at a switch between steps, written without an exponent. So a bound such as 1e300 fits in no code, and its extra rule is needed.
- A code is only used, and only counts, if no negative number can reach a section whose minus is in doubt, such as the second of `[<-10]a;b`. So that one is written `[<-10]a;[=0]b;b`, or if that's too long, `[<-10]a;[>=-10]b;0`, where no number reaches the last section. If even that's too long, any two conditions will do, as in `[>=-10]b;[<0]a;0`. A section that no number reaches is `0`, and is never left empty.
- A minus in doubt rules a code out even for a negative number that rounds to zero. So blue numbers above -0.4 and up to and including 0, among plain ones, take an extra rule.
- `:minus_unless_zero` relies on the spreadsheet's own minus near zero. So if those negative numbers have a look of their own, such as red, they usually take an extra rule. They needn't if they all round to zero, and then `:minus_unless_zero` and `:hidden` can each use the other's section. Not all of those above -0.5 do, since -0.49999999999999994 rounds to -1.
- A sign isn't the same as text in a prefix or a suffix. So the mark ` CR` shares no section with a hidden sign and the suffix ` CR`, just as `:trailing_minus` shares none with the suffix `-`.
- A mark that's spelled like `:minus`, `:parentheses` or `:trailing_minus` gets the same codes as that sign, and shares its sections.

### The code without its extra rules (rule 10)
- The rule covers the steps of every display, even those that no number takes. A look is the digits, text and color. If one display has a look at several steps, or under the first, it counts from the earliest.
- To tell what I gave only to numbers above zero, the prefix, the suffix with its label, and the color are each compared exactly.
- A loss whose own sign isn't hidden gets no text that looks like a sign or a plus, even as its one sign. In another number's text, such as `100:-`, that may not be meant as one.
- Of the codes that serve the most ranges, the package prefers those with fewer sections of plain digits, and then those that serve the ranges nearer to zero. With more than eight ranges, that isn't always the fewest extra rules possible.
- A section may serve no range, so that the others can. It takes the look of a range that goes to it, or else of another range near zero, with a minus if losses go there. Plain whole numbers are the last resort, or percentages if whole numbers would be a step that's shown too early.

### What looks like a sign
- Text looks like a minus sign if a dash starts or ends the prefix, ends the suffix, or comes straight after the digits with no letter next. So does a dash that starts the prefix's last word, or ends a word that touches the digits. So `5K-`, `5-€`, `Loss: -$5` and `5K- a year` have a sign, but `5-day` doesn't, and nor do the prices `5.-`, `5,-` and `5/-`. A dash is a minus, a hyphen or an en dash, and not an em dash.
- A plus, `+` or `＋`, is a sign wherever a dash in the prefix is one. In `A+B: 5` it's only text.
- Parentheses look like a sign if they go around the digits, or around all of a display that has only text.
- Invisible characters such as direction marks are skipped, and full-width parentheses count. With no digits, the whole text is judged as one prefix.
- A mark is judged first by itself, as the text around some digits. It's blank if it has only spaces and invisible characters. It has two signs if it looks like a sign, and still would without any one of its dashes or parentheses.
- It's then judged for two signs in the same way, together with the display's text. With no digits, that text is tried both as a prefix and as a suffix that touches no digits.

### Refusals
- If several things are wrong, I'm told of the first of these: a bad bound, an empty range or bad steps; a gap or an overlap; text that can't be stored or has a second sign; a code that's too long; a problem with a mark, by itself or with the text; a plus on a loss.
- A problem with text, a length or a mark names the merged range, as it would if each step were written out by hand. If the range around zero was split, a length or a mark names its half, and a plus still names the whole. Of several such ranges, the lowest is named, but one that's too long and has zero in it comes first if no code can serve any range near zero.
- Steps are refused even if no number takes them, as in an `otherwise` display that fills no gap. Labels are compared exactly.
- Marks are compared exactly too. Where rules overlap on negative numbers, a mark conflicts with every other kind of sign, even `-` with `:minus`.
