# Reviews

## 2027-01-09, at 6739ffe
One small bug, which shows no number wrongly once the extra rules are applied.

### Bug: the same text counts as two looks if it's given in different fields
A display with no digits shows `n/a` whether that's its prefix, its suffix or its label. Take these rules, with `otherwise: Display {}`:

```stet
Rule { range: Range.exactly(0), display: Display.only_text("n/a") }
Rule { range: Range.above(0).and_below(1), display: Display { digits: none, suffix: "n/a" } }
```

- **Right answer:** one code and no extra rules, by rule 5 in NOTES.md and "Ranges that touch or overlap are merged if they look alike". `[<0]-0;[<1]"n/a";0` does the job, and is what `compile` returns if both displays use `only_text`.
- **What it did:** it returned `"n/a";-0;"n/a"`, and an extra rule for `B2>=1`. So a viewer that ignores extra rules shows 5, and every other gain, as `n/a`.
- **With `Range.at_least(0).and_below(1)` as the second range,** the rules should be accepted, since both show 0 as `n/a`. They're refused with "two rules give different displays for [0, 0]".

`label: "n/a"` in place of the suffix does the same.

### For the owner to decide
README.md or NOTES.md allows each of these, but they could mislead a reader of the sheet.

1. **One hidden sign can turn other losses into gains, in a viewer that ignores extra rules.** Hide the sign from -1 up to 0, show losses below -1 in red parentheses, show zero as `-`, and leave the rest plain. The code is `0;0;"-"`, so -500 shows there as `500`.
2. **In such a viewer, a narrow range near zero can take over all the ordinary numbers.** Show zero as `-`, numbers between 0 and 0.01 as `<1%`, and the rest as percentages. The code is `"<1%";-0%;"-"`, so 0.5 shows there as `<1%`. Serving the widest ranges first would show only the narrow one wrongly.
3. **A loss can show two signs.** The mark ` CR` with the suffix ` CR` shows -5 as `5 CR CR`, and `▲` with the prefix `▲` as `▲▲5`. That's an easy slip for someone who moves from a hidden sign to a mark. A mark and the text are also judged apart, so `Mark { before: "-", after: ")" }` with the prefix `(` gives `-(5)`.
4. **A loss can read as a gain.** These marks are accepted, and show -5 as `5+` (`+` after), `(+)5` (`(+)` before), `50` (`0` after), the price `5.-` (`.-` after) and what looks like a space and `5` (the blank braille cell U+2800 before). `:trailing_minus` gives the prices `5.-`, with only optional places, and `5.--`, with the suffix `.-`.
5. **Nothing has been tried in a real spreadsheet,** and this review had none either. When Excel adds a minus, and whether its formulas compare only 15 digits, are still taken on trust.

### What was tried
All of it went through a separate project that imports the package.
- 20,000 generated rule sets, with steps, marks, awkward text, and bounds from -1e300 to 1e300, including -0. For the 18,859 that were accepted, 50 values each were drawn from those on and beside the bounds and the switches between steps, and a few others. The previews, and the text of the codes and formulas, agreed with a separately written model in exact decimals. Where no sign was hidden, the code alone gave a sign to every loss that it didn't show as zero.
- 20,000 rule sets built from a known single code, with marks and text-only sections. None got an extra rule.
- By hand: 27 odd marks, marks beside text that looks like a sign, codes of 250 to 256 characters, and README.md's three examples, which print what it says.
- Size: 100,000 rules with 10,000 previews, 40,000 rules with steps, 40,000 equal rules, 5,000 marks full of dashes, and suffixes of a million characters. Each was answered or refused in under 2 seconds, with no panic.
