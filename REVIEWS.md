# Reviews

## 2027-01-09, at 6739ffe
One small bug, which shows no number wrongly once the extra rules are applied.

### Bug: the same text counts as two looks if it's given in different fields
A display with no digits shows `n/a` whether that's its prefix, its suffix or its label. Take these rules, with `otherwise: Display {}`:

```stet
Rule { range: Range.exactly(0), display: Display.only_text("n/a") }
Rule { range: Range.above(0).and_below(1), display: Display { digits: none, suffix: "n/a" } }
```

- **Right answer:** one code and no extra rules, by rule 5 in NOTES.md and "Ranges that touch or overlap are merged if they look alike". `[<0]-0;[<1]"n/a";0` does the job, and is what `compile` returns if both displays use `only_text`.
- **What it did:** it returned `"n/a";-0;"n/a"`, and an extra rule for `B2>=1`. So a viewer that ignores extra rules shows 5, and every other gain, as `n/a`.
- **With `Range.at_least(0).and_below(1)` as the second range,** the rules should be accepted, since both show 0 as `n/a`. They're refused with "two rules give different displays for [0, 0]".

`label: "n/a"` in place of the suffix does the same.

### For the owner to decide
README.md or NOTES.md allows each of these, but they could mislead a reader of the sheet.

1. **One hidden sign can turn other losses into gains, in a viewer that ignores extra rules.** Hide the sign from -1 up to 0, show losses below -1 in red parentheses, show zero as `-`, and leave the rest plain. The code is `0;0;"-"`, so -500 shows there as `500`.
2. **In such a viewer, a narrow range near zero can take over all the ordinary numbers.** Show zero as `-`, numbers between 0 and 0.01 as `<1%`, and the rest as percentages. The code is `"<1%";-0%;"-"`, so 0.5 shows there as `<1%`. Serving the widest ranges first would show only the narrow one wrongly.
3. **A loss can show two signs.** The mark ` CR` with the suffix ` CR` shows -5 as `5 CR CR`, and `▲` with the prefix `▲` as `▲▲5`. That's an easy slip for someone who moves from a hidden sign to a mark. A mark and the text are also judged apart, so `Mark { before: "-", after: ")" }` with the prefix `(` gives `-(5)`.
4. **A loss can read as a gain.** These marks are accepted, and show -5 as `5+` (`+` after), `(+)5` (`(+)` before), `50` (`0` after), the price `5.-` (`.-` after) and what looks like a space and `5` (the blank braille cell U+2800 before). `:trailing_minus` gives the prices `5.-`, with only optional places, and `5.--`, with the suffix `.-`.
5. **Nothing has been tried in a real spreadsheet,** and this review had none either. When Excel adds a minus, and whether its formulas compare only 15 digits, are still taken on trust.

### What was tried
All of it went through a separate project that imports the package.
- 20,000 generated rule sets, with steps, marks, awkward text, and bounds from -1e300 to 1e300, including -0. For the 18,859 that were accepted, 50 values each were drawn from those on and beside the bounds and the switches between steps, and a few others. The previews, and the text of the codes and formulas, agreed with a separately written model in exact decimals. Where no sign was hidden, the code alone gave a sign to every loss that it didn't show as zero.
- 20,000 rule sets built from a known single code, with marks and text-only sections. None got an extra rule.
- By hand: 27 odd marks, marks beside text that looks like a sign, codes of 250 to 256 characters, and README.md's three examples, which print what it says.
- Size: 100,000 rules with 10,000 previews, 40,000 rules with steps, 40,000 equal rules, 5,000 marks full of dashes, and suffixes of a million characters. Each was answered or refused in under 2 seconds, with no panic.

## 2027-01-09, second review, at 4ce4a06
One more small bug, which takes a code near the length limit, and shows no number wrongly once the extra rules are applied. No code has changed since the review above, so its bug and its questions still stand.

### Bug: near 255 characters, an extra rule is given where one code fits
```stet
losses = Rule { range: Range.below(-1_000_000), display: Display { sign: :parentheses } }
compile([losses], otherwise: Display { suffix: "x".repeat(224), sign: :minus_unless_zero })
```

- **Right answer:** one code and no extra rules, by rules 4 and 5 in NOTES.md. `[>=-1000000]0"xx…";[<0](0);0` does the job in 249 characters. Its conditions are at zero and at the caller's bound, and no negative number reaches a section whose minus is in doubt, so rule 5 counts it.
- **What it did:** it returned `0"xx…"`, and an extra rule for `B2<-1000000`. It does that for suffixes of 224 to 230 characters. With 223 it returns one code.

Two texts of about 110 characters can do the same. So can a set whose shortest code has exactly 255 characters, in the shape `[<-5]a;[<-5]0;b`.

### For the owner to decide
README.md or NOTES.md allows each of these. The first two are about a viewer that ignores extra rules, as 1 and 2 above are.

1. **A dash for small amounts can turn every loss into that dash.** Show numbers between -0.5 and 0.5 as `-`, with the sign hidden, and the rest grouped, with losses in parentheses or with a minus. The code is `[<0]"-";[<0.5]"-";#,##0`, so -5,000,000 shows there as `-`, and reads as nothing at all. README.md only warns that a loss may lack its sign. `#,##0;(#,##0);"-"` would also take just one extra rule, and without it would be wrong only between -0.5 and 0.5.
2. **A loss can get the plus and the color of a gain, with no sign hidden.** Show percentages above zero in green with the prefix `+`, those below in red with `:minus_unless_zero`, and zero plain. The code is `[=0]0%;[Green]"+"0%`, so -0.2 shows there as a green `-+20%`. With whole numbers and the prefix `▲`, -500 is a green `-▲500`. `[Green]"+"0%;[Red]-0%;0%` would also take just one extra rule, and without it would be wrong only for the losses that round to zero.
3. **Ordinary text can give a loss two signs, with no warning.** Show numbers below -9.99 as `Display.only_text("<-999%")`, to match `>999%` at the other end. That's accepted, and -20 shows as `-<-999%`, in the preview too. `< -999%`, with a space, is refused. Text without spaces does the same before digits: the prefixes `Loss:-$`, `損失：-¥` and `前年比：+¥` show -5 as `-Loss:-$5`, `-損失：-¥5` and `-前年比：+¥5`. The suffix ` Mio.-` is taken for a price, and gives `-5 Mio.-`.
4. **Two real notations are refused.** The mark `-/- ` before the digits, as Dutch accounts write a negative amount, counts as two signs. The suffix `:-`, as in the Swedish price `100:-`, counts as a second sign wherever there are losses, though `.-`, `,-` and `/-` don't.
5. **A preview can be one too high in its last place, if a spreadsheet takes its 15 digits from the stored number.** Adding up 0.05 771 times gives 38.549999999999947…, which prints as 38.54999999999995. With one place, the preview is `38.6`. The stored number's first 15 digits round to 38.5499999999999, which gives `38.5`. NOTES.md doesn't say which digits it means, and it takes a real spreadsheet to tell. This review had none either.

### What was tried
All of it went through separate projects that import the package.
- Rule 5, against a separately written search of every code with conditions at zero, the bounds and the switches between steps. Of 60,000 generated rule sets with short text, many with steps, none got a needless extra rule. Of 60,000 with text near the length limit, 172 did, which is the bug above.
- The same 120,000 sets, shuffled, with ranges split or overlapped, and with one rule given as `otherwise`. The codes, extra rules, problems and previews didn't change, and the previews agreed with a separate model.
- What the code shows without its extra rules, for about 40 formats that a report might use, and about 35 texts and marks from several countries.
- 360,000 previews just under a rounding half, against exact decimals. See 5 above.
- The package built for JavaScript and for WebAssembly: 6,000 inputs each, with the same answers as the native build. 64 tasks at once, sharing one format or compiling their own, got the same previews as one task.
- NaN, infinite, huge, subnormal and -0 bounds, in each kind of range: no panic. A format with the standard steps compiles in under 1 ms, and a million previews take about 0.1 s.
