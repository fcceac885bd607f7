# numformat
This package writes number formats for a program that exports spreadsheets. With one, a cell stays a number while it shows thousands, a loss in parentheses or a dash for zero. You say how each range of numbers should look, and you get back a format code, any conditional rules that it needs, and previews of what a cell would show.

The codes are Excel's, as an .xlsx file stores them. **Nothing has been tried in a real spreadsheet.**

## Getting started
In your Stet program's folder, run `stet add DIR sheets/numformat`, where DIR is this folder. Then save this as example.stet, and run `stet run example.stet`. The comments say what it prints.

```stet
import sheets/numformat { Digits, Display, Range, Rule, compile }

fn main() {
  whole = Display { digits: Digits { is_grouped: true } }
  millions = Display { digits: Digits { places: 1, scale: :millions }, suffix: "M" }
  rules = [
    Rule { range: Range.below(0), display: Display { ..whole, color: :red, sign: :parentheses } },
    Rule { range: Range.exactly(0), display: Display.only_text("-") },
    Rule { range: Range.at_least(1_000_000), display: millions },
  ]

  format = compile(rules, otherwise: whole)
  Console.print(format.code())  // #,##0;[Red](#,##0);"-"
  for rule in format.extra_rules {
    Console.print(rule.formula("B2"))  // AND(ISNUMBER(B2),B2>=1000000)
    Console.print(rule.code())  // 0.0,,"M"
  }

  for preview in format.previews([-1234, 0, 2_500_000]) {
    Console.print(preview.text)  // (1,234), then -, then 2.5M
  }
}
```

Give the cells `format.code()` as their number format, and **add each extra rule** as a conditional format, in any order. A code has room for only three sections, and the ranges that didn't fit are shown wrongly without their rules. If you write the XML yourself, a code goes in an attribute, so escape its quote marks, tabs and line feeds as well as `&` and `<`.

For another example, run `stet run demo/main.stet` in this folder.

## Describing a display
A **Range** is `everything()`, `exactly(x)`, `below(x)`, `at_most(x)`, `above(x)` or `at_least(x)`. The last two can go on with `.and_below(y)` or `.and_at_most(y)`. It's about the cell's value, before any scaling or rounding.

| Field of a Display | What it takes |
|-|-|
| `digits` | `Digits { places, optional_places, min_width, is_grouped, scale }`, or `none` for just text. There can be 30 places in all. The scale is `:percent`, `:ones`, `:thousands`, `:millions`, `:billions` or `:trillions`. |
| `prefix`, `suffix` | Literal text. A `%`, a `,` or a `0` here is only text. |
| `color` | `:black`, `:blue`, `:cyan`, `:green`, `:magenta`, `:red`, `:white`, `:yellow` or `:palette(1)` to `:palette(56)`. |
| `sign` | `:minus` (the default), `:parentheses`, `:trailing_minus`, `:hidden`, `:minus_unless_zero` or `:mark(Mark { before, after })`. |
| `steps`, `label` | A list of steps that shorten large numbers, and literal text for the numbers under the first. See below. |

With `:minus`, -0.2 rounds to `-0`. With `:minus_unless_zero` it rounds to `0`, and negative numbers can share a section with positive ones that look the same. That's how plain numbers, thousands and millions fit in one code: `[<1000]0;[<1000000]0.0,"K";0.0,,"M"`.

A display with only text still gets its sign, as in `-n/a`, unless that's `:hidden`.

With `:trailing_minus` and only optional places, -5 shows as `5.-`. **That can be read as a price** of 5, as it's written in Switzerland, so give such a display a fixed place or another sign.

### A sign in your text
The package only recognizes dashes, parentheses and a plus before the digits as signs. Anything else in a prefix, a suffix or a label is only text, so -5 can show as `-▲5`, `-5 CR` or `-5+`.

To write a sign yourself, set the sign to `:hidden`, in a rule for just the losses that it's meant for.
- **`<-999%` needs a hidden sign.** Its dash isn't recognized as one, so `Display.only_text("<-999%")` is accepted, and shows a loss as `-<-999%`.
- `-/- 5` is refused as a mark, since it looks like two signs. Give `Range.below(0)` the prefix `-/- ` and a hidden sign.
- `100:-` is refused for losses, since its dash looks like a sign. Give the suffix `:-` to `Range.at_least(0)`. For `-100:-`, give `Range.below(0)` that suffix, the prefix `-` and a hidden sign.

## Marks
For a sign of your own, give a **Mark**, with text that goes before the number, after it or both.

```stet
import sheets/numformat { Digits, Display, Mark, compile }

fn main() {
  cents = Digits { places: 2, is_grouped: true }
  ledger = compile([], otherwise: Display { digits: cents, sign: :mark(Mark { after: " CR" }) })
  Console.print(ledger.code())  // #,##0.00;#,##0.00" CR"
  for preview in ledger.previews([-1234.5, 1234.5, -0.001]) {
    Console.print(preview.text)  // 1,234.50 CR, then 1,234.50, then 0.00 CR
  }

  yen = compile([], otherwise: Display { prefix: "¥", sign: :mark(Mark { before: "▲" }) })
  Console.print(yen.preview(-500).text)  // ▲¥500
}
```

A mark is literal text, and goes where parentheses would, outside the prefix and the suffix. No space is added. It's the number's one sign, even if it has text on both sides. Every negative number gets it, at any step, even if it rounds to zero or its display has only text. Where two rules overlap on negative numbers, different marks are a conflict. Any mark that's accepted counts as a sign, even if a reader wouldn't take it for one, as in `5+`.

A display is refused if its text would give a loss a second sign beside the mark:
- The text has the whole mark already, as in `5 CR CR` or `▲▲¥5`. That is, it starts with the mark's `before` and ends with its `after`, compared exactly. So `5 SCR CR`, `5 cr CR` and `CR 5 CR` are accepted, and so is text with just one side of a mark that has two.
- The mark and the text look like two signs together, as in `-(5)`. Only dashes and parentheses count for that.

A mark that's spelled like `:minus`, `:parentheses` or `:trailing_minus` is judged as that sign is.

## Steps
One display can show 950, 1.2K and 3.4M. `standard_steps` gives `K`, `M`, `B` and `T`, each with one place, or you can list your own.

```stet
import sheets/numformat { Display, Step, compile, standard_steps }

fn main() {
  dollars = compile([], otherwise: Display { prefix: "$", steps: standard_steps })
  for preview in dollars.previews([950, 999.5, 999_949, -999_950]) {
    Console.print(preview.text)  // $950, then $1.0K, then $999.9K, then -$1.0M
  }

  steps: List<Step> = [
    Step { unit: :thousands, places: 1, label: " kg" },
    Step { unit: :thousands, start: :hundred, label: " kg" },
    Step { unit: :millions, places: 1, label: " t" },
  ]

  weights = compile([], otherwise: Display { label: " g", steps })
  for preview in weights.previews([950, 1_250, 99_950, 2_000_000]) {
    Console.print(preview.text)  // 950 g, then 1.3 kg, then 100 kg, then 2.0 t
  }
}
```

| Field of a Step | What it takes |
|-|-|
| `unit` | `:ones`, `:thousands`, `:millions`, `:billions` or `:trillions`. |
| `start` | `:one` (the default), `:ten` or `:hundred` of that unit. |
| `places`, `optional_places` | As in `Digits`. Both are 0 by default. |
| `label` | Literal text, between the digits and the suffix. |

Under the first step, or if there are no steps, a number has the display's own digits and `label`. The prefix, suffix, color, sign, grouping and width apply at every step.

A number takes the last step that it reaches. It reaches one when its size, rounded as it would show just before that step, is at least the step's start. So 999,950 is `1.0M`, and not `1000.0K`. A code holds only 15 digits, so the switch comes just after the last 15-digit number that falls short, as in `[>999949.999999999]`. Ranges are still about the cell's value, and can cut through steps.

Steps often need extra rules. A viewer that ignores those may show a number in an earlier step, such as `$5000.0K`, but won't show 12 as `$0.0K`.

## Without the extra rules
Some viewers ignore conditional formats, and show the code alone. A range that has an extra rule then gets the look of another, or plain digits as a last resort. Even so:
- A number keeps its digits, if its own display has any. They may be scaled or rounded differently.
- No number shows in a step that it hasn't reached, unless its own rule asks for that look.
- A loss shows exactly one sign, or at most one if it shows as zero, unless its own sign is `:hidden`. It may not be the kind of sign that you chose.
- That loss gets no text or color that you gave only to numbers above zero.

**A loss can still get any text or color that zero or another loss has.** Say that losses are red, with `:minus_unless_zero`, and the rest are green. Zero is green too, so the code is `[Green]0`, and without its extra rule -5 shows as a green `-5`. Give zero no color, and -5 is red either way.

These come before saving an extra rule. Within them, the code serves as many as it can of the eight ranges nearest to zero.

## What's refused
`compile` fails with a `Problem` that names the range, the bound or the `otherwise` display, if:
- two rules give one number different displays, or a number has no rule and there's no `otherwise`
- a range is empty, or has a bound that a spreadsheet can't hold, such as one with over 15 digits
- a negative number's text looks like a second sign, as in `-5`, `5K-` or `$(5)`, and the sign isn't `:hidden`
- a negative number's prefix has a plus in such a place, as in `+5`, `$+5` or `Change: +$5`, and the sign isn't `:hidden`. Give the plus only to a range above zero
- a negative number's mark is empty or blank, looks like two signs, as in `(-5)`, or has a plus before the digits. Any other mark is your own choice
- a negative number's text repeats its mark, or makes two signs with it (see Marks)
- text, or a negative number's mark, has a character that a workbook can't store: one below U+0020 other than a tab or a line feed, or U+FFFE or U+FFFF
- one display needs a code of over 255 characters, for its negative numbers, with any mark, or for its others
- a display has steps, and it has no digits, its own scale isn't `:ones`, the starts don't strictly rise, or two units have the same label. The display's own `label` counts as one for ones.

Overlaps, text and length are judged as if you'd written each step out by hand, with its label joined to the suffix. A step that none of the display's numbers take isn't judged for those.

`preview` refuses only NaN and the infinities. It's a mistake in your program, and panics, to ask for over 30 places, a `min_width` outside 1 to 255 or a palette color outside 1 to 56.

## What's proved and what's only tested
The proofs cover every finite number, whenever `compile` succeeds. They don't say that it accepts good rules, or that no call panics. The tests compare examples and generated rules with a stand-in spreadsheet in tests/, which reads only a code's text. Run `stet prove` and `stet test` in this folder to check both.

**These are proved.** All but the last take it that the extra rules are applied.
- **Ranges.** A number reaches a section with the digits, text, color and sign that its rule asked for, even on a boundary. It meets at most one extra rule, whose comparisons pick out just the numbers in its range.
- **Signs.** A negative number shows exactly one sign unless that's `:hidden`, and its text adds no second one. The exception is `:minus_unless_zero`, which shows none on a number that rounds to zero, but keeps it on any loss of half a unit or more, such as -500 in thousands. No sign is added to a number that's `:hidden`, zero or positive.
- **Marks.** A mark counts as the number's one sign, and is never empty. If you give just an `otherwise` display with a mark, each preview is the one that a hidden sign would give, with the mark added to a negative number.
- **Steps.** A number takes the last step that it reaches, and a loss takes the same one as a gain of its size. At a step's start, a number takes that step or a later one, and at up to 49% of the start, an earlier one. Steps are only accepted if the display has digits in ones, the starts strictly rise, and no two units share a label.
- **Literal text.** Each prefix, suffix, label and mark reads back from a code exactly as written, on its own side of the digits. None of it acts as code, or as one of an .xlsx file's `_x0022_` escapes. The text and any mark that a number gets have only characters that XML can hold.
- **Size.** Each code has at most 255 characters, counted in UTF-16 units. Its type allows only two conditions and three sections, which is checked whenever one is made.
- **Previews.** A preview has the color, the text and the sign that were asked for. No finite number is refused one.
- **The code without its extra rules.** A number keeps its digits, if its display has any. It isn't shown in any display's step that it hasn't reached, unless its own rule asks for that look. If two of a display's steps look alike, reaching the first is enough. A loss whose sign isn't `:hidden` has no plus before its digits, and has exactly one sign, or at most one if it shows as zero. `compile` checks these on every call, and the proof rests on that check. A code that fails it is replaced with plain digits.

**These are only tested.**
- **Spelling.** Each bound, comparison, color, placeholder and formula is written correctly. The proofs about ranges stop before the code becomes text.
- **What counts as a sign.** The right texts are taken for signs, and the right marks are refused, alone or beside text. The proofs count only the signs that the package recognizes.
- **Where a step begins.** The switch comes at the right place between 49% of a step's start and the start itself. So **that you never see `1000.0K` is tested and not proved,** for every start, unit and number of places. A step also gets the start, unit, places and label that you gave it, and the display's grouping and width.
- **Rounding.** A preview has the right digits, and the right numbers under half a unit round to zero. The proofs rely on that rounding where a minus is left out to save an extra rule.
- **The choice of code.** There are no extra rules when one code would do, as NOTES.md defines that, and the code keeps the right ranges when they don't all fit. Without its extra rules, it gives a loss no text or color that you gave only to numbers above zero.
- **Refusals.** Good rules are accepted, empty ranges and bad bounds are refused, and bad rules get the right `Problem`.

**These are neither proved nor tested,** since that takes a real spreadsheet.
- **Excel's reading.** It behaves as this package expects in how it picks a section, when it adds a minus, and how it reads quotes and escapes.
- **Comparisons.** They're taken to be exact. Excel's formulas may compare only 15 digits, and then an extra rule would treat 0.1 + 0.2 as 0.3, where a preview has it just above.
- **A cell's digits.** It's taken to round as a preview does, from the first 15 digits of the shortest decimal that reads back as the number.
