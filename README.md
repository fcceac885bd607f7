# numformat
Compiles rules for displaying numbers into a spreadsheet's format code, so that an exported cell stays a number while it shows thousands, a loss in parentheses or a dash for zero. The codes are Excel's, as an .xlsx file stores them.

Add it to a Stet program with `stet add DIR sheets/numformat`, where DIR is this folder.

```stet
import sheets/numformat { Digits, Display, Range, Rule, compile }

fn main() {
  whole = Display { digits: Digits { is_grouped: true } }
  millions = Display { digits: Digits { places: 1, scale: :millions }, suffix: "M" }
  rules = [
    Rule { range: Range.below(0), display: Display { ..whole, color: :red, sign: :parentheses } },
    Rule { range: Range.exactly(0), display: Display.only_text("-") },
    Rule { range: Range.at_least(1_000_000), display: millions },
  ]

  format = compile(rules, otherwise: whole)
  Console.print(format.code())  // #,##0;[Red](#,##0);"-"
  for rule in format.extra_rules {
    Console.print(rule.formula("B2"))  // AND(ISNUMBER(B2),B2>=1000000)
    Console.print(rule.code())  // 0.0,,"M"
  }

  for preview in format.previews([-1234, 0, 2_500_000]) {
    Console.print(preview.text)  // (1,234), then -, then 2.5M
  }
}
```

Give the cells `format.code()` as their number format, and **add each extra rule** as a conditional format, in any order. A code has room for only three sections, and the ranges that didn't fit are shown wrongly without their rules. A viewer that ignores the rules still keeps digits and signs, as described below. If you write the XML yourself, a code goes in an attribute, so escape its quote marks, tabs and line feeds as well as `&` and `<`. demo/main.stet is another example.

## Describing a display
A **Range** is `everything()`, `exactly(x)`, `below(x)`, `at_most(x)`, `above(x)` or `at_least(x)`. The last two can go on with `.and_below(y)` or `.and_at_most(y)`. It's about the cell's value, before any scaling or rounding.

| Field of a Display | What it takes |
|-|-|
| `digits` | `Digits { places, optional_places, min_width, is_grouped, scale }`, or `none` for just text. There can be 30 places in all. The scale is `:percent`, `:ones`, `:thousands`, `:millions`, `:billions` or `:trillions`. |
| `prefix`, `suffix` | Literal text. A `%`, a `,` or a `0` here is only text. |
| `color` | `:black`, `:blue`, `:cyan`, `:green`, `:magenta`, `:red`, `:white`, `:yellow` or `:palette(1)` to `:palette(56)`. |
| `sign` | `:minus` (the default), `:parentheses`, `:trailing_minus`, `:hidden`, `:minus_unless_zero` or `:mark(Mark { before, after })`. |
| `steps`, `label` | A list of steps that shorten large numbers, and literal text for the numbers under the first. See below. |

With `:minus`, -0.2 rounds to `-0`. With `:minus_unless_zero` it rounds to `0`, and negative numbers can share a section with positive ones that look the same. That's how plain numbers, thousands and millions fit in one code: `[<1000]0;[<1000000]0.0,"K";0.0,,"M"`.

A display with only text still gets its sign, as in `-n/a`, unless that's `:hidden`.

With `:trailing_minus` and only optional places, -5 shows as `5.-`. **That can be read as a price** of 5, as it's written in Switzerland, so give such a display a fixed place or another sign.

### A sign in your text
To write a sign yourself, set the sign to `:hidden`, in a rule for just the losses that it's meant for.
- **`<-999%` needs a hidden sign.** Its dash isn't recognized as one, so `Display.only_text("<-999%")` is accepted, and shows a loss as `-<-999%`.
- `-/- 5` is refused as a mark, since it looks like two signs. Give `Range.below(0)` the prefix `-/- ` and a hidden sign.
- `100:-` is refused for losses, since its dash looks like a sign. Give the suffix `:-` to `Range.at_least(0)`. For `-100:-`, give `Range.below(0)` that suffix, the prefix `-` and a hidden sign.

## Marks
For a sign of your own, give a **Mark**, with text that goes before the number, after it or both.

```stet
import sheets/numformat { Digits, Display, Mark, compile }

fn main() {
  cents = Digits { places: 2, is_grouped: true }
  ledger = compile([], otherwise: Display { digits: cents, sign: :mark(Mark { after: " CR" }) })
  Console.print(ledger.code())  // #,##0.00;#,##0.00" CR"
  for preview in ledger.previews([-1234.5, 1234.5, -0.001]) {
    Console.print(preview.text)  // 1,234.50 CR, then 1,234.50, then 0.00 CR
  }

  yen = compile([], otherwise: Display { prefix: "¥", sign: :mark(Mark { before: "▲" }) })
  Console.print(yen.preview(-500).text)  // ▲¥500
}
```

A mark is literal text, and goes where parentheses would, outside the prefix and the suffix. No space is added. It's the number's one sign, even if it has text on both sides. Every negative number gets it, at any step, even if it rounds to zero or its display has only text. Where two rules overlap on negative numbers, different marks are a conflict.

A display is refused if its text would give a loss a second sign beside the mark:
- The text has the whole mark already, as in `5 CR CR` or `▲▲¥5`. That is, it starts with the mark's `before` and ends with its `after`, compared exactly. So `5 SCR CR`, `5 cr CR` and `CR 5 CR` are accepted, and so is text with just one side of a mark that has two.
- The mark and the text look like two signs together, as in `-(5)`. Only dashes and parentheses count for that.

A mark that's spelled like `:minus`, `:parentheses` or `:trailing_minus` is judged as that sign is.

## Steps
One display can show 950, 1.2K and 3.4M. `standard_steps` gives `K`, `M`, `B` and `T`, each with one place, or you can list your own.

```stet
import sheets/numformat { Display, Step, compile, standard_steps }

fn main() {
  dollars = compile([], otherwise: Display { prefix: "$", steps: standard_steps })
  for preview in dollars.previews([950, 999.5, 999_949, -999_950]) {
    Console.print(preview.text)  // $950, then $1.0K, then $999.9K, then -$1.0M
  }

  steps: List<Step> = [
    Step { unit: :thousands, places: 1, label: " kg" },
    Step { unit: :thousands, start: :hundred, label: " kg" },
    Step { unit: :millions, places: 1, label: " t" },
  ]

  weights = compile([], otherwise: Display { label: " g", steps })
  for preview in weights.previews([950, 1_250, 99_950, 2_000_000]) {
    Console.print(preview.text)  // 950 g, then 1.3 kg, then 100 kg, then 2.0 t
  }
}
```

| Field of a Step | What it takes |
|-|-|
| `unit` | `:ones`, `:thousands`, `:millions`, `:billions` or `:trillions`. |
| `start` | `:one` (the default), `:ten` or `:hundred` of that unit. |
| `places`, `optional_places` | As in `Digits`. Both are 0 by default. |
| `label` | Literal text, between the digits and the suffix. |

Under the first step, or if there are no steps, a number has the display's own digits and `label`. The prefix, suffix, color, sign, grouping and width apply at every step.

A number takes the last step that it reaches. It reaches one when its size, rounded as it would show just before that step, is at least the step's start. So 999,950 is `1.0M`, and not `1000.0K`. A code holds only 15 digits, so the switch comes just after the last 15-digit number that falls short, as in `[>999949.999999999]`. Ranges are still about the cell's value, and can cut through steps.

Steps often need extra rules. A viewer that ignores those may show a number in an earlier step, such as `$5000.0K`, but won't show 12 as `$0.0K`.

## Without the extra rules
Some viewers ignore conditional formats, and show the code alone. A range that has an extra rule then gets the look of another, or plain digits as a last resort. Even so:
- A number keeps its digits, if its own display has any. They may be scaled or rounded differently.
- A loss shows exactly one sign, or at most one if it shows as zero, unless its own sign is `:hidden`. It may not be the kind of sign that you chose.
- That loss gets no text or color that you gave only to numbers above zero.

**A loss can still get any text or color that zero or another loss has.** Say that losses are red, with `:minus_unless_zero`, and the rest are green. Zero is green too, so the code is `[Green]0`, and without its extra rule -5 shows as a green `-5`. Give zero no color, and -5 is red either way.

These come before saving an extra rule. Within them, the code serves as many as it can of the eight ranges nearest to zero.

## What's refused
`compile` fails with a `Problem` that names the range, the bound or the `otherwise` display, if:
- two rules give one number different displays, or a number has no rule and there's no `otherwise`
- a range is empty, or has a bound that a spreadsheet can't hold, such as one with over 15 digits
- a negative number's text looks like a second sign, as in `-5`, `5K-` or `$(5)`, and the sign isn't `:hidden`
- a negative number's prefix has a plus in such a place, as in `+5`, `$+5` or `Change: +$5`, and the sign isn't `:hidden`. Give the plus only to a range above zero
- a negative number's mark is empty or blank, looks like two signs, as in `(-5)`, or has a plus before the digits. Any other mark is your own choice
- a negative number's text repeats its mark, or makes two signs with it (see Marks)
- text, or a negative number's mark, has a character that a workbook can't store: one below U+0020 other than a tab or a line feed, or U+FFFE or U+FFFF
- one display needs a code of over 255 characters, for its negative numbers, with any mark, or for its others
- a display has steps, and it has no digits, its own scale isn't `:ones`, the starts don't strictly rise, or two units have the same label. The display's own `label` counts as one for ones.

Overlaps, text and length are judged as if you'd written each step out by hand, with its label joined to the suffix. A step that none of the display's numbers take isn't judged for those.

## What's proved
When `compile` succeeds and the extra rules are applied, these hold for every finite number:
- It reaches a section with the digits, text, color and sign that its rule asked for, even on a boundary. With steps, that's the last step that it reaches.
- It meets at most one extra rule, so their order doesn't matter. Each rule's comparisons pick out just the numbers in its range.
- A negative number shows exactly one sign, unless it's `:hidden`. A mark counts as that sign, and the prefix and the suffix add no second one, alone or together with it.
- The one exception is `:minus_unless_zero`, which shows no sign on a number that rounds to zero. A loss of half a unit or more, such as -0.5, or -500 in thousands, always keeps its sign.
- No sign is added to a number that's `:hidden`, zero or positive. It keeps your text, such as a dash for zero.
- Its text, and any mark that it gets, have only characters that XML can hold.
- Its preview has the color, the text and the sign that were asked for. `preview` refuses only NaN and the infinities.
- A mark changes nothing else. If you give just an `otherwise` display with a mark, each preview is the one that a hidden sign would give, with the mark added to a negative number. That mark is never empty.

Without its extra rules, the code does these for every finite number. `compile` checks them on every call, and the proof rests on that check.
- It shows digits, if the number's own display has any.
- It shows exactly one sign on a loss whose own sign isn't `:hidden`, or at most one if it shows it as zero, and no plus before its digits.

For a display with steps:
- A loss takes the same step as a gain of the same size.
- A number whose size is at least a step's start takes that step or a later one. One whose size is at most 49% of the start takes an earlier one.
- Without its extra rules, the code never shows a number in a step that it hasn't reached, as in `$0.0K` for 12, unless its own rule asks for that look. That covers the steps of all your displays. If two of a display's steps look alike, reaching the first is enough. `compile` checks this on every call, and the proof rests on that check.
- `compile` only accepts steps if the display has digits in ones, the starts strictly rise, and no two units share a label.

For the text that `format.code()` and each extra rule's `code()` return:
- Each prefix, suffix, label and mark reads back as literal text, exactly as written and on its own side of the digits. Nothing in them acts as code, or as one of an .xlsx file's `_x0022_` escapes.
- It has at most 255 characters, counted in UTF-16 units.

### Where the proofs stop
- **Excel.** The proofs rest on this package's account of how Excel picks a section, when it adds a minus, and how it reads quotes and escapes. **Nothing has been tried in a real spreadsheet.**
- **Comparisons.** They're taken to be exact. Excel's formulas may compare only 15 digits, and then an extra rule would treat 0.1 + 0.2 as 0.3, where a preview has it just above.
- **Spelling.** Which section a number reaches is proved before the code is written as text. That each bound, comparison, color, placeholder and formula is then spelled correctly is only tested.
- **Signs in your text.** "One sign" counts only those that the package recognizes, and which it recognizes is only tested. It looks for dashes, parentheses and a plus before the digits. Anything else in a prefix, a suffix or a label is only text, so -5 can show as `-▲5`, `-5 CR` or `-5+`.
- **Marks.** Any mark that's accepted counts as one sign, even if a reader wouldn't take it for one, as in `5+`. Which marks are refused as blank, as two signs or as a plus is only tested, and so is which text counts as a second sign beside one.
- **Rounding.** A preview rounds the first 15 digits of the shortest decimal that reads back as the number. Its digits are only tested, and so is which numbers under half a unit round to zero. The proofs rely on that rounding where a minus is left out to save an extra rule.
- **Steps.** Exactly where the switch comes, between 49% of a step's start and the start itself, is only tested. So **that you never see `1000.0K` is tested and not proved,** at the switch for every start, unit and number of places. It's also only tested that a step gets the start, unit, places and label that you gave it, and the display's grouping and width.
- **Refusals and panics.** The proofs don't say that `compile` accepts good rules, or that no call panics.

## What's only tested
Besides the above: that good rules are accepted, which `Problem` bad ones get, that empty ranges and bad bounds are refused, which ranges the code keeps, that the code alone gives a loss no text or color of the gains, and that there are no extra rules when one code would do. That counts a code if its conditions are at zero, at your bounds or at a switch between steps, written without an exponent, and it leaves no minus in doubt (see NOTES.md). Generated rules are compared with a stand-in spreadsheet in tests/, which reads only the text.

## What's checked at run time
A code's type allows at most two conditions and three sections, and `Digits` or a `Step` at most 30 places. Those are checked whenever one is made, unless the compiler can tell that they hold. Asking for more places panics, and so does a `min_width` outside 1 to 255 or a palette color outside 1 to 56.

`compile` also checks that the code alone shows no step too early, drops no digits and shows no loss as a gain. It replaces one that does with a plain code.
