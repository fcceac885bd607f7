# numformat
Compiles rules for displaying numbers into a spreadsheet's format code, so that an exported cell stays a number while it shows thousands, a loss in parentheses or a dash for zero. The codes are Excel's, as an .xlsx file stores them.

Add it to a Stet program with `stet add DIR sheets/numformat`, where DIR is this folder.

```stet
import sheets/numformat { Digits, Display, Range, Rule, compile }

fn main() {
  whole = Display { digits: Digits { is_grouped: true } }
  millions = Display { digits: Digits { places: 1, scale: :millions }, suffix: "M" }
  rules = [
    Rule { range: Range.below(0), display: Display { ..whole, color: :red, sign: :parentheses } },
    Rule { range: Range.exactly(0), display: Display.only_text("-") },
    Rule { range: Range.at_least(1_000_000), display: millions },
  ]

  format = compile(rules, otherwise: whole)
  Console.print(format.code())  // #,##0;[Red](#,##0);"-"
  for rule in format.extra_rules {
    Console.print(rule.formula("B2"))  // AND(ISNUMBER(B2),B2>=1000000)
    Console.print(rule.code())  // 0.0,,"M"
  }

  for preview in format.previews([-1234, 0, 2_500_000]) {
    Console.print(preview.text)  // (1,234), then -, then 2.5M
  }
}
```

Give the cells `format.code()` as their number format, and **add each extra rule** as a conditional format, in any order. A code has room for only three sections, and the ranges that didn't fit are shown wrongly without their rules. Escape both as you would any text in XML. demo/main.stet is another example.

## Describing a display
A **Range** is `everything()`, `exactly(x)`, `below(x)`, `at_most(x)`, `above(x)` or `at_least(x)`. The last two can go on with `.and_below(y)` or `.and_at_most(y)`. It's about the cell's value, before any scaling or rounding.

| Field of a Display | What it takes |
|-|-|
| `digits` | `Digits { places, optional_places, min_width, is_grouped, scale }`, or `none` for just text. There can be 30 places in all. The scale is `:percent`, `:ones`, `:thousands`, `:millions`, `:billions` or `:trillions`. |
| `prefix`, `suffix` | Literal text. A `%`, a `,` or a `0` here is only text. |
| `color` | `:black`, `:blue`, `:cyan`, `:green`, `:magenta`, `:red`, `:white`, `:yellow` or `:palette(1)` to `:palette(56)`. |
| `sign` | `:minus` (the default), `:parentheses`, `:trailing_minus`, `:hidden` or `:minus_unless_zero`. |

With `:minus`, -0.2 rounds to `-0`. With `:minus_unless_zero` it rounds to `0`, and negative numbers can share a section with positive ones that look the same. That's how plain numbers, thousands and millions fit in one code: `[<1000]0;[<1000000]0.0,"K";0.0,,"M"`.

`compile` fails with a `Problem` that names the range or the bound, if:
- two rules give one number different displays, or a number has no rule and there's no `otherwise`
- a range is empty, or has a bound that a spreadsheet can't hold, such as one with over 15 digits
- a negative number's text looks like a second sign, as the prefix `-` does, and the sign isn't `:hidden`
- text has a control character, or one display needs a code of over 255 characters.

## What's proved
These hold for every finite number, whenever `compile` succeeds and the extra rules are applied:
- The number reaches a section with the digits, text, color and sign that its rule asked for, even on a boundary.
- A negative number gets exactly one sign, unless that's `:hidden` or `:minus_unless_zero`. No other number gets one.

Both are about the conditions and sections before they're written out as text, and rest on this package's account of how Excel picks a section and when it adds a minus. It's also proved that a piece of literal text, once quoted, reads back as just that text, with nothing in it that acts as code.

## What's only tested
The text of the codes and formulas, the previews and their rounding (which says when a minus would vanish), which rules are refused, the limit of 255 characters, that extra rules never overlap, and that there are none when one code would do. Generated rules are compared with a stand-in spreadsheet in tests/, which reads only the text. **Nothing has been tried in a real spreadsheet.**
