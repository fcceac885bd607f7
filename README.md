# numformat
Compiles rules for displaying numbers into a spreadsheet's format code, so that an exported cell stays a number while it shows thousands, a loss in parentheses or a dash for zero. The codes are Excel's, as an .xlsx file stores them.

Add it to a Stet program with `stet add DIR sheets/numformat`, where DIR is this folder.

```stet
import sheets/numformat { Digits, Display, Range, Rule, compile }

fn main() {
  whole = Display { digits: Digits { is_grouped: true } }
  millions = Display { digits: Digits { places: 1, scale: :millions }, suffix: "M" }
  rules = [
    Rule { range: Range.below(0), display: Display { ..whole, color: :red, sign: :parentheses } },
    Rule { range: Range.exactly(0), display: Display.only_text("-") },
    Rule { range: Range.at_least(1_000_000), display: millions },
  ]

  format = compile(rules, otherwise: whole)
  Console.print(format.code())  // #,##0;[Red](#,##0);"-"
  for rule in format.extra_rules {
    Console.print(rule.formula("B2"))  // AND(ISNUMBER(B2),B2>=1000000)
    Console.print(rule.code())  // 0.0,,"M"
  }

  for preview in format.previews([-1234, 0, 2_500_000]) {
    Console.print(preview.text)  // (1,234), then -, then 2.5M
  }
}
```

Give the cells `format.code()` as their number format, and **add each extra rule** as a conditional format, in any order. A code has room for only three sections, and the ranges that didn't fit are shown wrongly without their rules. If you write the XML yourself, a code goes in an attribute, so escape its quote marks, tabs and line feeds as well as `&` and `<`. demo/main.stet is another example.

## Describing a display
A **Range** is `everything()`, `exactly(x)`, `below(x)`, `at_most(x)`, `above(x)` or `at_least(x)`. The last two can go on with `.and_below(y)` or `.and_at_most(y)`. It's about the cell's value, before any scaling or rounding.

| Field of a Display | What it takes |
|-|-|
| `digits` | `Digits { places, optional_places, min_width, is_grouped, scale }`, or `none` for just text. There can be 30 places in all. The scale is `:percent`, `:ones`, `:thousands`, `:millions`, `:billions` or `:trillions`. |
| `prefix`, `suffix` | Literal text. A `%`, a `,` or a `0` here is only text. |
| `color` | `:black`, `:blue`, `:cyan`, `:green`, `:magenta`, `:red`, `:white`, `:yellow` or `:palette(1)` to `:palette(56)`. |
| `sign` | `:minus` (the default), `:parentheses`, `:trailing_minus`, `:hidden` or `:minus_unless_zero`. |

With `:minus`, -0.2 rounds to `-0`. With `:minus_unless_zero` it rounds to `0`, and negative numbers can share a section with positive ones that look the same. That's how plain numbers, thousands and millions fit in one code: `[<1000]0;[<1000000]0.0,"K";0.0,,"M"`.

With `:trailing_minus` and only optional places, -5 shows as `5.-`. **That can be read as a price** of 5, as it's written in Switzerland, so give such a display a fixed place or another sign.

`compile` fails with a `Problem` that names the range or the bound, if:
- two rules give one number different displays, or a number has no rule and there's no `otherwise`
- a range is empty, or has a bound that a spreadsheet can't hold, such as one with over 15 digits
- a negative number's text looks like a second sign, as in `-5`, `5K-` or `$(5)`, and the sign isn't `:hidden`
- a negative number's prefix has a plus in such a place, as in `+5`, `$+5` or `Change: +$5`, and the sign isn't `:hidden`. Give the plus only to a range above zero
- text has a character that a workbook can't store: one below U+0020 other than a tab or a line feed, or U+FFFE or U+FFFF
- one display needs a code of over 255 characters, for its negative numbers or for its others.

## What's proved
These hold for every finite number, whenever `compile` succeeds and the extra rules are applied:
- The number reaches a section with the digits, text, color and sign that its rule asked for, even on a boundary.
- It's in the range of at most one extra rule, so their order doesn't matter. The comparisons that a rule's formula is written from pick out just that range.
- A negative number has exactly one sign, counting any in its literal text, even a plus before the digits. With `:minus_unless_zero` it has none just when it rounds to zero, which never happens from half a unit on: -0.5, or -500 in thousands. A number that's `:hidden`, zero or positive gets no sign, though it keeps your text, such as a dash for zero.
- Its text has only characters that XML can hold.
- Its preview has the color, the text and the sign that were asked for. Only NaN and the infinities are refused one.

These hold for the text that `format.code()` and each extra rule's `code()` return:
- Each section's prefix and suffix read back as literal text, exactly as written and on either side of its placeholders. Nothing in them acts as code, or as one of an .xlsx file's `_x0022_` escapes.
- It has at most 255 characters, counted in UTF-16 units.

### Where the proofs stop
- They rest on this package's account of Excel: how it picks a section, when it adds a minus, and how it reads quotes and escapes. **Nothing has been tried in a real spreadsheet.**
- The first list is about conditions and sections before they're written as text. That a bound, a comparison, a color, a placeholder or a formula is then spelled correctly is only tested.
- They count a sign in literal text where the package recognizes one. Which text it recognizes is only tested. It knows only dashes, parentheses and a plus before the digits. Other marks are only text, so -5 can show as `-▲5`, `-5 CR` or `-5+`.
- They take comparisons to be exact. Excel's formulas may compare only 15 digits, and then an extra rule would treat 0.1 + 0.2 as 0.3, where a preview has it just above.
- A preview's digits are only tested, and so is which numbers under half a unit round to zero. The proofs take the package's word for that, even where it leaves out a minus to save an extra rule.
- They're about calls that return, and don't say that `compile` accepts good rules or never panics.

## What's only tested
Besides the above: that good rules are accepted, which `Problem` bad ones get, that empty ranges and bad bounds are refused, which ranges the code keeps, and that there are no extra rules when one code would do. That counts a code if its conditions are at zero or at your bounds, written without an exponent, and it leaves no minus in doubt (see NOTES.md). Generated rules are compared with a stand-in spreadsheet in tests/, which reads only the text.

## What's checked at run time
A code's type allows at most two conditions and three sections, and `Digits` at most 30 places. Those are checked whenever one is made, unless the compiler can tell that they hold. Asking for more places panics, and so does a `min_width` outside 1 to 255 or a palette color outside 1 to 56.
