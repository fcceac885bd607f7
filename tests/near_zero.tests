// Losses that are just large enough, or just too small, to show a digit other than 0.

import numformat { Digits, Display, Range, Rule, Sign, compile }
import ./helpers { has_only_zeros, in_sheet, previewed }
import ./sheet { Account, Cell }

test "a number just above -0.5 that rounds to -1 keeps its sign" {
  blue = Display { color: :blue, sign: :minus_unless_zero }
  format = compile([Rule { range: Range.above(-0.5).and_below(0), display: blue }], Display {})
  (x, text) = each((-0.49, "0"), (-0.49999999999999994, "-1"))
  expect previewed(format, x) == Cell { text, color: "Blue" }
  expect in_sheet(format, x, each(Account.all)) == Cell { text, color: "Blue" }
}

test "at every scale and place, no sign is lost or gained to save a rule" {
  digits = Digits { optional_places: each(0..=30), scale: each(numformat.Scale.all) }
  exponent = -15 - digits.optional_places - digits.scale.power
  bound = F64.from_decimal(each(-500_000_000_000_000, -499_999_999_999_999), exponent)
  for start in [Range.at_least(bound), Range.above(bound)] {
    x = if start.has(bound) { bound } else { bound.nextafter(0) }
    for sign in [Sign.minus_unless_zero, Sign.hidden] {
      for range in [start.and_below(0), start.and_below(-bound)] {
        blue = Rule { range, display: Display { digits, color: :blue, sign } }
        format = compile([blue], Display { digits })
        cell = in_sheet(format, x, :by_wording)
        is_zero = has_only_zeros(cell.text)
        expect cell.text.starts_with("-") == (sign != :hidden and not is_zero)
        expect cell.color == "Blue" and previewed(format, x) == cell
      }
    }
  }
}
