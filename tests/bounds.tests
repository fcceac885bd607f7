// A bound has to read back exactly, from a code or from an extra rule's formula.

import numformat { Display, Range, Rule, compile }
import ./helpers { in_sheet }

// Gives each bound a display of its own. Only two fit in the code, so any others need formulas.
fn check_bounds(exact: [F64]) {
  rules = exact.map(x => Rule { range: Range.exactly(x), display: Display { suffix: "!" } })
  format = compile(rules, Display { sign: :minus_unless_zero })
  for bound in exact {
    for x in [bound.nextafter(-1e308), bound, bound.nextafter(1e308)] {
      expect (x, in_sheet(format, x, :by_wording).text.ends_with("!")) == (x, x == bound)
    }
  }
}

type Significand = Int where -999_999_999_999_999 <= it <= 999_999_999_999_999
type Exponent = Int where -307 <= it <= 293

test "any bound reads back exactly, from a code or a formula" (
  parts: [(Significand, Exponent); 4],
) {
  exact = parts.map(((digits, exponent)) => F64.from_decimal(digits, exponent))
  check_bounds(exact[..1])
  check_bounds(exact)
}

test "all 15 digits of a bound are written" {
  exponent = each(-321, -30, -15, -7, 0, 10, 293)
  sign = each(1, -1)
  check_bounds(List.filled_by(4, n => F64.from_decimal(sign * (123_456_789_012_345 + n), exponent)))
}
