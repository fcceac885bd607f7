// Displays with no digits, whose text can be in any of their fields.

import numformat { Display, Range, Rule, compile }
import ./step_cases { expect_shown }

test "the same text is one display, as a prefix, a suffix or a label" {
  zero = Rule { range: Range.exactly(0), display: Display { digits: none, prefix: "n/a" } }
  small = Rule {
    range: each(Range.above(0), Range.at_least(0)).and_below(1),
    display: each(
      Display { digits: none, suffix: "n/a" },
      Display { digits: none, label: "n/a" },
      Display { digits: none, prefix: "n/", suffix: "a" },
    ),
  }

  format = compile([zero, small], Display {})
  expect format.extra_rules.is_empty()
  expect_shown(format, [(-5.0, "-5"), (0.0, "n/a"), (0.5, "n/a"), (5.0, "5")])
}
