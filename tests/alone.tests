// What a viewer that ignores extra rules shows.

import numformat { Digits, Display, Format, Range, Rule, compile }
import ./sheet { Account, Cell }
import ./step_cases { expect_shown }

fn expect_alone(format: Format, answers: [(F64, Str)], color: Str = "") {
  for (x, text) in answers {
    for account in Account.all {
      expect (x, sheet.show(format.code(), x, account)) == (x, Cell { text, color })
    }
  }
}

const dash_for_zero = Rule { range: Range.exactly(0), display: Display.only_text("-") }
const percent = Display { digits: Digits { scale: :percent } }

test "a dash for small amounts doesn't take over the losses" {
  dash = Display { ..Display.only_text("-"), sign: :hidden }
  grouped = Display { digits: Digits { is_grouped: true }, sign: :parentheses }
  format = compile([Rule { range: Range.above(-0.5).and_below(0.5), display: dash }], grouped)
  expect format.extra_rules.size == 1
  expect_shown(format, [(-0.2, "-"), (0.0, "-"), (0.2, "-")])
  expect_alone(format, [(-5e6, "(5,000,000)"), (5e6, "5,000,000")])
}

test "a text for small percentages doesn't take over the gains" {
  small = Rule { range: Range.above(0).and_below(0.01), display: Display.only_text("<1%") }
  format = compile([dash_for_zero, small], percent)
  expect format.extra_rules.size == 1
  expect_shown(format, [(0.005, "<1%")])
  expect_alone(format, [(0.5, "50%"), (-0.5, "-50%")])
}
