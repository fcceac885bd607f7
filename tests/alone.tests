// What a viewer that ignores extra rules shows.

import numformat { Digits, Display, Format, Range, Rule, compile, standard_steps }
import ./helpers { expect_alone, expect_shown }

const dash_for_zero = Rule { range: Range.exactly(0), display: Display.only_text("-") }
const percent = Display { digits: Digits { scale: :percent } }

test "a dash for small amounts doesn't take over the losses" {
  dash = Display { ..Display.only_text("-"), sign: :hidden }
  grouped = Display { digits: Digits { is_grouped: true }, sign: :parentheses }
  format = compile([Rule { range: Range.above(-0.5).and_below(0.5), display: dash }], grouped)
  expect format.extra_rules.size == 1
  expect_shown(format, [(-0.2, "-"), (0.0, "-"), (0.2, "-")])
  expect_alone(format, [(-5e6, "(5,000,000)"), (5e6, "5,000,000")])
}

test "a text for small percentages doesn't take over the gains" {
  small = Rule { range: Range.above(0).and_below(0.01), display: Display.only_text("<1%") }
  format = compile([dash_for_zero, small], percent)
  expect format.extra_rules.size == 1
  expect_shown(format, [(0.005, "<1%")])
  expect_alone(format, [(0.5, "50%"), (-0.5, "-50%")])
}

test "a hidden sign doesn't spread to other losses" {
  hidden = Rule { range: Range.at_least(-1).and_below(0), display: Display { sign: :hidden } }
  large = Rule { range: Range.below(-1), display: Display { color: :red, sign: :parentheses } }
  format = compile([hidden, large, dash_for_zero], Display {})
  expect format.extra_rules.size == 1
  expect_shown(format, [(-0.7, "1")])
  expect_alone(format, [(-500.0, "(500)")], "Red")
  expect_alone(format, [(500.0, "500")])
}

test "a loss doesn't get the text or the color of the gains" {
  prefix = each("+", "▲")
  gains = Rule { range: Range.above(0), display: Display { ..percent, prefix, color: :green } }
  red = Display { ..percent, color: :red, sign: :minus_unless_zero }
  format = compile([gains, Rule { range: Range.below(0), display: red }], percent)
  expect format.extra_rules.size == 1
  expect_shown(format, [(-0.2, "-20%"), (-0.001, "0%")], "Red")
  expect_alone(format, [(0.2, "{prefix}20%")], "Green")
  expect_alone(format, [(-0.2, "-20%")], "Red")
}

test "README.md's examples keep their losses and their nearest ranges" {
  whole = Display { digits: Digits { is_grouped: true } }
  losses = Rule {
    range: Range.below(0),
    display: Display { ..whole, color: :red, sign: :parentheses },
  }

  millions = Rule {
    range: Range.at_least(1_000_000),
    display: Display { digits: Digits { places: 1, scale: :millions }, suffix: "M" },
  }

  format = compile([losses, dash_for_zero, millions], whole)
  expect format.code() == `#,##0;[Red](#,##0);"-"`
  expect format.extra_rules.map(rule => rule.range) == [millions.range]

  dollars = compile([], Display { prefix: "$", steps: standard_steps })
  expect_alone(dollars, [(950.0, "$950"), (5_000.0, "$5.0K"), (-950.0, "-$950")])
}

test "plain digits make room for a range that would otherwise need a rule" {
  gains = Display { prefix: "a".repeat(130) }
  losses = Rule { range: Range.below(0), display: Display { prefix: "b".repeat(130) } }
  format = compile([losses, dash_for_zero], gains)
  expect format.extra_rules.map(rule => rule.range) == [losses.range]
  expect_alone(format, [(-5.0, "-5"), (0.0, "-"), (5.0, "{gains.prefix}5")])
}

test "if no range can be served safely, the code is plain digits" {
  // Each fills a code by itself, and would hide the other's digits or sign.
  small = Rule {
    range: Range.at_least(0).and_below(1),
    display: Display.only_text("a".repeat(253)),
  }

  gains = Rule { range: Range.at_least(1), display: Display { suffix: "b".repeat(252) } }
  near = Rule {
    range: Range.at_least(-1).and_below(0),
    display: Display { suffix: "c".repeat(250), sign: :hidden },
  }

  format = compile([small, gains, near], Display.only_text("d".repeat(250)))
  expect format.code() == "0;-0" and format.extra_rules.size == 4
}

test "numbers beyond the nearest ranges keep their digits and their sign" {
  grades = List.filled_by(20, n => Rule {
    range: Range.at_least(F64(n - 10)).and_below(F64(n - 9)),
    display: Display { ..Display.only_text("grade {n}"), sign: :hidden },
  })

  format = compile(grades, Display { prefix: "$" })
  expect format.extra_rules.size == 21
  expect_alone(format, [(-500.0, "-500"), (0.0, "grade 10"), (500.0, "500")])
}

test "a text for each far end doesn't take over the ordinary percentages" {
  high = Rule { range: Range.above(9.99), display: Display.only_text(">999%") }
  low = Rule {
    range: Range.below(-9.99),
    display: Display { ..Display.only_text("<-999%"), sign: :hidden },
  }

  rest = Display { digits: Digits { places: 1, scale: :percent } }
  format = compile([dash_for_zero, high, low], rest)
  expect format.code() == `0.0%;-0.0%;"-"` and format.extra_rules.size == 2
  expect_shown(format, [(-20.0, "<-999%"), (9.99, "999.0%"), (20.0, ">999%")])
  expect_alone(format, [(-20.0, "-2000.0%"), (20.0, "2000.0%")])
}

test "a loss can get the color of the gains only if zero has it too" {
  green = Display { color: :green }
  losses = Rule {
    range: Range.below(0),
    display: Display { color: :red, sign: :minus_unless_zero },
  }

  format = compile([losses], green)
  expect format.code() == "[Green]0" and format.extra_rules.map(it => it.code()) == ["[Red]0"]
  expect_shown(format, [(-5.0, "-5")], "Red")
  expect_alone(format, [(-5.0, "-5")], "Green")

  apart = compile([losses, Rule { range: Range.exactly(0), display: Display {} }], green)
  expect apart.code() == "[Green]0;[Red]-0;0"
  expect apart.extra_rules.map(it => (it.range, it.code())) == [(losses.range, "[Red]0")]
  expect_alone(apart, [(-5.0, "-5")], "Red")
}

test "a loss that rounds to zero may get a minus that it didn't ask for" {
  cents = Display { digits: Digits { places: 2 }, sign: :minus_unless_zero }
  small = Rule { range: Range.at_least(0).and_below(0.5), display: Display.only_text("n/a") }
  format = compile([Rule { range: Range.below(0), display: cents }, small], Display {})
  expect format.code() == `[<0]-0.00;[<0.5]"n/a";0`
  expect format.extra_rules.map(rule => rule.code()) == ["0.00"]
  expect_shown(format, [(-0.001, "0.00")])
  expect_alone(format, [(-0.001, "-0.00"), (-1.25, "-1.25")])
}

test "another range's look is preferred to plain digits" {
  long = Display { suffix: "x".repeat(130), sign: :parentheses }
  format = compile([Rule { range: Range.at_most(0), display: long }], Display { color: :green })
  expect format.code() == "[Green]0;(0\"{long.suffix}\")"
  expect format.extra_rules.map(rule => rule.range) == [Range.exactly(0)]
  expect_alone(format, [(0.0, "0")], "Green")
}
