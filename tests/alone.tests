// What a viewer that ignores extra rules shows.

import numformat { Digits, Display, Range, Rule, Step, compile }
import ./helpers { expect_alone, expect_shown, shown_alone }
import ./step_samples { dollars, millions, short, thousands, three_digits, with_step_label }

const dash_for_zero = Rule { range: Range.exactly(0), display: Display.only_text("-") }
const percent = Display { digits: Digits { scale: :percent } }

test "a dash for small amounts doesn't take over the losses" {
  dash = Display { ..Display.only_text("-"), sign: :hidden }
  grouped = Display { digits: Digits { is_grouped: true }, sign: :parentheses }
  format = compile([Rule { range: Range.above(-0.5).and_below(0.5), display: dash }], grouped)
  expect format.extra_rules.size == 1
  expect_shown(format, [(-0.2, "-"), (0.0, "-"), (0.2, "-")])
  expect_alone(format, [(-5e6, "(5,000,000)"), (5e6, "5,000,000")])
}

test "a text for small percentages doesn't take over the gains" {
  small = Rule { range: Range.above(0).and_below(0.01), display: Display.only_text("<1%") }
  format = compile([dash_for_zero, small], percent)
  expect format.extra_rules.size == 1
  expect_shown(format, [(0.005, "<1%")])
  expect_alone(format, [(0.5, "50%"), (-0.5, "-50%")])
}

test "a hidden sign doesn't spread to other losses" {
  hidden = Rule { range: Range.at_least(-1).and_below(0), display: Display { sign: :hidden } }
  large = Rule { range: Range.below(-1), display: Display { color: :red, sign: :parentheses } }
  format = compile([hidden, large, dash_for_zero], Display {})
  expect format.extra_rules.size == 1
  expect_shown(format, [(-0.7, "1")])
  expect_alone(format, [(-500.0, "(500)")], "Red")
  expect_alone(format, [(500.0, "500")])
}

test "a loss doesn't get the text or the color of the gains" {
  prefix = each("+", "▲")
  gains = Rule { range: Range.above(0), display: Display { ..percent, prefix, color: :green } }
  red = Display { ..percent, color: :red, sign: :minus_unless_zero }
  format = compile([gains, Rule { range: Range.below(0), display: red }], percent)
  expect format.extra_rules.size == 1
  expect_shown(format, [(-0.2, "-20%"), (-0.001, "0%")], "Red")
  expect_alone(format, [(0.2, "{prefix}20%")], "Green")
  expect_alone(format, [(-0.2, "-20%")], "Red")
}

test "README.md's examples keep their losses and their nearest ranges" {
  whole = Display { digits: Digits { is_grouped: true } }
  losses = Rule {
    range: Range.below(0),
    display: Display { ..whole, color: :red, sign: :parentheses },
  }

  large = Rule {
    range: Range.at_least(1_000_000),
    display: Display { digits: Digits { places: 1, scale: :millions }, suffix: "M" },
  }

  format = compile([losses, dash_for_zero, large], whole)
  expect format.code() == `#,##0;[Red](#,##0);"-"`
  expect format.extra_rules.map(rule => rule.range) == [large.range]

  stepped = compile([], dollars)
  expect_alone(stepped, [(950.0, "$950"), (5_000.0, "$5.0K"), (-950.0, "-$950")])
}

test "plain digits make room for a range that would otherwise need a rule" {
  gains = Display { prefix: "a".repeat(130) }
  losses = Rule { range: Range.below(0), display: Display { prefix: "b".repeat(130) } }
  format = compile([losses, dash_for_zero], gains)
  expect format.extra_rules.map(rule => rule.range) == [losses.range]
  expect_alone(format, [(-5.0, "-5"), (0.0, "-"), (5.0, "{gains.prefix}5")])
}

test "if no range can be served safely, the code is plain digits" {
  // Each fills a code by itself, and would hide the other's digits or sign.
  small = Rule {
    range: Range.at_least(0).and_below(1),
    display: Display.only_text("a".repeat(253)),
  }

  gains = Rule { range: Range.at_least(1), display: Display { suffix: "b".repeat(252) } }
  near = Rule {
    range: Range.at_least(-1).and_below(0),
    display: Display { suffix: "c".repeat(250), sign: :hidden },
  }

  format = compile([small, gains, near], Display.only_text("d".repeat(250)))
  expect format.code() == "0;-0" and format.extra_rules.size == 4
}

test "numbers beyond the nearest ranges keep their digits and their sign" {
  grades = List.filled_by(20, n => Rule {
    range: Range.at_least(F64(n - 10)).and_below(F64(n - 9)),
    display: Display { ..Display.only_text("grade {n}"), sign: :hidden },
  })

  format = compile(grades, Display { prefix: "$" })
  expect format.extra_rules.size == 21
  expect_alone(format, [(-500.0, "-500"), (0.0, "grade 10"), (500.0, "500")])
}

test "a text for each far end doesn't take over the ordinary percentages" {
  high = Rule { range: Range.above(9.99), display: Display.only_text(">999%") }
  low = Rule {
    range: Range.below(-9.99),
    display: Display { ..Display.only_text("<-999%"), sign: :hidden },
  }

  rest = Display { digits: Digits { places: 1, scale: :percent } }
  format = compile([dash_for_zero, high, low], rest)
  expect format.code() == `0.0%;-0.0%;"-"` and format.extra_rules.size == 2
  expect_shown(format, [(-20.0, "<-999%"), (9.99, "999.0%"), (20.0, ">999%")])
  expect_alone(format, [(-20.0, "-2000.0%"), (20.0, "2000.0%")])
}

test "a loss can get the color of the gains only if zero has it too" {
  green = Display { color: :green }
  losses = Rule {
    range: Range.below(0),
    display: Display { color: :red, sign: :minus_unless_zero },
  }

  format = compile([losses], green)
  expect format.code() == "[Green]0" and format.extra_rules.map(it => it.code()) == ["[Red]0"]
  expect_shown(format, [(-5.0, "-5")], "Red")
  expect_alone(format, [(-5.0, "-5")], "Green")

  apart = compile([losses, Rule { range: Range.exactly(0), display: Display {} }], green)
  expect apart.code() == "[Green]0;[Red]-0;0"
  expect apart.extra_rules.map(it => (it.range, it.code())) == [(losses.range, "[Red]0")]
  expect_alone(apart, [(-5.0, "-5")], "Red")
}

test "a loss that rounds to zero may get a minus that it didn't ask for" {
  cents = Display { digits: Digits { places: 2 }, sign: :minus_unless_zero }
  small = Rule { range: Range.at_least(0).and_below(0.5), display: Display.only_text("n/a") }
  format = compile([Rule { range: Range.below(0), display: cents }, small], Display {})
  expect format.code() == `[<0]-0.00;[<0.5]"n/a";0`
  expect format.extra_rules.map(rule => rule.code()) == ["0.00"]
  expect_shown(format, [(-0.001, "0.00")])
  expect_alone(format, [(-0.001, "-0.00"), (-1.25, "-1.25")])
}

test "another range's look is preferred to plain digits" {
  long = Display { suffix: "x".repeat(130), sign: :parentheses }
  format = compile([Rule { range: Range.at_most(0), display: long }], Display { color: :green })
  expect format.code() == "[Green]0;(0\"{long.suffix}\")"
  expect format.extra_rules.map(rule => rule.range) == [Range.exactly(0)]
  expect_alone(format, [(0.0, "0")], "Green")
}

test "the code alone shows no number in a step that it hasn't reached" {
  format = compile([], Display { ..dollars, sign: each(:minus, :minus_unless_zero) })
  expect_alone(format, [(12.0, "$12"), (-12.0, "-$12"), (5_000.0, "$5.0K"), (5e6, "$5000.0K")])
  expect_alone(compile([], three_digits), [(1.5, "1.50"), (-1.5, "-1.50"), (15.0, "15.0")])
}

const by_hand = Display {
  digits: Digits { places: 1, scale: :thousands },
  suffix: "K",
  sign: :minus_unless_zero,
}

test "a number can share a step's section if its own rule asks for that look" {
  large = Rule { range: Range.at_least(2_000), display: with_step_label("K") }
  zero = Rule { range: Range.exactly(0), display: Display {} }
  format = compile([large, zero], by_hand)
  expect format.extra_rules.is_empty()
  expect_alone(format, [(-500.0, "-0.5K"), (0.0, "0"), (500.0, "0.5K"), (5_000.0, "5.0K")])
}

test "a number whose display has no steps isn't shown in another's too early" {
  plain = Display { sign: :minus_unless_zero }
  small = List.filled_by(20, n => Rule {
    range: Range.exactly(F64(n + 1)),
    display: Display { suffix: "/{n}" },
  })

  // These eight are the nearest to zero, and half of them look like the step.
  tiny = List.filled_by(8, n => Rule {
    range: Range.at_least(F64(n) / 100).and_below(F64(n + 1) / 100),
    display: if n % 2 == 1 { by_hand } else { Display { suffix: "/{n}" } },
  })

  large = Rule { range: Range.at_least(1e4), display: short }
  format = compile(small + tiny + [large], plain)
  expect not [-500.0, 0.0, 1.0, 12.0, 500.0].any(x => shown_alone(format, x).text.has('K'))
}

// Returns rules for the numbers nearest to zero, which take turns at looking like K and like M.
fn rules_like_steps() -> List<Rule> {
  in_millions = Display { ..by_hand, digits: Digits { places: 1, scale: :millions }, suffix: "M" }
  List.filled_by(11, n => Rule {
    range: Range.above(F64(n - 6)).and_at_most(F64(n - 5)),
    display: if n % 2 == 0 { by_hand } else { in_millions },
  })
}

test "if every look near zero is a step, the code falls back to one that isn't" {
  format = compile(rules_like_steps(), short)
  expect_alone(format, [(12.0, "12"), (-12.0, "-12")])
  expect_shown(format, [(0.0, "0.0M"), (1.0, "0.0K"), (12.0, "12"), (5_000.0, "5.0K")])

  // Plain whole numbers are the step from 100 here.
  rounder = Display { ..three_digits, steps: three_digits.steps[..2] + [thousands, millions] }
  expect_alone(compile(rules_like_steps(), rounder), [(12.0, "1200%"), (-12.0, "-1200%")])
}

test "a look that's also under the first step needn't be reached" {
  steps: List<Step> = [
    Step { unit: :ones, places: 1 },
    Step { unit: :ones, start: :ten },
    Step { unit: :ones, start: :hundred, places: 1 },
  ]

  expect_alone(compile([], Display { steps }), [(0.2, "0"), (-0.2, "-0"), (5.0, "5.0")])
}

test "where two displays have the same step, the code alone waits for the later start" {
  plain = Display { sign: :minus_unless_zero }
  late = Display { ..plain, steps: [Step { ..thousands, start: :ten }] }
  losses = Rule { range: Range.below(0), display: Display { ..plain, steps: [thousands] } }
  odd = Rule { range: Range.exactly(9_999), display: Display { suffix: "!" } }
  format = compile([losses, odd], late)
  expect not [12.0, 999.5, 9_999.0, 9_999.4].any(x => shown_alone(format, x).text.has('K'))
}

test "the code alone keeps a number just short of a step out of it" {
  just_short = Rule {
    range: Range.above(999.4).and_at_most(999.499999999999),
    display: Display { suffix: "x".repeat(250) },
  }

  rest = Rule { range: Range.at_most(999.4), display: Display { sign: :minus_unless_zero } }
  format = compile([just_short, rest], with_step_label("K"))
  expect_alone(format, [(999.45, "999"), (999.499999999999, "999"), (999.5, "1.0K")])
}
