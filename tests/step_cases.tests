// Examples of displays with steps. Each answer is both the preview and what the stand-in
// spreadsheet shows.

import numformat { Digits, Display, Format, Range, Rule, Step, StepFault, compile, standard_steps }
import ./helpers { expect_alone, expect_shown, problem_of, shown_alone }

const thousands = Step { unit: :thousands, places: 1, label: "K" }
const millions = Step { unit: :millions, places: 1, label: "M" }
const short = Display { steps: standard_steps }
const dollars = Display { ..short, prefix: "$" }

test "a number rolls over to the next step" {
  expect_shown(compile([], dollars), [
    (0.0, "$0"),
    (999.49, "$999"),
    (999.5, "$1.0K"),
    (999_949.0, "$999.9K"),
    (999_950.0, "$1.0M"),
    (-999_950.0, "-$1.0M"),
    (999_950_000.0, "$1.0B"),
    (2.5e15, "$2500.0T"),
    (999_949.999999999, "$999.9K"),
    (999_949.9999999999, "$1.0M"),
  ])
}

test "the prefix, suffix, color and sign apply at every step" {
  yearly = Display { ..dollars, suffix: "/yr" }
  losses = Rule {
    range: Range.below(0),
    display: Display { ..yearly, color: :red, sign: :parentheses },
  }

  zero = Rule { range: Range.exactly(0), display: Display.only_text("-") }
  format = compile([losses, zero], yearly)
  expect_shown(format, [(-1_250_000.0, "($1.3M/yr)"), (-999.5, "($1.0K/yr)")], "Red")
  expect_shown(format, [(0.0, "-"), (12.0, "$12/yr"), (3_400_000_000.0, "$3.4B/yr")])
}

const three_digits = Display {
  digits: Digits { places: 2 },
  steps: [
    Step { unit: :ones, start: :ten, places: 1 },
    Step { unit: :ones, start: :hundred },
    Step { ..thousands, places: 2 },
    Step { ..thousands, start: :ten },
    Step { ..thousands, start: :hundred, places: 0 },
    Step { ..millions, places: 2 },
  ],
}

test "steps can keep three significant digits" {
  expect_shown(compile([], three_digits), [
    (9.994, "9.99"),
    (9.995, "10.0"),
    (99.95, "100"),
    (999.5, "1.00K"),
    (9_995.0, "10.0K"),
    (99_949.0, "99.9K"),
    (999_499.0, "999K"),
    (999_500.0, "1.00M"),
  ])
}

test "steps can start late and skip a unit" {
  steps: List<Step> = [
    Step { ..thousands, start: :ten },
    Step { unit: :billions, places: 1, optional_places: 1, label: "bn" },
  ]

  expect_shown(compile([], Display { digits: Digits { is_grouped: true }, steps }), [
    (9_999.4, "9,999"),
    (9_999.5, "10.0K"),
    (5_000_000.0, "5,000.0K"),
    (999_999_949.0, "999,999.9K"),
    (999_999_950.0, "1.0bn"),
    (1_250_000_000.0, "1.25bn"),
  ])
}

test "steps that fit in one code take no extra rules" {
  plain = Display { sign: :minus_unless_zero }
  gains = Rule {
    range: Range.at_least(0),
    display: Display { ..plain, steps: [thousands, millions] },
  }

  format = compile([gains], plain)
  expect format.code() == `[>999949.999999999]0.0,,"M";[>999.499999999999]0.0,"K";0`
  expect format.extra_rules.is_empty()
  expect_shown(format, [(-5_000.0, "-5000"), (999.5, "1.0K"), (2_500_000.0, "2.5M")])

  expect compile([], Display { ..plain, steps: [thousands] }).extra_rules.is_empty()
}

test "a range can cut through a step" {
  format =
    compile([Rule { range: Range.below(1_000_000), display: short }], Display.only_text("big"))
  expect_shown(format, [(999_999.0, "1.0M"), (1_000_000.0, "big")])
}

test "a rule may overlap a step that it looks like" {
  all = Rule { range: Range.everything(), display: short }
  range = Range.at_least(2_000).and_at_most(3_000)
  alike = Display { digits: Digits { places: 1, scale: :thousands }, suffix: "K" }
  expect_shown(compile([all, Rule { range, display: alike }]), [(2_500.0, "2.5K")])

  finer = Display { ..alike, digits: Digits { places: 2, scale: :thousands } }
  expect compile([all, Rule { range, display: finer }]) fails :overlap(range)
}

test "numbers under the first step can have a label" {
  steps: List<Step> = [Step { ..thousands, label: " kg" }, Step { ..millions, label: " t" }]
  format = compile([], Display { steps, label: " g" })
  expect_shown(format, [(950.0, "950 g"), (1_250.0, "1.3 kg"), (-2_000_000.0, "-2.0 t")])
  expect_shown(compile([], Display { label: " g", suffix: "!" }), [(1_250.0, "1250 g!")])
}

fn labeled(label: Str) -> Display { Display { steps: [Step { ..thousands, label }] } }

test "a label is literal text" {
  expect_shown(compile([], labeled(`%,0"`)), [(1_500.0, `1.5%,0"`)])
}

test "a label is a second sign only if a loss takes its step" {
  expect compile([], labeled("K-")) fails :sign_in_text(Range.below(-999.499999999999))

  format = compile([Rule { range: Range.at_least(-500), display: labeled("K-") }], Display {})
  expect_shown(format, [(-500.0, "-500"), (1_500.0, "1.5K-")])
}

test "a label is judged together with the suffix" {
  expect compile([], Display { ..labeled("K-"), suffix: "ish" }) succeeds
  expect compile([], Display { ..labeled("K)"), prefix: "(" }) fails :sign_in_text(_)
}

test "a step that no number takes isn't judged for its characters or its length" {
  expect compile([], labeled("\r")) fails :control_character(_)
  expect compile([], labeled("x".repeat(250))) fails :too_long(_)

  display = labeled(each("\r", "x".repeat(250)))
  small = Rule { range: Range.above(-900).and_below(900), display }
  expect compile([small], Display {}) succeeds

  large =
    [Range.at_most(-900), Range.at_least(900)].map(range => Rule { range, display: Display {} })
  expect compile(large, display) succeeds
}

// The steps have to be refused even where no number takes them.
fn expect_fault(display: Display, fault: StepFault) {
  expect compile([], display) fails :bad_steps(none, fault)

  all = Rule { range: Range.everything(), display: Display {} }
  expect compile([all], display) fails :bad_steps(none, fault)
  for range in [Range.everything(), Range.exactly(0)] {
    expect compile([Rule { range, display }], Display {}) fails :bad_steps(range, fault)
  }
}

test "starts have to rise" {
  expect_fault(Display { steps: [millions, thousands] }, :not_rising(1))
  expect_fault(Display { steps: [thousands, Step { ..thousands, places: 2 }] }, :not_rising(1))

  ten_millions = Step { ..millions, start: :ten }
  expect_fault(Display { steps: [thousands, ten_millions, millions] }, :not_rising(2))
}

test "two units can't share a label" {
  expect_fault(Display { steps: [thousands, Step { ..millions, label: "K" }] }, :shared_label("K"))
  expect_fault(labeled(""), :shared_label(""))
  expect_fault(Display { ..short, label: "T" }, :shared_label("T"))

  apart: List<Step> = [Step { unit: :ones, label: "M" }, thousands, millions]
  expect_fault(Display { steps: apart }, :shared_label("M"))
}

test "an empty label is fine for one unit" {
  expect_shown(compile([], Display { ..labeled(""), label: " m" }), [(5.0, "5 m"), (5e3, "5.0")])
}

test "steps need digits in ones" {
  scale = each(numformat.Scale.all.filter(scale => scale != :ones))
  expect_fault(Display { ..short, digits: Digits { scale } }, :own_scale)
  expect_fault(Display { ..short, digits: none }, :no_digits)
}

fn message(display: Display) -> Text {
  problem =
    problem_of([Rule { range: Range.at_least(0), display }], Display {}) else return "accepted"

  "{problem}".trim_prefix("the steps for [0, Infinity) can't be used: ")
}

test "a refusal says what to change" {
  expect message(Display { ..short, digits: none })
    == "give the display digits, or remove its steps"
  expect message(Display { ..short, digits: Digits { scale: :percent } })
    == "set the display's own scale to :ones, or remove its steps"
  expect message(Display { steps: [millions, thousands] })
    == "make step 2 start higher than step 1, or remove one"
  expect message(Display { ..short, label: "K" })
    == `two units have the label "K", so give one of them another`
  expect "{numformat.Problem.bad_steps(none, :no_digits)}".starts_with(
    "the steps of the `otherwise` display can't be used: give"
  )
}

test "the code alone shows no number in a step that it hasn't reached" {
  format = compile([], Display { ..dollars, sign: each(:minus, :minus_unless_zero) })
  expect_alone(format, [(12.0, "$12"), (-12.0, "-$12"), (5_000.0, "$5.0K"), (5e6, "$5000.0K")])
  expect_alone(compile([], three_digits), [(1.5, "1.50"), (-1.5, "-1.50"), (15.0, "15.0")])
}

const by_hand = Display {
  digits: Digits { places: 1, scale: :thousands },
  suffix: "K",
  sign: :minus_unless_zero,
}

test "a number can share a step's section if its own rule asks for that look" {
  large = Rule { range: Range.at_least(2_000), display: labeled("K") }
  zero = Rule { range: Range.exactly(0), display: Display {} }
  format = compile([large, zero], by_hand)
  expect format.extra_rules.is_empty()
  expect_alone(format, [(-500.0, "-0.5K"), (0.0, "0"), (500.0, "0.5K"), (5_000.0, "5.0K")])
}

test "a number whose display has no steps isn't shown in another's too early" {
  plain = Display { sign: :minus_unless_zero }
  small = List.filled_by(20, n => Rule {
    range: Range.exactly(F64(n + 1)),
    display: Display { suffix: "/{n}" },
  })

  // These eight are the nearest to zero, and half of them look like the step.
  tiny = List.filled_by(8, n => Rule {
    range: Range.at_least(F64(n) / 100).and_below(F64(n + 1) / 100),
    display: if n % 2 == 1 { by_hand } else { Display { suffix: "/{n}" } },
  })

  large = Rule { range: Range.at_least(1e4), display: short }
  format = compile(small + tiny + [large], plain)
  expect not [-500.0, 0.0, 1.0, 12.0, 500.0].any(x => shown_alone(format, x).text.has('K'))
}

// Returns rules for the numbers nearest to zero, which take turns at looking like K and like M.
fn lookalikes() -> List<Rule> {
  in_millions = Display { ..by_hand, digits: Digits { places: 1, scale: :millions }, suffix: "M" }
  List.filled_by(11, n => Rule {
    range: Range.above(F64(n - 6)).and_at_most(F64(n - 5)),
    display: if n % 2 == 0 { by_hand } else { in_millions },
  })
}

test "if every look near zero is a step, the code falls back to one that isn't" {
  format = compile(lookalikes(), short)
  expect_alone(format, [(12.0, "12"), (-12.0, "-12")])
  expect_shown(format, [(0.0, "0.0M"), (1.0, "0.0K"), (12.0, "12"), (5_000.0, "5.0K")])

  // Plain whole numbers are the step from 100 here.
  rounder = Display { ..three_digits, steps: three_digits.steps[..2] + [thousands, millions] }
  expect_alone(compile(lookalikes(), rounder), [(12.0, "1200%"), (-12.0, "-1200%")])
}

test "a look that's also under the first step needn't be reached" {
  steps: List<Step> = [
    Step { unit: :ones, places: 1 },
    Step { unit: :ones, start: :ten },
    Step { unit: :ones, start: :hundred, places: 1 },
  ]

  expect_alone(compile([], Display { steps }), [(0.2, "0"), (-0.2, "-0"), (5.0, "5.0")])
}

test "where two displays have the same step, the code alone waits for the later start" {
  plain = Display { sign: :minus_unless_zero }
  late = Display { ..plain, steps: [Step { ..thousands, start: :ten }] }
  losses = Rule { range: Range.below(0), display: Display { ..plain, steps: [thousands] } }
  odd = Rule { range: Range.exactly(9_999), display: Display { suffix: "!" } }
  format = compile([losses, odd], late)
  expect not [12.0, 999.5, 9_999.0, 9_999.4].any(x => shown_alone(format, x).text.has('K'))
}

test "the code alone keeps a number just short of a step out of it" {
  just_short = Rule {
    range: Range.above(999.4).and_at_most(999.499999999999),
    display: Display { suffix: "x".repeat(250) },
  }

  rest = Rule { range: Range.at_most(999.4), display: Display { sign: :minus_unless_zero } }
  format = compile([just_short, rest], labeled("K"))
  expect_alone(format, [(999.45, "999"), (999.499999999999, "999"), (999.5, "1.0K")])
}
