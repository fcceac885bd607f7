// Examples of displays with steps. Each answer is both the preview and what the stand-in
// spreadsheet shows.

import numformat { Digits, Display, Range, Rule, Step, StepFault, compile }
import ./helpers { expect_shown, problem_of }
import ./step_samples { dollars, millions, short, thousands, three_digits, with_step_label }

test "a number rolls over to the next step" {
  expect_shown(compile([], dollars), [
    (0.0, "$0"),
    (999.49, "$999"),
    (999.5, "$1.0K"),
    (999_949.0, "$999.9K"),
    (999_950.0, "$1.0M"),
    (-999_950.0, "-$1.0M"),
    (999_950_000.0, "$1.0B"),
    (2.5e15, "$2500.0T"),
    (999_949.999999999, "$999.9K"),
    (999_949.9999999999, "$1.0M"),
  ])
}

test "the prefix, suffix, color and sign apply at every step" {
  yearly = Display { ..dollars, suffix: "/yr" }
  losses = Rule {
    range: Range.below(0),
    display: Display { ..yearly, color: :red, sign: :parentheses },
  }

  zero = Rule { range: Range.exactly(0), display: Display.only_text("-") }
  format = compile([losses, zero], yearly)
  expect_shown(format, [(-1_250_000.0, "($1.3M/yr)"), (-999.5, "($1.0K/yr)")], "Red")
  expect_shown(format, [(0.0, "-"), (12.0, "$12/yr"), (3_400_000_000.0, "$3.4B/yr")])
}

test "steps can keep three significant digits" {
  expect_shown(compile([], three_digits), [
    (9.994, "9.99"),
    (9.995, "10.0"),
    (99.95, "100"),
    (999.5, "1.00K"),
    (9_995.0, "10.0K"),
    (99_949.0, "99.9K"),
    (999_499.0, "999K"),
    (999_500.0, "1.00M"),
  ])
}

test "steps can start late and skip a unit" {
  steps: List<Step> = [
    Step { ..thousands, start: :ten },
    Step { unit: :billions, places: 1, optional_places: 1, label: "bn" },
  ]

  expect_shown(compile([], Display { digits: Digits { is_grouped: true }, steps }), [
    (9_999.4, "9,999"),
    (9_999.5, "10.0K"),
    (5_000_000.0, "5,000.0K"),
    (999_999_949.0, "999,999.9K"),
    (999_999_950.0, "1.0bn"),
    (1_250_000_000.0, "1.25bn"),
  ])
}

test "steps that fit in one code take no extra rules" {
  plain = Display { sign: :minus_unless_zero }
  gains = Rule {
    range: Range.at_least(0),
    display: Display { ..plain, steps: [thousands, millions] },
  }

  format = compile([gains], plain)
  expect format.code() == `[>999949.999999999]0.0,,"M";[>999.499999999999]0.0,"K";0`
  expect format.extra_rules.is_empty()
  expect_shown(format, [(-5_000.0, "-5000"), (999.5, "1.0K"), (2_500_000.0, "2.5M")])

  expect compile([], Display { ..plain, steps: [thousands] }).extra_rules.is_empty()
}

test "a range can cut through a step" {
  format =
    compile([Rule { range: Range.below(1_000_000), display: short }], Display.only_text("big"))
  expect_shown(format, [(999_999.0, "1.0M"), (1_000_000.0, "big")])
}

test "a rule may overlap a step that it looks like" {
  all = Rule { range: Range.everything(), display: short }
  range = Range.at_least(2_000).and_at_most(3_000)
  alike = Display { digits: Digits { places: 1, scale: :thousands }, suffix: "K" }
  expect_shown(compile([all, Rule { range, display: alike }]), [(2_500.0, "2.5K")])

  finer = Display { ..alike, digits: Digits { places: 2, scale: :thousands } }
  expect compile([all, Rule { range, display: finer }]) fails :overlap(range)
}

test "a step that no number takes isn't judged for its characters or its length" {
  expect compile([], with_step_label("\r")) fails :control_character(_)
  expect compile([], with_step_label("x".repeat(250))) fails :too_long(_)

  display = with_step_label(each("\r", "x".repeat(250)))
  small = Rule { range: Range.above(-900).and_below(900), display }
  expect compile([small], Display {}) succeeds

  large =
    [Range.at_most(-900), Range.at_least(900)].map(range => Rule { range, display: Display {} })
  expect compile(large, display) succeeds
}

// The steps have to be refused even where no number takes them.
fn expect_bad_steps(display: Display, fault: StepFault) {
  expect compile([], display) fails :bad_steps(none, fault)

  all = Rule { range: Range.everything(), display: Display {} }
  expect compile([all], display) fails :bad_steps(none, fault)
  for range in [Range.everything(), Range.exactly(0)] {
    expect compile([Rule { range, display }], Display {}) fails :bad_steps(range, fault)
  }
}

test "starts have to rise" {
  expect_bad_steps(Display { steps: [millions, thousands] }, :not_rising(1))
  expect_bad_steps(Display { steps: [thousands, Step { ..thousands, places: 2 }] }, :not_rising(1))

  ten_millions = Step { ..millions, start: :ten }
  expect_bad_steps(Display { steps: [thousands, ten_millions, millions] }, :not_rising(2))
}

test "two units can't share a label" {
  expect_bad_steps(
    Display { steps: [thousands, Step { ..millions, label: "K" }] },
    :shared_label("K"),
  )
  expect_bad_steps(with_step_label(""), :shared_label(""))
  expect_bad_steps(Display { ..short, label: "T" }, :shared_label("T"))

  apart: List<Step> = [Step { unit: :ones, label: "M" }, thousands, millions]
  expect_bad_steps(Display { steps: apart }, :shared_label("M"))
}

test "steps need digits in ones" {
  scale = each(numformat.Scale.all.filter(scale => scale != :ones))
  expect_bad_steps(Display { ..short, digits: Digits { scale } }, :own_scale)
  expect_bad_steps(Display { ..short, digits: none }, :no_digits)
}

fn advice_for(display: Display) -> Text {
  problem =
    problem_of([Rule { range: Range.at_least(0), display }], Display {}) else return "accepted"

  "{problem}".trim_prefix("the steps for [0, Infinity) can't be used: ")
}

test "a refusal says what to change" {
  expect advice_for(Display { ..short, digits: none })
    == "give the display digits, or remove its steps"
  expect advice_for(Display { ..short, digits: Digits { scale: :percent } })
    == "set the display's own scale to :ones, or remove its steps"
  expect advice_for(Display { steps: [millions, thousands] })
    == "make step 2 start higher than step 1, or remove one"
  expect advice_for(Display { ..short, label: "K" })
    == `two units have the label "K", so give one of them another`
  expect "{numformat.Problem.bad_steps(none, :no_digits)}".starts_with(
    "the steps of the `otherwise` display can't be used: give"
  )
}
