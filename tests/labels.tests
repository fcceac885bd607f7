// The labels of a display and of its steps. Each answer is both the preview and what the stand-in
// spreadsheet shows.

import numformat { Display, Range, Rule, Step, compile }
import ./helpers { expect_shown }
import ./step_samples { millions, thousands, with_step_label }

test "a label shows with no steps" {
  expect_shown(compile([], Display { label: " g" }), [(5_000.0, "5000 g"), (-5.0, "-5 g")])
}

test "numbers under the first step can have a label" {
  steps: List<Step> = [Step { ..thousands, label: " kg" }, Step { ..millions, label: " t" }]
  format = compile([], Display { steps, label: " g" })
  expect_shown(format, [(950.0, "950 g"), (1_250.0, "1.3 kg"), (-2_000_000.0, "-2.0 t")])
  expect_shown(compile([], Display { label: " g", suffix: "!" }), [(1_250.0, "1250 g!")])
}

test "a label is literal text" {
  expect_shown(compile([], with_step_label(`%,0"`)), [(1_500.0, `1.5%,0"`)])
}

test "a label is a second sign only if a loss takes its step" {
  expect compile([], with_step_label("K-")) fails :sign_in_text(Range.below(-999.499999999999))

  format =
    compile([Rule { range: Range.at_least(-500), display: with_step_label("K-") }], Display {})
  expect_shown(format, [(-500.0, "-500"), (1_500.0, "1.5K-")])
}

test "a label is judged together with the suffix" {
  expect compile([], Display { ..with_step_label("K-"), suffix: "ish" }) succeeds
  expect compile([], Display { ..with_step_label("K)"), prefix: "(" }) fails :sign_in_text(_)
}

test "an empty label is fine for one unit" {
  expect_shown(compile([], Display { ..with_step_label(""), label: " m" }), [
    (5.0, "5 m"),
    (5e3, "5.0"),
  ])
}
