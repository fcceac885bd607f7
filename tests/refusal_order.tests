// Which problem `compile` reports when several things are wrong, and which range that names.

import numformat { Display, Mark, Range, Rule, compile }

test "text comes first, then length, then marks, and then a plus" {
  far = Rule { range: Range.below(-1), display: Display { sign: :mark(Mark { after: " " }) } }
  dashed = Rule { range: Range.at_least(-1).and_below(0), display: Display { prefix: "-" } }
  long = Display { suffix: "x".repeat(253) }
  expect compile([far, dashed], long) fails :sign_in_text(dashed.range)

  plus = Rule { ..dashed, display: Display { prefix: "+" } }
  expect compile([far, plus], long) fails :too_long(Range.at_least(0))
  expect compile([far, plus], Display {}) fails :bad_mark(far.range, :blank)
  expect compile([plus], Display {}) fails :plus_in_text(plus.range)
}

test "ranges and steps come before a gap or an overlap, and those come before text" {
  dashed = Rule { range: Range.below(0), display: Display { prefix: "-" } }
  gains = Rule { range: Range.above(5), display: Display {} }
  between = Range.at_least(0).and_at_most(5)
  expect compile([dashed, gains]) fails :gap(between)

  red = Rule { range: Range.exactly(6), display: Display { color: :red } }
  expect compile([dashed, gains, red], Display {}) fails :overlap(red.range)

  empty = Rule { ..gains, range: Range.above(9).and_below(9) }
  expect compile([gains, red, empty]) fails :empty_range(empty.range)

  no_digits = Display { digits: none, steps: numformat.standard_steps }
  expect compile([gains, red], no_digits) fails :bad_steps(none, :no_digits)
}

test "where a long range is split at zero, a plus names the whole, and a mark its half" {
  long = Display { suffix: "x".repeat(130) }
  expect compile([], Display { ..long, prefix: "+" }) fails :plus_in_text(Range.everything())
  expect compile([], Display { ..long, prefix: "-" }) fails :sign_in_text(Range.everything())

  blank = Display { ..long, sign: :mark(Mark { after: " " }) }
  expect compile([], blank) fails :bad_mark(Range.below(0), :blank)
}

test "the lowest range that's too long is named, unless no range can be served" {
  long = Display { suffix: "x".repeat(253) }
  short = Rule { range: Range.above(5), display: Display {} }
  expect compile([short], long) fails :too_long(Range.below(0))
  expect compile([], long) fails :too_long(Range.at_least(0))
}

test "a mark is judged after the length, and before a plus in the text" {
  expect compile([], Display {
    prefix: "+",
    suffix: " CR",
    sign: :mark(Mark { after: " CR" }),
  }) fails :sign_in_text(_)

  expect compile([], Display { sign: :mark(Mark { before: "-".repeat(100_000) }) }) fails :too_long(
    _
  )
  expect compile([], Display { prefix: "+", sign: :mark(Mark {}) }) fails :bad_mark(_, :blank)
}

test "a plus is only reported if nothing else is wrong" {
  plus = Display { prefix: "+" }
  expect compile([], Display { prefix: each("+-", "-+") }) fails :sign_in_text(_)
  expect compile([], Display { ..plus, suffix: "\r" }) fails :control_character(_)
  expect compile([], Display { ..plus, suffix: "x".repeat(253) }) fails :too_long(_)

  dash = Rule { range: Range.exactly(-5), display: Display.only_text("-") }
  expect compile([dash], plus) fails :sign_in_text(dash.range)
}
