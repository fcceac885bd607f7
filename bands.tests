fn rule(range: Range, suffix: Str) -> Rule { Rule { range, display: Display { suffix } } }

fn outline(rules: [Rule], otherwise: Display? = none) -> Text {
  bands_for(rules, otherwise).map(band => "{band.range}{band.display.suffix}").join(" ")
}

test "rules are put in order, and gaps get the other display" {
  rules = [rule(Range.above(5), "b"), rule(Range.exactly(0), "a")]
  expect outline(rules, Display {}) == "(-Infinity, 0) [0, 0]a (0, 5] (5, Infinity)b"
  expect outline([], Display {}) == "(-Infinity, Infinity)"
}

test "ranges that touch, overlap or nest are merged if they look alike" {
  rules = [
    rule(Range.at_least(3).and_below(4), "a"),
    rule(Range.at_least(5), "a"),
    rule(Range.below(2), "a"),
    rule(Range.at_least(1).and_below(5), "a"),
  ]

  expect outline(rules) == "(-Infinity, Infinity)a"
}

test "a merged band keeps the sign of its negative numbers" {
  losses = Display { sign: :parentheses }
  bands = bands_for([Rule { range: Range.below(0), display: losses }], Display {})
  expect bands == [Rule { range: Range.everything(), display: losses }]
}

test "negative zero is the same bound as zero" {
  rules = [rule(Range.above(-0.0), "b"), rule(Range.exactly(0), "a"), rule(Range.below(0), "c")]
  expect outline(rules) == "(-Infinity, 0)c [0, 0]a (0, Infinity)b"
}

test "a boundary has to belong to exactly one display" {
  expect outline([rule(Range.at_most(5), "a"), rule(Range.at_least(5), "b")]) fails :overlap(
    Range.exactly(5)
  )
  expect outline([rule(Range.below(5), "a"), rule(Range.above(5), "b")]) fails :gap(
    Range.exactly(5)
  )
  expect outline([]) fails :gap(Range.everything())
}

test "bad ranges are refused" {
  bound = each(0.1 + 0.2, F64.nan(), F64.infinity(), -F64.infinity())
  expect outline([rule(Range.exactly(bound), "a")], Display {}) fails :unwritable_bound(_)
  expect outline([rule(Range.above(1).and_at_most(1), "a")], Display {}) fails :empty_range(_)
}

test "a bound that a spreadsheet would change is refused at either end" {
  bound = each(0.1 + 0.2, 5e-324, -1e308)
  range = each(Range.above(bound), Range.at_least(bound), Range.below(bound), Range.at_most(bound))
  expect outline([rule(range, "a")], Display {}) fails :unwritable_bound(_)
}

test "a dash is fine for zero, but not as a negative number's second sign" {
  dash = Display.only_text("-")
  near_zero = Range.above(-1).and_below(1)
  expect bands_for([Rule { range: Range.exactly(0), display: dash }], Display {}).size == 3
  expect bands_for([Rule { range: near_zero, display: dash }], Display {}) fails :sign_in_text(_)

  hidden = Display { ..dash, sign: :hidden }
  expect bands_for([Rule { range: near_zero, display: hidden }], Display {}).size == 3
}

expect outline([rule(Range.everything(), "\r")]) fails :control_character(_)
