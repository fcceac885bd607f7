import ./tests/helpers { suffixed }

fn outline(rules: [Rule], otherwise: Display? = none) -> Text {
  bands_for(rules, otherwise).map(band => "{band.range}{band.style.look.suffix}").join(" ")
}

test "rules are put in order, and gaps get the other display" {
  rules = [suffixed(Range.above(5), "b"), suffixed(Range.exactly(0), "a")]
  expect outline(rules, Display {}) == "(-Infinity, 0) [0, 0]a (0, 5] (5, Infinity)b"
  expect outline([], Display {}) == "(-Infinity, Infinity)"
}

test "ranges that touch, overlap or nest are merged if they look alike" {
  rules = [
    suffixed(Range.at_least(3).and_below(4), "a"),
    suffixed(Range.at_least(5), "a"),
    suffixed(Range.below(2), "a"),
    suffixed(Range.at_least(1).and_below(5), "a"),
  ]

  expect outline(rules) == "(-Infinity, Infinity)a"
}

test "a merged band keeps the sign of its negative numbers" {
  losses = Display { sign: :parentheses }
  bands = bands_for([Rule { range: Range.below(0), display: losses }], Display {})
  expect bands == [Band { range: Range.everything(), style: Style { sign: :parentheses } }]
}

test "negative zero is the same bound as zero" {
  rules = [
    suffixed(Range.above(-0.0), "b"),
    suffixed(Range.exactly(0), "a"),
    suffixed(Range.below(0), "c"),
  ]
  expect outline(rules) == "(-Infinity, 0)c [0, 0]a (0, Infinity)b"
}

test "a boundary has to belong to exactly one display" {
  expect outline([
    suffixed(Range.at_most(5), "a"),
    suffixed(Range.at_least(5), "b"),
  ]) fails :overlap(Range.exactly(5))
  expect outline([suffixed(Range.below(5), "a"), suffixed(Range.above(5), "b")]) fails :gap(
    Range.exactly(5)
  )
  expect outline([]) fails :gap(Range.everything())
}
