// With so few bounds, two generated ranges often share an end.
type Bound = Int where -2 <= it <= 2
data Ends { low: Bound, has_low: Bool, high: Bound, has_high: Bool }

const probes = [-2.5, -2.0, -1.5, -1.0, -0.5, 0.0, 0.5, 1.0, 1.5, 2.0, 2.5]

fn Ends.range(self) -> Range {
  start = if @has_low { Range.at_least(F64(@low)) } else { Range.above(F64(@low)) }
  if @has_high { start.and_at_most(F64(@high)) } else { start.and_below(F64(@high)) }
}

test "a boundary belongs to the range that includes it" {
  expect Range.at_least(5).has(5) and Range.at_most(5).has(5) and Range.exactly(5).has(5)
  expect not Range.above(5).has(5) and not Range.below(5).has(5)
  expect Range.above(5).has(5.000000000000001) and Range.below(5).has(4.999999999999999)
}

test "negative zero is zero" {
  expect Range.exactly(0).has(-0.0) and Range.exactly(-0.0).has(0)
  expect not Range.below(0).has(-0.0)
}

test "an infinite bound leaves that end open" {
  expect Range.at_least(-F64.infinity()).and_at_most(F64.infinity()) == Range.everything()
  expect Range.above(-F64.infinity()).and_below(F64.infinity()) == Range.everything()
}

test "everything means every finite number" (value: F64) {
  expect Range.everything().has(value) == value.is_finite()
}

test "comparing ranges agrees with comparing their members" (first: Ends, second: Ends) {
  a = first.range()
  b = second.range()
  expect a.is_empty() == not probes.any(x => a.has(x))
  expect probes.all(x => a.intersection(b).has(x) == (a.has(x) and b.has(x)))
  if a.is_empty() or b.is_empty() { return }

  expect a.is_within(b) == probes.all(x => b.has(x) or not a.has(x))
  expect a.misses(b) == not probes.any(x => a.has(x) and b.has(x))
  expect a.has_negatives() == probes.any(x => x < 0 and a.has(x))
  expect a.has_positives() == probes.any(x => x > 0 and a.has(x))
}

expect "{Range.at_least(0).and_below(1.5)}" == "[0, 1.5)"
expect "{Range.at_most(-1)}" == "(-Infinity, -1]"
