// Ranges of numbers, with each end included or left out.

// A place between numbers: just before `at`, or just after it. A range runs from one cut to
// another, so two ranges that share a cut have no gap and no overlap.
pub data Cut { at: F64, is_after: Bool }

pub fn Cut.before(at: F64) -> Cut { Cut { at, is_after: false } }
pub fn Cut.after(at: F64) -> Cut { Cut { at, is_after: true } }

internal fn Cut.is_below(self, value: F64) -> Bool {
  if @is_after { @at < value } else { @at <= value }
}

internal fn Cut.is_above(self, value: F64) -> Bool {
  if @is_after { value <= @at } else { value < @at }
}

internal fn Cut.is_at_most(self, other: Cut) -> Bool {
  @at < other.at or (@at == other.at and (other.is_after or not @is_after))
}

// A range of numbers, as in `Range.below(0)` or `Range.at_least(1_000).and_below(1_000_000)`.
pub data Range { from: Cut, to: Cut }

pub fn Range.everything() -> Range {
  Range { from: Cut.after(-F64.infinity()), to: Cut.before(F64.infinity()) }
}

pub fn Range.below(bound: F64) -> Range { Range.everything().and_below(bound) }
pub fn Range.at_most(bound: F64) -> Range { Range.everything().and_at_most(bound) }
pub fn Range.above(bound: F64) -> Range { Range { ..Range.everything(), from: Cut.after(bound) } }

pub fn Range.at_least(bound: F64) -> Range {
  if bound == -F64.infinity() { return Range.everything() }
  Range { ..Range.everything(), from: Cut.before(bound) }
}

pub fn Range.exactly(value: F64) -> Range { Range.at_least(value).and_at_most(value) }

// Each of these two sets the range's upper end.
pub fn Range.and_below(self, bound: F64) -> Range { Range { ..self, to: Cut.before(bound) } }

pub fn Range.and_at_most(self, bound: F64) -> Range {
  if bound == F64.infinity() { @and_below(bound) } else { Range { ..self, to: Cut.after(bound) } }
}

pub fn Range.has(self, value: F64) -> Bool { @from.is_below(value) and @to.is_above(value) }

pub proof fn ranges_mean_what_they_say(low: F64, high: F64, value: F64) {
  require value.is_finite()

  claim Range.everything().has(value)
  claim Range.below(high).has(value) == (value < high)
  claim Range.at_most(high).has(value) == (value <= high)
  claim Range.above(low).has(value) == (value > low)
  claim Range.at_least(low).has(value) == (value >= low)
  claim Range.exactly(low).has(value) == (value == low)
  claim every start in [Range.above(low), Range.at_least(low)] {
    start.and_below(high).has(value) == (start.has(value) and value < high)
      and start.and_at_most(high).has(value) == (start.has(value) and value <= high)
  }
}

pub fn Range.is_empty(self) -> Bool { @to.is_at_most(@from) }

// Whether the range's ends are in order, and it leaves out the infinities.
internal spec fn Range.is_proper(self) -> Bool {
  @is_within(Range.everything()) and not @to.is_at_most(@from) and @from.is_at_most(@to)
}

internal fn Range.is_within(self, other: Range) -> Bool {
  other.from.is_at_most(@from) and @to.is_at_most(other.to)
}

internal fn Range.misses(self, other: Range) -> Bool {
  @to.is_at_most(other.from) or other.to.is_at_most(@from)
}

internal fn Range.intersection(self, other: Range) -> Range {
  Range {
    from: if @from.is_at_most(other.from) { other.from } else { @from },
    to: if other.to.is_at_most(@to) { other.to } else { @to },
  }
}

internal fn Range.has_negatives(self) -> Bool { not Cut.before(0).is_at_most(@from) }
internal fn Range.has_positives(self) -> Bool { not @to.is_at_most(Cut.after(0)) }

// Prints as an interval, such as `[0, 1000)`.
Range is Shown {
  fn text(self) -> Text {
    open = if @from.is_after { "(" } else { "[" }
    close = if @to.is_after { "]" } else { ")" }
    "{open}{@from.at}, {@to.at}{close}"
  }
}
