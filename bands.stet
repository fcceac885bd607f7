// Merges a caller's rules into bands: ranges that cover the number line in order, each as long as
// it can be with one display. Steps are written out first, so no band's display has any.

import ./code { Code, max_length }
import ./display { Display, is_alike_at }
import ./pieces { pieces_of, without_steps }
import ./problem { Problem }
import ./range { Cut, Range }
import ./rule { Rule, all_have_good_steps, asks_for, covers }

// Whether some band has this number, and each one that does shows it as the display would.
pub spec fn shows(bands: [Rule], value: F64, display: Display) -> Bool {
  covers(bands, value) and every band in bands {
    if band.range.has(value) { is_alike_at(value, band.display, display) }
  }
}

// Whether each band ends after it starts, and before any later one does.
pub spec fn is_in_order(bands: [Rule]) -> Bool {
  every j in 0..bands.size {
    bands[j].range.is_proper()
      and every i in 0..j { bands[i].range.to.is_at_most(bands[j].range.from) }
  }
}

// Whether the bands stop at the last one's end, and have all the numbers up to there.
spec fn is_filled(bands: [Rule]) -> Bool {
  (every value: F64 {
    covers(bands, value) == (value.is_finite() and end_of(bands).is_above(value))
  }) and every index in 0..bands.size - 1 { bands[index].range.to.is_at_most(start_of_last(bands)) }
}

spec fn start_of_last(bands: [Rule]) -> Cut {
  if bands.last() is some(last) { last.range.from } else { Range.everything().from }
}

// Fails at the first gap or overlap that it comes to, going up the number line.
pub fn bands_for(rules: [Rule], otherwise: Display?) -> List<Rule> fails Problem {
  proved require every rule in rules { rule.range.is_proper() }
  proved require all_have_good_steps(rules, otherwise)

  claim if succeeds and otherwise is none {
    every value: F64 {
      if value.is_finite() { covers(rules, value) }
    }
  }

  claim if succeeds {
    every value: F64, display: Display {
      if asks_for(rules, otherwise, value, display) {
        value.is_finite() and shows(result, value, display)
      }
    }
  }

  claim if succeeds { is_in_order(result) }

  var sorted = without_steps(rules)
  sorted.sort_with((a, b) => not b.range.from.is_at_most(a.range.from))
  prove every rule in sorted { rule.range.is_proper() }
  prove every i in 0..sorted.size {
    every j in i..sorted.size { sorted[i].range.from.is_at_most(sorted[j].range.from) }
  }

  var bands = List<Rule>()
  for at, rule in sorted {
    // The bands so far have no gaps or overlaps.
    invariant is_filled(bands) and is_in_order(bands)
    invariant Range.everything().from.is_at_most(end_of(bands))
      and end_of(bands).is_at_most(Range.everything().to)

    // Since the rules are sorted, those that are left can only overlap the last band.
    invariant every later in sorted[at..] { start_of_last(bands).is_at_most(later.range.from) }
    invariant every done in sorted[..at] {
      every value: F64 {
        if done.range.has(value) { shows(bands, value, done.display) }
      }
    }

    invariant every value: F64 {
      if covers(bands, value) and not covers(sorted, value) {
        otherwise is some(display) and shows(bands, value, display.at(value))
      }
    }

    fill_gap(edit bands, rule.range.from, otherwise)
    add(edit bands, rule)
  }

  fill_gap(edit bands, Range.everything().to, otherwise)
  bands
}

// Returns the position of the band with zero in it.
pub fn center_of(bands: [Rule]) -> Size {
  bands.find_where(band => band.range.has(0)) else panic("the bands have no gaps")
}

// A band on both sides of zero may need its text twice, which can be too much for one code. If so,
// this makes two bands of it: its negative numbers, and then the rest.
pub fn split_if_too_long(take bands: List<Rule>) -> List<Rule> {
  claim if is_in_order(old bands) { is_in_order(result) }
  claim every value: F64, display: Display {
    if shows(old bands, value, display) { shows(result, value, display) }
  }

  center = center_of(bands)
  Rule { range, display } = bands[center]
  if range.has_negatives() and Code.showing(display, range).length() > max_length {
    bands.insert(center, Rule { range: range.and_below(0), display })
    bands[center + 1].range.from = Cut.before(0)
  }

  bands
}

fn end_of(bands: [Rule]) -> Cut {
  if bands.last() is some(last) { last.range.to } else { Range.everything().from }
}

fn fill_gap(edit bands: List<Rule>, until: Cut, otherwise: Display?) fails Problem {
  proved require is_filled(bands) and start_of_last(bands).is_at_most(end_of(bands))
  proved require Range.everything().from.is_at_most(end_of(bands))
  proved require until.is_at_most(Range.everything().to)
  proved require if otherwise is some(display) { display.has_good_steps() }

  range = Range { from: end_of(bands), to: until }
  if range.is_empty() { return }

  display = otherwise else fail :gap(range)
  pieces = pieces_of(range, display)
  for at, piece in pieces {
    invariant is_filled(bands) and start_of_last(bands).is_at_most(end_of(bands))
    invariant if is_in_order(old bands) { is_in_order(bands) }
    invariant end_of(bands) == if at == 0 { range.from } else { pieces[at - 1].range.to }
    invariant every value: F64 {
      if range.from.is_below(value) and end_of(bands).is_above(value) {
        shows(bands, value, display.at(value))
      }
    }

    invariant every value: F64, shown: Display {
      if shows(old bands, value, shown) { shows(bands, value, shown) }
    }

    add(edit bands, piece)
  }
}

// Adds a rule that starts within the last band, or just where it ends.
fn add(edit bands: List<Rule>, rule: Rule) fails Problem {
  proved require is_filled(bands) and rule.range.is_proper()
  proved require start_of_last(bands).is_at_most(rule.range.from)
    and rule.range.from.is_at_most(end_of(bands))

  claim if succeeds { is_filled(bands) }
  claim if succeeds and is_in_order(old bands) { is_in_order(bands) }
  claim if succeeds { start_of_last(bands).is_at_most(rule.range.from) }
  claim if succeeds {
    end_of(bands)
      == if end_of(old bands).is_at_most(rule.range.to) { rule.range.to } else { end_of(old bands) }
  }

  claim if succeeds {
    every value: F64 {
      if rule.range.has(value) { shows(bands, value, rule.display) }
    }
  }

  claim if succeeds {
    every value: F64, display: Display {
      if shows(old bands, value, display) { shows(bands, value, display) }
    }
  }

  if edit bands.last() is some(last) {
    if last.display.agrees_with(rule.display, rule.range) {
      if last.range.to.is_at_most(rule.range.to) { last.range.to = rule.range.to }
      return
    }

    if not last.range.misses(rule.range) { fail :overlap(last.range.intersection(rule.range)) }
  }

  bands.push(rule)
}
