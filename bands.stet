// Merges a caller's rules into bands: ranges that cover the number line in order, each as long as
// it can be with one style.

import ./code { Code, max_length }
import ./display { Display }
import ./pieces { pieces_of, without_steps }
import ./problem { Problem }
import ./range { Cut, Range }
import ./rule { Rule, all_have_good_steps, asks_for, covers }
import ./style { Style, is_alike_at }

// A range whose numbers are all shown in one style. Unlike a rule, it has no steps.
pub data Band { range: Range, style: Style }

pub spec fn has_band(bands: [Band], value: F64) -> Bool {
  any band in bands { band.range.has(value) }
}

// Whether some band has this number, and each one that does shows it in this style.
pub spec fn shows(bands: [Band], value: F64, style: Style) -> Bool {
  has_band(bands, value) and every band in bands {
    if band.range.has(value) { is_alike_at(value, band.style, style) }
  }
}

// Whether each band ends after it starts, and before any later one does.
pub spec fn is_in_order(bands: [Band]) -> Bool {
  every j in 0..bands.size {
    bands[j].range.is_proper()
      and every i in 0..j { bands[i].range.to.is_at_most(bands[j].range.from) }
  }
}

// Whether the bands stop at the last one's end, and have all the numbers up to there.
spec fn is_filled(bands: [Band]) -> Bool {
  (every value: F64 {
    has_band(bands, value) == (value.is_finite() and end_of(bands).is_above(value))
  }) and every index in 0..bands.size - 1 { bands[index].range.to.is_at_most(start_of_last(bands)) }
}

spec fn start_of_last(bands: [Band]) -> Cut {
  if bands.last() is some(last) { last.range.from } else { Range.everything().from }
}

// Fails at the first gap or overlap that it comes to, going up the number line.
pub fn bands_for(rules: [Rule], otherwise: Display?) -> List<Band> fails Problem {
  proved require every rule in rules { rule.range.is_proper() }
  proved require all_have_good_steps(rules, otherwise)

  claim if succeeds and otherwise is none {
    every value: F64 {
      if value.is_finite() { covers(rules, value) }
    }
  }

  claim if succeeds {
    every value: F64, style: Style {
      if asks_for(rules, otherwise, value, style) {
        value.is_finite() and shows(result, value, style)
      }
    }
  }

  claim if succeeds { is_in_order(result) }

  var sorted = without_steps(rules)
  sorted.sort_with((a, b) => not b.range.from.is_at_most(a.range.from))
  prove every piece in sorted { piece.range.is_proper() }
  prove every i in 0..sorted.size {
    every j in i..sorted.size { sorted[i].range.from.is_at_most(sorted[j].range.from) }
  }

  var bands = List<Band>()
  for at, piece in sorted {
    // The bands so far have no gaps or overlaps.
    invariant is_filled(bands) and is_in_order(bands)
    invariant Range.everything().from.is_at_most(end_of(bands))
      and end_of(bands).is_at_most(Range.everything().to)

    // Since the pieces are sorted, those that are left can only overlap the last band.
    invariant every later in sorted[at..] { start_of_last(bands).is_at_most(later.range.from) }
    invariant every done in sorted[..at] {
      every value: F64 {
        if done.range.has(value) { shows(bands, value, done.style) }
      }
    }

    invariant every value: F64 {
      if has_band(bands, value) and not has_band(sorted, value) { otherwise is not none }
    }

    invariant every value: F64, style: Style {
      if has_band(bands, value) and not has_band(sorted, value) {
        if otherwise is some(display) and display.at(value) == style { shows(bands, value, style) }
      }
    }

    fill_gap(edit bands, piece.range.from, otherwise)
    add(edit bands, piece)
  }

  fill_gap(edit bands, Range.everything().to, otherwise)
  bands
}

// Returns the position of the band with zero in it.
pub fn center_of(bands: [Band]) -> Size {
  bands.find_where(band => band.range.has(0)) else panic("the bands have no gaps")
}

// A band on both sides of zero may need its text twice, which can be too much for one code. If so,
// this makes two bands of it: its negative numbers, and then the rest.
pub fn split_if_too_long(edit bands: List<Band>) {
  claim if is_in_order(old bands) { is_in_order(bands) }
  claim every value: F64, style: Style {
    if shows(old bands, value, style) { shows(bands, value, style) }
  }

  center = center_of(bands)
  Band { range, style } = bands[center]
  if range.has_negatives() and Code.showing(style, range).length() > max_length {
    bands.insert(center, Band { range: range.and_below(0), style })
    bands[center + 1].range.from = Cut.before(0)
  }
}

fn end_of(bands: [Band]) -> Cut {
  if bands.last() is some(last) { last.range.to } else { Range.everything().from }
}

fn fill_gap(edit bands: List<Band>, until: Cut, otherwise: Display?) fails Problem {
  proved require is_filled(bands) and start_of_last(bands).is_at_most(end_of(bands))
  proved require Range.everything().from.is_at_most(end_of(bands))
  proved require until.is_at_most(Range.everything().to)
  proved require if otherwise is some(display) { display.has_good_steps() }

  range = Range { from: end_of(bands), to: until }
  if range.is_empty() { return }

  display = otherwise else fail :gap(range)
  pieces = pieces_of(range, display)
  for at, piece in pieces {
    invariant is_filled(bands) and start_of_last(bands).is_at_most(end_of(bands))
    invariant end_of(bands) == if at == 0 { range.from } else { pieces[at - 1].range.to }
    invariant every value: F64 {
      if range.from.is_below(value) and end_of(bands).is_above(value) {
        shows(bands, value, display.at(value))
      }
    }

    invariant every value: F64, shown: Style {
      if shows(old bands, value, shown) { shows(bands, value, shown) }
    }

    add(edit bands, piece)
  }
}

// Adds a piece that starts within the last band, or just where it ends.
fn add(edit bands: List<Band>, piece: Band) fails Problem {
  proved require is_filled(bands) and piece.range.is_proper()
  proved require start_of_last(bands).is_at_most(piece.range.from)
    and piece.range.from.is_at_most(end_of(bands))

  claim if succeeds { is_filled(bands) }
  claim if succeeds and is_in_order(old bands) { is_in_order(bands) }
  claim if succeeds { start_of_last(bands).is_at_most(piece.range.from) }
  claim if succeeds {
    end_of(bands)
      == if end_of(old bands).is_at_most(piece.range.to) {
        piece.range.to
      } else {
        end_of(old bands)
      }
  }

  claim if succeeds {
    every value: F64 {
      if piece.range.has(value) { shows(bands, value, piece.style) }
    }
  }

  claim if succeeds {
    every value: F64, style: Style {
      if shows(old bands, value, style) { shows(bands, value, style) }
    }
  }

  if edit bands.last() is some(last) {
    if last.style.agrees_with(piece.style, piece.range) {
      if last.range.to.is_at_most(piece.range.to) { last.range.to = piece.range.to }
      return
    }

    if not last.range.misses(piece.range) { fail :overlap(last.range.intersection(piece.range)) }
  }

  bands.push(piece)
}
