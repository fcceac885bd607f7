// Turns a caller's rules into bands: ranges that cover the number line in order, each as long as it
// can be with one display. Steps are written out on the way, so no band's display has any.

import ./digits { is_writable }
import ./display { Display, has_unstorable_char, is_alike_at, is_storable }
import ./problem { Problem }
import ./range { Cut, Range }
import ./steps { find_fault }

// Asks for the numbers in a range to be shown in one way.
pub data Rule { range: Range, display: Display }

pub spec fn covers(rules: [Rule], value: F64) -> Bool {
  any rule in rules { rule.range.has(value) }
}

// Whether the caller asked for this number to be shown by this display, once its step is written
// out.
pub spec fn asks_for(rules: [Rule], otherwise: Display?, value: F64, display: Display) -> Bool {
  if covers(rules, value) {
    any rule in rules { rule.range.has(value) and rule.display.at(value) == display }
  } else {
    value.is_finite() and otherwise is some(other) and other.at(value) == display
  }
}

pub spec fn all_have_good_steps(rules: [Rule], otherwise: Display?) -> Bool {
  (every rule in rules { rule.display.has_good_steps() })
    and if otherwise is some(display) { display.has_good_steps() }
}

// Returns each of the caller's displays that has steps.
pub fn displays_with_steps(rules: [Rule], otherwise: Display?) -> List<Display> {
  claim every rule in rules { rule.display.steps.is_empty() or result.has(rule.display) }
  claim if otherwise is some(display) { display.steps.is_empty() or result.has(display) }

  var stepped = List<Display>()
  for rule in rules {
    if not rule.display.steps.is_empty() { stepped.push(rule.display) }
  }

  if otherwise is some(display) and not display.steps.is_empty() { stepped.push(display) }
  stepped
}

// Whether some band has this number, and each one that does shows it as the display would.
pub spec fn shows(bands: [Rule], value: F64, display: Display) -> Bool {
  covers(bands, value) and every band in bands {
    if band.range.has(value) { is_alike_at(value, band.display, display) }
  }
}

// Whether a workbook can store the display's text, and it adds no second sign to this number.
pub spec fn has_safe_text(display: Display, value: F64) -> Bool {
  opaque

  is_storable(display.prefix)
    and is_storable(display.suffix)
    and (value >= 0 or display.sign == :hidden or not display.look().has_sign_in_text())
}

// Whether this number would get a plus from the display's text, as well as its own sign.
pub spec fn has_plus_on_loss(display: Display, value: F64) -> Bool {
  value < 0 and display.sign != :hidden and display.look().has_plus_in_text()
}

// Whether any mark that this number gets from the display can be stored, and is one sign, even
// with the display's text.
pub spec fn has_good_mark(display: Display, value: F64) -> Bool {
  if value < 0 and display.sign is :mark(mark) {
    is_storable(mark.before)
      and is_storable(mark.after)
      and mark.is_one_sign()
      and if display.sign.simplest() is :mark(_) { display.look().has_room_for(mark) }
  }
}

// Whether each band ends after it starts, and before any later one does.
pub spec fn is_in_order(bands: [Rule]) -> Bool {
  every j in 0..bands.size {
    bands[j].range.is_proper()
      and every i in 0..j { bands[i].range.to.is_at_most(bands[j].range.from) }
  }
}

// Whether the bands stop at the last one's end, and have all the numbers up to there.
spec fn is_filled(bands: [Rule]) -> Bool {
  (every value: F64 {
    covers(bands, value) == (value.is_finite() and end_of(bands).is_above(value))
  }) and every index in 0..bands.size - 1 { bands[index].range.to.is_at_most(start_of_last(bands)) }
}

spec fn start_of_last(bands: [Rule]) -> Cut {
  if bands.last() is some(last) { last.range.from } else { Range.everything().from }
}

pub fn bands_for(rules: [Rule], otherwise: Display?) -> List<Rule> fails Problem {
  claim if succeeds and otherwise is none {
    every value: F64 {
      if value.is_finite() { covers(rules, value) }
    }
  }

  claim if succeeds {
    every value: F64, display: Display {
      if asks_for(rules, otherwise, value, display) {
        value.is_finite() and shows(result, value, display)
      }
    }
  }

  claim if succeeds {
    every value: F64, display: Display {
      if asks_for(rules, otherwise, value, display) { has_safe_text(display, value) }
    }
  }

  claim if succeeds { is_in_order(result) }
  claim if succeeds { all_have_good_steps(rules, otherwise) }

  for at, rule in rules {
    invariant every checked in rules[..at] {
      checked.range.is_proper() and checked.display.has_good_steps()
    }

    check_range(rule.range)
    check_steps(rule.display, rule.range)
  }

  if otherwise is some(display) { check_steps(display, none) }

  var sorted = without_steps(rules)
  sorted.sort_with((a, b) => not b.range.from.is_at_most(a.range.from))
  prove every rule in sorted { rule.range.is_proper() }
  prove every i in 0..sorted.size {
    every j in i..sorted.size { sorted[i].range.from.is_at_most(sorted[j].range.from) }
  }

  var bands = List<Rule>()
  for at, rule in sorted {
    // The bands so far have no gaps or overlaps.
    invariant is_filled(bands) and is_in_order(bands)
    invariant Range.everything().from.is_at_most(end_of(bands))
      and end_of(bands).is_at_most(Range.everything().to)

    // Since the rules are sorted, those that are left can only overlap the last band.
    invariant every later in sorted[at..] { start_of_last(bands).is_at_most(later.range.from) }
    invariant every done in sorted[..at] {
      every value: F64 {
        if done.range.has(value) { shows(bands, value, done.display) }
      }
    }

    invariant every value: F64 {
      if covers(bands, value) and not covers(sorted, value) {
        otherwise is some(display) and shows(bands, value, display.at(value))
      }
    }

    fill_gap(edit bands, rule.range.from, otherwise)
    add(edit bands, rule)
  }

  fill_gap(edit bands, Range.everything().to, otherwise)
  for at, band in bands {
    // Without this, the proof about safe text takes a long search.
    invariant every done in bands[..at] { is_checked(done) }

    check_text(band)
  }

  bands
}

// Returns the range of the first band whose text has a plus where the sign of a loss is shown too.
pub fn find_plus_on_loss(bands: [Rule]) -> Range? {
  claim if result is none {
    every value: F64, display: Display {
      if shows(bands, value, display) { not has_plus_on_loss(display, value) }
    }
  }

  for band in bands {
    if band.signs_negatives() and band.display.look().has_plus_in_text() { return band.range }
  }

  none
}

// Refuses the first mark that a negative number takes, and that can't be stored or isn't one sign.
pub fn check_marks(bands: [Rule]) fails Problem {
  claim if succeeds {
    every value: F64, display: Display {
      if shows(bands, value, display) { has_good_mark(display, value) }
    }
  }

  for band in bands {
    :mark(mark) = band.display.sign else continue
    if not band.range.has_negatives() { continue }
    if has_unstorable_char(mark.before) or has_unstorable_char(mark.after) {
      fail :control_character(band.range)
    }

    if mark.find_fault() is some(fault) { fail :bad_mark(band.range, fault) }

    // A mark that's spelled like another sign is judged as that sign is, by `check_text` alone.
    if band.display.sign.simplest() is :mark(_) and band.display.look().doubles(mark) {
      fail :sign_in_text(band.range)
    }
  }
}

// Makes two bands of the one at `center`: its negative numbers, and then the rest.
pub fn split_at_zero(edit bands: List<Rule>, center: Size) {
  proved require center < bands.size
  proved require bands[center].range.has_negatives() and bands[center].range.has(0)

  claim if is_in_order(old bands) { is_in_order(bands) }
  claim every value: F64, display: Display {
    if shows(old bands, value, display) { shows(bands, value, display) }
  }

  Rule { range, display } = bands[center]
  bands.insert(center, Rule { range: range.and_below(0), display })
  bands[center + 1].range.from = Cut.before(0)
}

fn end_of(bands: [Rule]) -> Cut {
  if bands.last() is some(last) { last.range.to } else { Range.everything().from }
}

fn fill_gap(edit bands: List<Rule>, until: Cut, otherwise: Display?) fails Problem {
  proved require is_filled(bands) and start_of_last(bands).is_at_most(end_of(bands))
  proved require Range.everything().from.is_at_most(end_of(bands))
  proved require until.is_at_most(Range.everything().to)
  proved require if otherwise is some(display) { display.has_good_steps() }

  range = Range { from: end_of(bands), to: until }
  if range.is_empty() { return }

  display = otherwise else fail :gap(range)
  pieces = pieces_of(range, display)
  for at, piece in pieces {
    invariant is_filled(bands) and start_of_last(bands).is_at_most(end_of(bands))
    invariant if is_in_order(old bands) { is_in_order(bands) }
    invariant end_of(bands) == if at == 0 { range.from } else { pieces[at - 1].range.to }
    invariant every value: F64 {
      if range.from.is_below(value) and end_of(bands).is_above(value) {
        shows(bands, value, display.at(value))
      }
    }

    invariant every value: F64, shown: Display {
      if shows(old bands, value, shown) { shows(bands, value, shown) }
    }

    add(edit bands, piece)
  }
}

// Returns the rules that a caller would write by hand, with one for each step on each side of zero.
fn without_steps(rules: [Rule]) -> List<Rule> {
  proved require every rule in rules { rule.range.is_proper() and rule.display.has_good_steps() }

  claim every piece in result { piece.range.is_proper() }
  claim stand_for(result, rules)

  var pieces = List<Rule>()
  for at, rule in rules {
    invariant every piece in pieces { piece.range.is_proper() }
    invariant stand_for(pieces, rules[..at])

    pieces.append(pieces_of(rule.range, rule.display))
  }

  pieces
}

// Whether the pieces have just the rules' numbers, and ask for all that the rules do.
spec fn stand_for(pieces: [Rule], rules: [Rule]) -> Bool {
  (every value: F64 {
    if covers(pieces, value) { covers(rules, value) }
  })
    and every rule in rules {
      every value: F64 {
        if rule.range.has(value) {
          any piece in pieces {
            piece.range.has(value) and piece.display == rule.display.at(value)
          }
        }
      }
    }
}

// Whether the pieces follow one another from the range's start to its end, and each has the display
// that's asked for all of its numbers.
spec fn divide(pieces: [Rule], range: Range, display: Display) -> Bool {
  range.to == (if pieces.last() is some(last) { last.range.to } else { range.from })
    and (every at, piece in pieces {
      piece.range.is_proper()
        and piece.range.is_within(range)
        and piece.range.from == if at == 0 { range.from } else { pieces[at - 1].range.to }
    })
    and (every value: F64 {
      if range.has(value) { covers(pieces, value) }
    })
    and every piece in pieces {
      every value: F64 {
        if piece.range.has(value) { piece.display == display.at(value) }
      }
    }
}

// Returns a rule for each piece of the range that takes one step, from its lowest numbers up.
fn pieces_of(range: Range, display: Display) -> List<Rule> {
  proved require range.is_proper() and display.has_good_steps()

  claim divide(result, range, display)

  var pieces = List<Rule>(), from = range.from
  for position in -display.steps.size..display.steps.size + 1 {
    invariant range.from.is_at_most(from) and from.is_at_most(range.to)
    invariant divide(pieces, Range { ..range, to: from }, display)
    invariant position == -display.steps.size
      or range.to.is_at_most(from)
      or end_at(display, position - 1).is_at_most(from)

    rest = Range { from, to: range.to }
    piece = rest.intersection(Range { from, to: end_at(display, position) })
    if piece.is_empty() { continue }
    prove every value: F64 {
      if piece.has(value) { display.at(value) == display.written_out(position.abs()) }
    } by {
      if piece.has(value) { position_is_level(display, position, value) }
    }

    pieces.push(Rule { range: piece, display: display.written_out(position.abs()) })
    from = piece.to
  }

  pieces
}

// A number takes the step of the position that it lies in.
proof fn position_is_level(display: Display, position: Int, value: F64) {
  require display.has_good_steps(), value.is_finite()
  require -display.steps.size <= position <= display.steps.size
  require end_at(display, position).is_above(value)
  require position == -display.steps.size or end_at(display, position - 1).is_below(value)

  claim display.last_reached(display.steps.size, value) == position.abs()
}

// Where the numbers at a position end. Gains that have reached n steps are at n, and losses at -n.
fn end_at(display: Display, position: Int) -> Cut {
  if position < 0 { return Cut.before(-display.largest_before(-position - 1)) }
  if position == display.steps.size { return Range.everything().to }
  Cut.after(display.largest_before(position))
}

// Adds a rule that starts within the last band, or just where it ends.
fn add(edit bands: List<Rule>, rule: Rule) fails Problem {
  proved require is_filled(bands) and rule.range.is_proper()
  proved require start_of_last(bands).is_at_most(rule.range.from)
    and rule.range.from.is_at_most(end_of(bands))

  claim if succeeds { is_filled(bands) }
  claim if succeeds and is_in_order(old bands) { is_in_order(bands) }
  claim if succeeds { start_of_last(bands).is_at_most(rule.range.from) }
  claim if succeeds {
    end_of(bands)
      == if end_of(old bands).is_at_most(rule.range.to) { rule.range.to } else { end_of(old bands) }
  }

  claim if succeeds {
    every value: F64 {
      if rule.range.has(value) { shows(bands, value, rule.display) }
    }
  }

  claim if succeeds {
    every value: F64, display: Display {
      if shows(old bands, value, display) { shows(bands, value, display) }
    }
  }

  if edit bands.last() is some(last) {
    if last.display.agrees_with(rule.display, rule.range) {
      if last.range.to.is_at_most(rule.range.to) { last.range.to = rule.range.to }
      return
    }

    if not last.range.misses(rule.range) { fail :overlap(last.range.intersection(rule.range)) }
  }

  bands.push(rule)
}

// A bound that a spreadsheet rounded would send the numbers next to it to the wrong section.
fn check_range(range: Range) fails Problem {
  all = Range.everything()
  if range.from != all.from and not is_writable(range.from.at) {
    fail :unwritable_bound(range.from.at)
  }

  if range.to != all.to and not is_writable(range.to.at) { fail :unwritable_bound(range.to.at) }
  if range.is_empty() { fail :empty_range(range) }
}

fn check_steps(display: Display, range: Range?) fails Problem {
  claim succeeds == display.has_good_steps()

  if find_fault(display.steps, display.digits, display.label) is some(fault) {
    fail :bad_steps(range, fault)
  }
}

// Whether the text is safe in every display that this band stands for.
spec fn is_checked(band: Rule) -> Bool {
  every value: F64, display: Display {
    if band.range.has(value) and is_alike_at(value, band.display, display) {
      has_safe_text(display, value)
    }
  }
}

fn check_text(band: Rule) fails Problem {
  claim if succeeds { is_checked(band) }

  if band.display.has_unstorable_text() { fail :control_character(band.range) }
  if band.signs_negatives() and band.display.look().has_sign_in_text() {
    fail :sign_in_text(band.range)
  }
}

// Whether the range has negative numbers, and their sign isn't hidden.
fn Rule.signs_negatives(self) -> Bool { @range.has_negatives() and @display.sign != :hidden }
