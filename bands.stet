// Turns a caller's rules into bands: ranges that cover the number line in order, each as long as it
// can be with one display.

import ./digits { is_writable }
import ./display { Display }
import ./problem { Problem }
import ./range { Cut, Range }

// Asks for the numbers in a range to be shown in one way.
pub data Rule { range: Range, display: Display }

pub fn bands_for(rules: [Rule], otherwise: Display?) -> List<Rule> fails Problem {
  for rule in rules { check_range(rule.range) }

  var bands = List<Rule>()
  for rule in rules.sorted_by(rule => position(rule.range.from)) {
    fill_gap(edit bands, rule.range.from, otherwise)
    add(edit bands, rule)
  }

  fill_gap(edit bands, Range.everything().to, otherwise)
  for band in bands { check_text(band) }
  bands
}

// A key to sort cuts by. Adding 0 turns -0 into 0.
fn position(cut: Cut) -> (F64, Bool) { (cut.at + 0.0, cut.is_after) }

fn end_of(bands: [Rule]) -> Cut {
  if bands.last() is some(last) { last.range.to } else { Range.everything().from }
}

fn fill_gap(edit bands: List<Rule>, until: Cut, otherwise: Display?) fails Problem {
  range = Range { from: end_of(bands), to: until }
  if range.is_empty() { return }
  add(edit bands, Rule { range, display: otherwise else fail :gap(range) })
}

// Adds a rule that starts within the last band, or just where it ends.
fn add(edit bands: List<Rule>, rule: Rule) fails Problem {
  if edit bands.last() is some(last) {
    if last.display.agrees_with(rule.display, rule.range) {
      if last.range.to.is_at_most(rule.range.to) { last.range.to = rule.range.to }
      return
    }

    if not last.range.misses(rule.range) { fail :overlap(last.range.intersection(rule.range)) }
  }

  bands.push(rule)
}

// A bound that a spreadsheet rounded would send the numbers next to it to the wrong section.
fn check_range(range: Range) fails Problem {
  all = Range.everything()
  if range.from != all.from and not is_writable(range.from.at) {
    fail :unwritable_bound(range.from.at)
  }

  if range.to != all.to and not is_writable(range.to.at) { fail :unwritable_bound(range.to.at) }
  if range.is_empty() { fail :empty_range(range) }
}

fn check_text(band: Rule) fails Problem {
  if band.display.has_control_character() { fail :control_character(band.range) }
  if band.range.has_negatives()
      and band.display.sign != :hidden
      and band.display.has_sign_in_text() {
    fail :sign_in_text(band.range)
  }
}
