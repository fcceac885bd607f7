// The checks that refuse a caller's rules, in the order that `compile` makes them. Gaps and
// overlaps aren't here, since bands.stet finds those as it merges.

import ./bands { shows }
import ./code { Code, is_short_enough, max_length }
import ./digits { is_writable }
import ./display { Display, has_unstorable_char, is_storable }
import ./problem { Problem }
import ./range { Range }
import ./rule { Rule, all_have_good_steps }
import ./steps { find_fault }

// Whether a workbook can store the display's text, and it adds no second sign to this number.
pub spec fn has_safe_text(display: Display, value: F64) -> Bool {
  opaque

  is_storable(display.prefix)
    and is_storable(display.suffix)
    and (value >= 0 or display.sign == :hidden or not display.look().has_sign_in_text())
}

// Whether this number would get a plus from the display's text, as well as its own sign.
pub spec fn has_plus_on_loss(display: Display, value: F64) -> Bool {
  value < 0 and display.sign != :hidden and display.look().has_plus_in_text()
}

// Whether any mark that this number gets from the display can be stored, and is one sign, even
// with the display's text.
pub spec fn has_good_mark(display: Display, value: F64) -> Bool {
  if value < 0 and display.sign is :mark(mark) {
    is_storable(mark.before)
      and is_storable(mark.after)
      and mark.is_one_sign()
      and if display.sign.simplest() is :mark(_) { display.look().has_room_for(mark) }
  }
}

// Refuses the first rule, in the caller's order, that has a bad range or bad steps.
pub fn check_rules(rules: [Rule], otherwise: Display?) fails Problem {
  claim if succeeds {
    every rule in rules { rule.range.is_proper() }
  }

  claim if succeeds { all_have_good_steps(rules, otherwise) }

  for at, rule in rules {
    invariant every checked in rules[..at] {
      checked.range.is_proper() and checked.display.has_good_steps()
    }

    check_range(rule.range)
    check_steps(rule.display, rule.range)
  }

  if otherwise is some(display) { check_steps(display, none) }
}

// A bound that a spreadsheet rounded would send the numbers next to it to the wrong section.
fn check_range(range: Range) fails Problem {
  all = Range.everything()
  if range.from != all.from and not is_writable(range.from.at) {
    fail :unwritable_bound(range.from.at)
  }

  if range.to != all.to and not is_writable(range.to.at) { fail :unwritable_bound(range.to.at) }
  if range.is_empty() { fail :empty_range(range) }
}

fn check_steps(display: Display, range: Range?) fails Problem {
  claim succeeds == display.has_good_steps()

  if find_fault(display.steps, display.digits, display.label) is some(fault) {
    fail :bad_steps(range, fault)
  }
}

// Refuses the first band whose text can't be stored, or gives a loss a second sign.
pub fn check_text(bands: [Rule]) fails Problem {
  claim if succeeds {
    every value: F64, display: Display {
      if shows(bands, value, display) { has_safe_text(display, value) }
    }
  }

  for band in bands {
    if band.display.has_unstorable_text() { fail :control_character(band.range) }
    if signs_losses(band) and band.display.look().has_sign_in_text() {
      fail :sign_in_text(band.range)
    }
  }
}

// Returns a code for just this band, or refuses the band if that's too long.
pub fn short_code_for(band: Rule) -> Code fails Problem {
  claim if succeeds { result.is_right_for_all(band.range, band.display) }
  claim if succeeds { is_short_enough(result.text()) }

  own = Code.showing(band.display, band.range)
  if own.length() > max_length { fail :too_long(band.range) }
  own
}

// Refuses the first mark that a negative number takes, and that can't be stored or isn't one sign.
// A long mark takes long to judge, so each has to have fitted in a code by now.
pub fn check_marks(bands: [Rule]) fails Problem {
  claim if succeeds {
    every value: F64, display: Display {
      if shows(bands, value, display) { has_good_mark(display, value) }
    }
  }

  for band in bands {
    :mark(mark) = band.display.sign else continue
    if not band.range.has_negatives() { continue }
    if has_unstorable_char(mark.before) or has_unstorable_char(mark.after) {
      fail :control_character(band.range)
    }

    if mark.find_fault() is some(fault) { fail :bad_mark(band.range, fault) }

    // A mark that's spelled like another sign is judged as that sign is, by `check_text` alone.
    if band.display.sign.simplest() is :mark(_) and band.display.look().doubles(mark) {
      fail :sign_in_text(band.range)
    }
  }
}

// Refuses the first band whose text has a plus where the sign of a loss is shown too.
pub fn check_pluses(bands: [Rule]) fails Problem {
  claim if succeeds {
    every value: F64, display: Display {
      if shows(bands, value, display) { not has_plus_on_loss(display, value) }
    }
  }

  for band in bands {
    if signs_losses(band) and band.display.look().has_plus_in_text() {
      fail :plus_in_text(band.range)
    }
  }
}

// Whether the band has negative numbers, and their sign isn't hidden.
fn signs_losses(band: Rule) -> Bool { band.range.has_negatives() and band.display.sign != :hidden }
