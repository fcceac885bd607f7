// The checks that refuse a caller's rules, in the order that `compile` makes them. Gaps and
// overlaps aren't here, since bands.stet finds those as it merges.

import ./bands { Band, shows }
import ./code { Code, is_short_enough, max_length }
import ./digits { is_writable }
import ./display { Display }
import ./problem { Problem }
import ./range { Range }
import ./rule { Rule, all_have_good_steps }
import ./steps { find_fault }
import ./storable { has_unstorable_char, is_storable }
import ./style { Style }

// Whether a workbook can store the style's text, and it adds no second sign to this number.
pub spec fn has_safe_text(style: Style, value: F64) -> Bool {
  opaque

  is_storable(style.look.prefix)
    and is_storable(style.look.suffix)
    and (value >= 0 or style.sign == :hidden or not style.look.has_sign_in_text())
}

// Whether this number would get a plus from the style's text, as well as its own sign.
pub spec fn has_plus_on_loss(style: Style, value: F64) -> Bool {
  value < 0 and style.sign != :hidden and style.look.has_plus_in_text()
}

// Whether any mark that this number gets from the style can be stored, and is one sign, even
// with the style's text.
pub spec fn has_good_mark(style: Style, value: F64) -> Bool {
  if value < 0 and style.sign is :mark(mark) {
    is_storable(mark.before)
      and is_storable(mark.after)
      and mark.is_one_sign()
      and if style.sign.simplest() is :mark(_) { style.look.has_room_for(mark) }
  }
}

// Refuses the first rule, in the caller's order, that has a bad range or bad steps.
pub fn check_rules(rules: [Rule], otherwise: Display?) fails Problem {
  claim if succeeds {
    every rule in rules { rule.range.is_proper() }
  }

  claim if succeeds { all_have_good_steps(rules, otherwise) }

  for at, rule in rules {
    invariant every checked in rules[..at] {
      checked.range.is_proper() and checked.display.has_good_steps()
    }

    check_range(rule.range)
    check_steps(rule.display, rule.range)
  }

  if otherwise is some(display) { check_steps(display, none) }
}

// A bound that a spreadsheet rounded would send the numbers next to it to the wrong section.
fn check_range(range: Range) fails Problem {
  all = Range.everything()
  if range.from != all.from and not is_writable(range.from.at) {
    fail :unwritable_bound(range.from.at)
  }

  if range.to != all.to and not is_writable(range.to.at) { fail :unwritable_bound(range.to.at) }
  if range.is_empty() { fail :empty_range(range) }
}

fn check_steps(display: Display, range: Range?) fails Problem {
  claim succeeds == display.has_good_steps()

  if find_fault(display.steps, display.digits, display.label) is some(fault) {
    fail :bad_steps(range, fault)
  }
}

// Refuses the first band whose text can't be stored, or gives a loss a second sign.
pub fn check_text(bands: [Band]) fails Problem {
  claim if succeeds {
    every value: F64, style: Style {
      if shows(bands, value, style) { has_safe_text(style, value) }
    }
  }

  for band in bands {
    look = band.style.look
    check_stored(look.prefix, look.suffix, band.range)
    if signs_losses(band) and look.has_sign_in_text() { fail :sign_in_text(band.range) }
  }
}

// Returns a code for just this band, or refuses the band if that's too long.
pub fn short_code_for(band: Band) -> Code fails Problem {
  claim if succeeds { result.is_right_for_all(band.range, band.style) }
  claim if succeeds { is_short_enough(result.text()) }

  own = Code.showing(band.style, band.range)
  if own.length() > max_length { fail :too_long(band.range) }
  own
}

// Refuses the first mark that a negative number takes, and that can't be stored or isn't one sign.
// A long mark takes long to judge, so each has to have fitted in a code by now.
pub fn check_marks(bands: [Band]) fails Problem {
  claim if succeeds {
    every value: F64, style: Style {
      if shows(bands, value, style) { has_good_mark(style, value) }
    }
  }

  for band in bands {
    :mark(mark) = band.style.sign else continue
    if not band.range.has_negatives() { continue }
    check_stored(mark.before, mark.after, band.range)
    if mark.find_fault() is some(fault) { fail :bad_mark(band.range, fault) }

    // A mark that's spelled like another sign is judged as that sign is, by `check_text` alone.
    if band.style.sign.simplest() is :mark(_) and band.style.look.doubles(mark) {
      fail :sign_in_text(band.range)
    }
  }
}

// Refuses the first band whose text has a plus where the sign of a loss is shown too.
pub fn check_pluses(bands: [Band]) fails Problem {
  claim if succeeds {
    every value: F64, style: Style {
      if shows(bands, value, style) { not has_plus_on_loss(style, value) }
    }
  }

  for at, band in bands {
    if not (signs_losses(band) and band.style.look.has_plus_in_text()) { continue }

    // Like `check_text`, this names all of a band that's split at zero. Only its two halves can be
    // neighbors with the same style.
    var range = band.range
    if bands.get(at + 1) is some(next) and next.style == band.style { range.to = next.range.to }
    fail :plus_in_text(range)
  }
}

fn check_stored(before: Str, after: Str, range: Range) fails Problem {
  claim succeeds == (is_storable(before) and is_storable(after))

  if has_unstorable_char(before) or has_unstorable_char(after) { fail :control_character(range) }
}

// Whether the band has negative numbers, and their sign isn't hidden.
fn signs_losses(band: Band) -> Bool { band.range.has_negatives() and band.style.sign != :hidden }
