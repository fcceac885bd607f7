// Keeps the cell's own code from misleading a viewer that ignores extra rules. That sends a number
// to a section that was meant for others, which could show 5,000,000 as a dash, or -500 as 500.

import ./bands { Rule }
import ./code { Code, parts_by_sign }
import ./display { Display, Look }
import ./range { Range }
import ./section { OwnMinus, Section }

// Whether the section has digits if the display does, and shows a loss as one unless that hides it.
spec fn is_readable(value: F64, display: Display, section: Section, own_minus: OwnMinus) -> Bool {
  (display.digits is none or section.look.digits is not none)
    and (value >= 0 or display.sign == :hidden or shows_as_loss(value, section, own_minus))
}

// Whether a loss gets no plus, and just one sign. It may have none if its digits round to zero.
spec fn shows_as_loss(value: F64, section: Section, own_minus: OwnMinus) -> Bool {
  must_round_to_zero = section.look.digits is some(shown) and value >= -shown.largest_invisible()
  not section.look.has_plus_in_text()
    and section.sign_count(value, own_minus, true) is some(0 | 1)
    and (must_round_to_zero or section.sign_count(value, own_minus, false) == 1)
}

pub spec fn shows_readably(code: Code, value: F64, display: Display) -> Bool {
  index = code.routing.index_for(value)
  is_readable(value, display, code.sections[index], code.routing.own_minus(index))
}

pub spec fn is_never_misread(code: Code, bands: [Rule]) -> Bool {
  every band in bands {
    every value: F64 {
      if value.is_finite() and band.range.has(value) { shows_readably(code, value, band.display) }
    }
  }
}

// Returns the numbers that mustn't go to this section, in ranges that don't cross zero.
pub fn ranges_misread_in(section: Section, own_minus: OwnMinus, bands: [Rule]) -> List<Range> {
  claim every band in bands {
    every value: F64 {
      if value.is_finite() and band.range.has(value) {
        is_readable(value, band.display, section, own_minus)
          or any range in result { range.has(value) }
      }
    }
  }

  lowest = if is_for_gains(section.look, bands) { 0.0 } else { lowest_shown(section, own_minus) }
  var misread = List<Range>()
  for at, band in bands {
    invariant every done in bands[..at] {
      every value: F64 {
        if value.is_finite() and done.range.has(value) {
          is_readable(value, done.display, section, own_minus)
            or any range in misread { range.has(value) }
        }
      }
    }

    losses = band.range.intersection(Range.below(lowest))
    if band.display.digits is not none and section.look.digits is none {
      misread.append(parts_by_sign(band.range))
    } else if band.display.sign != :hidden and not losses.is_empty() {
      misread.push(losses)
    }
  }

  misread
}

// Whether the look has a prefix, a suffix or a color that only numbers above zero were given.
fn is_for_gains(look: Look, bands: [Rule]) -> Bool {
  var has_prefix = look.prefix.is_empty(), has_suffix = look.suffix.is_empty()
  var has_color = look.color is none
  for band in bands {
    if band.range.is_within(Range.above(0)) { continue }
    has_prefix = has_prefix or band.display.prefix == look.prefix
    has_suffix = has_suffix or band.display.suffix == look.suffix
    has_color = has_color or band.display.color == look.color
  }

  not (has_prefix and has_suffix and has_color)
}

// Returns how far down the losses go that the section shows as losses. It's 0 if there are none.
fn lowest_shown(section: Section, own_minus: OwnMinus) -> F64 {
  claim result <= 0
  claim every value: F64 {
    if result <= value < 0 { shows_as_loss(value, section, own_minus) }
  }

  // What looks like a sign in another number's text may not be meant as one, as in "100:-".
  Section { look, sign } = section
  if look.has_sign_in_text() or look.has_plus_in_text() { return 0 }
  if sign is :mark(mark) and (mark.find_fault() is not none or look.doubles(mark)) { return 0 }

  match (own_minus, look.digits) {
    (:added, some(_)) if sign == :unmarked => -F64.infinity()
    (:dropped, _) if sign != :unmarked => -F64.infinity()
    (:dropped, some(digits)) => -digits.largest_invisible()
    else => 0
  }
}

// Whether the code, without any extra rules, sends no number to a section where it's misread.
pub fn avoids_misreading(code: Code, bands: [Rule]) -> Bool {
  claim if result { is_never_misread(code, bands) }

  for index, section in code.sections {
    misread = ranges_misread_in(section, code.routing.own_minus(index), bands)
    if misread.any(range => code.routing.may_send(range, index)) { return false }
  }

  true
}
