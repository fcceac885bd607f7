// What the cell's own code may show alone, in a viewer that ignores extra rules. That sends a
// number to a section that was meant for others, which could show 5,000,000 as a dash, -500 as 500,
// or 12 as $0.0K. Throughout, `stepped` has each of the caller's displays that has steps.

import ./bands { Band }
import ./code { Code, parts_by_sign }
import ./display { Display }
import ./look { Look }
import ./range { Range }
import ./section { OwnMinus, Section }

// Whether the section misleads nobody about a number of this band. It has digits if the band does,
// shows a loss as one unless the band hides that, and isn't a step that the number hasn't reached.
spec fn may_show(
  section: Section,
  own_minus: OwnMinus,
  value: F64,
  band: Band,
  is_too_small: Bool,
) -> Bool {
  (band.style.look.digits is none or section.look.digits is not none)
    and (value >= 0 or band.style.sign == :hidden or section.shows_as_loss(value, own_minus))
    and (band.style.look == section.look or not is_too_small)
}

spec fn is_unreached_step(look: Look, value: F64, stepped: [Display]) -> Bool {
  any display in stepped { display.is_unreached(look, value) }
}

// Whether the code sends every number to a section that may show it.
pub spec fn misleads_nobody(code: Code, bands: [Band], stepped: [Display]) -> Bool {
  every band in bands {
    every value: F64 {
      index = code.routing.index_for(value)
      section = code.sections[index]
      if value.is_finite() and band.range.has(value) {
        is_too_small = is_unreached_step(section.look, value, stepped)
        may_show(section, code.routing.own_minus(index), value, band, is_too_small)
      }
    }
  }
}

// Checks a whole code. The search uses `ranges_barred_from` itself, to pass over bad sections.
pub fn is_safe_alone(code: Code, bands: [Band], stepped: [Display]) -> Bool {
  claim if result { misleads_nobody(code, bands, stepped) }

  for index, section in code.sections {
    too_small = too_small_for(section.look, stepped)
    barred = ranges_barred_from(section, code.routing.own_minus(index), bands, too_small)
    if barred.any(range => code.routing.may_send(range, index)) { return false }
  }

  true
}

// Returns the numbers that mustn't go to this section, in ranges that don't cross zero.
// `too_small` comes from `too_small_for`, which the search only has to ask once for each look.
pub fn ranges_barred_from(
  section: Section,
  own_minus: OwnMinus,
  bands: [Band],
  too_small: Range?,
) -> List<Range> {
  claim every band in bands {
    every value: F64 {
      if value.is_finite() and band.range.has(value) {
        may_show(section, own_minus, value, band, too_small?.has(value) else false)
          or any range in result { range.has(value) }
      }
    }
  }

  look = section.look
  lowest = if is_for_gains(look, bands) { 0.0 } else { lowest_loss_shown(section, own_minus) }
  var barred = List<Range>()
  for at, band in bands {
    invariant every done in bands[..at] {
      every value: F64 {
        if value.is_finite() and done.range.has(value) {
          may_show(section, own_minus, value, done, too_small?.has(value) else false)
            or any range in barred { range.has(value) }
        }
      }
    }

    if band.style.look.digits is not none and look.digits is none {
      barred.append(parts_by_sign(band.range))
      continue
    }

    losses = band.range.intersection(Range.below(lowest))
    if band.style.sign != :hidden and not losses.is_empty() { barred.push(losses) }

    if too_small is some(small) and not band.range.misses(small) and band.style.look != look {
      barred.append(parts_by_sign(band.range.intersection(small)))
    }
  }

  barred
}

// Whether the look has a prefix, a suffix or a color that only numbers above zero were given.
fn is_for_gains(look: Look, bands: [Band]) -> Bool {
  var has_prefix = look.prefix.is_empty(), has_suffix = look.suffix.is_empty()
  var has_color = look.color is none
  for band in bands {
    if band.range.is_within(Range.above(0)) { continue }
    has_prefix = has_prefix or band.style.look.prefix == look.prefix
    has_suffix = has_suffix or band.style.look.suffix == look.suffix
    has_color = has_color or band.style.look.color == look.color
  }

  not (has_prefix and has_suffix and has_color)
}

// Returns how far down the losses go that the section shows as losses. It's 0 if there are none.
fn lowest_loss_shown(section: Section, own_minus: OwnMinus) -> F64 {
  claim result <= 0
  claim every value: F64 {
    if result <= value < 0 { section.shows_as_loss(value, own_minus) }
  }

  // What looks like a sign in another number's text may not be meant as one, as in "100:-".
  Section { look, sign } = section
  if look.has_sign_in_text() or look.has_plus_in_text() { return 0 }
  if sign is :mark(mark) and (mark.find_fault() is not none or look.doubles(mark)) { return 0 }

  match (own_minus, look.digits) {
    (:added, some(_)) if sign == :unmarked => -F64.infinity()
    (:dropped, _) if sign != :unmarked => -F64.infinity()
    (:dropped, some(digits)) => -digits.largest_invisible()
    else => 0
  }
}

// Returns the numbers that haven't reached this look, if it's a step of some display.
pub fn too_small_for(look: Look, stepped: [Display]) -> Range? {
  claim every value: F64 {
    if value.is_finite() and is_unreached_step(look, value, stepped) {
      result is some(range) and range.has(value)
    }
  }

  var largest: F64? = none
  for at, display in stepped {
    invariant every value: F64 {
      if value.is_finite() and is_unreached_step(look, value, stepped[..at]) {
        largest is some(size) and value.abs() <= size
      }
    }

    invariant if largest is some(size) { size > 0 }

    size = display.largest_before_look(look) else continue
    if largest is some(known) and size <= known { continue }
    largest = size
  }

  limit = try largest
  Range.at_least(-limit).and_at_most(limit)
}
