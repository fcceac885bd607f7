// Keeps the cell's own code from showing a number in a step that it hasn't reached. A viewer that
// ignores extra rules would otherwise show 12 as $0.0K.

import ./bands { Rule }
import ./code { Code, parts_by_sign }
import ./display { Display, Look }
import ./range { Range }

// Returns each of the caller's displays that has steps.
pub fn displays_with_steps(rules: [Rule], otherwise: Display?) -> List<Display> {
  claim every rule in rules { rule.display.steps.is_empty() or result.has(rule.display) }
  claim if otherwise is some(display) { display.steps.is_empty() or result.has(display) }

  var stepped = List<Display>()
  for rule in rules {
    if not rule.display.steps.is_empty() { stepped.push(rule.display) }
  }

  if otherwise is some(display) and not display.steps.is_empty() { stepped.push(display) }
  stepped
}

// Whether the look is a step that this number hasn't reached, and its band asks for another.
spec fn is_barred(value: F64, look: Look, bands: [Rule], stepped: [Display]) -> Bool {
  value.is_finite()
    and (any band in bands { band.range.has(value) and band.display.look() != look })
    and any display in stepped { display.is_unreached(look, value) }
}

pub spec fn is_never_early(code: Code, bands: [Rule], stepped: [Display]) -> Bool {
  every value: F64 { not is_barred(value, code.look_for(value), bands, stepped) }
}

// Returns the numbers that mustn't be shown in this look: those that haven't reached a step that
// has it, and whose own band doesn't. The ranges are in order, and none crosses zero.
pub fn ranges_barred_from(look: Look, bands: [Rule], stepped: [Display]) -> List<Range> {
  claim every value: F64 {
    if is_barred(value, look, bands, stepped) {
      any range in result { range.has(value) }
    }
  }

  var largest: F64? = none
  for at, display in stepped {
    invariant every value: F64 {
      if value.is_finite() and any done in stepped[..at] { done.is_unreached(look, value) } {
        largest is some(size) and value.abs() <= size
      }
    }

    invariant if largest is some(size) { size > 0 }

    size = display.largest_before_look(look) else continue
    if largest is some(known) and size <= known { continue }
    largest = size
  }

  limit = largest else return []
  too_small = Range.at_least(-limit).and_at_most(limit)

  var barred = List<Range>()
  for at, band in bands {
    invariant every value: F64 {
      if is_barred(value, look, bands[..at], stepped) {
        any range in barred { range.has(value) }
      }
    }

    if band.range.misses(too_small) or band.display.look() == look { continue }
    barred.append(parts_by_sign(band.range.intersection(too_small)))
  }

  barred
}

// Whether the code, without any extra rules, sends no number to a look that it's barred from.
pub fn avoids_unreached_steps(code: Code, bands: [Rule], stepped: [Display]) -> Bool {
  claim if result { is_never_early(code, bands, stepped) }

  for index, section in code.sections {
    barred = ranges_barred_from(section.look, bands, stepped)
    if barred.any(range => code.routing.may_send(range, index)) { return false }
  }

  true
}
