// Keeps the cell's own code from showing a number in a step that it hasn't reached. A viewer that
// ignores extra rules would otherwise show 12 as $0.0K.

import ./bands { Rule }
import ./code { Code, parts_by_sign }
import ./display { Display, Look }
import ./range { Range }

// Returns each of the caller's displays that has steps.
pub fn displays_with_steps(rules: [Rule], otherwise: Display?) -> List<Display> {
  var stepped = List<Display>()
  for rule in rules {
    if not rule.display.steps.is_empty() { stepped.push(rule.display) }
  }

  if otherwise is some(display) and not display.steps.is_empty() { stepped.push(display) }
  stepped
}

// Returns the numbers that mustn't be shown in this look: those that haven't reached a step that
// has it, and whose own band doesn't. The ranges are in order, and none crosses zero.
pub fn ranges_barred_from(look: Look, bands: [Rule], stepped: [Display]) -> List<Range> {
  var largest: F64? = none
  for display in stepped {
    size = display.largest_before_look(look) else continue
    if largest is some(known) and size <= known { continue }
    largest = size
  }

  limit = largest else return []
  too_small = Range.at_least(-limit).and_at_most(limit)

  var barred = List<Range>()
  for band in bands {
    if band.range.misses(too_small) or band.display.look() == look { continue }
    barred.append(parts_by_sign(band.range.intersection(too_small)))
  }

  barred
}

// Whether the code, without any extra rules, sends no number to a look that it's barred from.
pub fn avoids_unreached_steps(code: Code, bands: [Rule], stepped: [Display]) -> Bool {
  for index, section in code.sections {
    for range in ranges_barred_from(section.look, bands, stepped) {
      if code.routing.may_send(range, index) { return false }
    }
  }

  true
}
