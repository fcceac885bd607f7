// Keeps the cell's own code from misleading a viewer that ignores extra rules. That sends a number
// to a section that was meant for others, which could show 5,000,000 as a dash.

import ./bands { Rule }
import ./code { Code, parts_by_sign }
import ./display { Display }
import ./range { Range }
import ./section { Section }

// Whether the section leaves out something that the display asks for, and that a reader needs.
spec fn is_misread(section: Section, display: Display) -> Bool {
  display.digits is not none and section.look.digits is none
}

pub spec fn is_never_misread(code: Code, bands: [Rule]) -> Bool {
  every value: F64 {
    section = code.sections[code.routing.index_for(value)]
    every band in bands {
      if value.is_finite() and band.range.has(value) { not is_misread(section, band.display) }
    }
  }
}

// Returns the numbers that mustn't go to this section. The ranges are in order, and none crosses
// zero.
pub fn ranges_misread_in(section: Section, bands: [Rule]) -> List<Range> {
  var misread = List<Range>()
  for band in bands {
    if band.display.digits is not none and section.look.digits is none {
      misread.append(parts_by_sign(band.range))
    }
  }

  misread
}

// Whether the code, without any extra rules, sends no number to a section where it's misread.
pub fn avoids_misreading(code: Code, bands: [Rule]) -> Bool {
  claim if result { is_never_misread(code, bands) }

  for index, section in code.sections {
    misread = ranges_misread_in(section, bands)
    if misread.any(range => code.routing.may_send(range, index)) { return false }
  }

  true
}
