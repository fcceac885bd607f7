// The sections that the search can put in a code, and which numbers each one suits.

import ./alone { ranges_barred_from }
import ./bands { Band }
import ./code { max_length, utf16_length }
import ./display { Display }
import ./look { Look }
import ./last_resort { plain_looks }
import ./range { Range }
import ./section { OwnMinus, Section }

// A set of the search's zones, with a bit for each.
pub type Zones = u16

// Returns the parts' ranges, and then whatever lies beyond them on each side. No condition that the
// search tries splits one of these.
pub fn zones_for(parts: [Band]) -> List<Range> {
  var below = Range.everything(), above = Range.everything()
  for part in parts {
    below = below.intersection(Range { ..below, to: part.range.from })
    above = above.intersection(Range { ..above, from: part.range.to })
  }

  parts.map(part => part.range) + [below, above].filter(zone => not zone.is_empty())
}

// Returns the set of the zones, or of the parts, that pass a test.
pub fn zones_where<T>(items: [T], passes: fn(T) -> Bool) -> Zones {
  var found: Zones = 0
  for at, item in items {
    if passes(item) { found |= u16(1) << at }
  }

  found
}

pub data Choice {
  section: Section,
  own_minus: OwnMinus,
  length: Int,
  // Whether it's only there as a last resort.
  is_plain: Bool,
  // The parts that it shows as asked.
  served: Zones,
  // The parts that have its look, whatever their sign.
  alike: Zones,
  // The zones that mustn't go to it, since the code alone would mislead a reader about them.
  barred: Zones,
}

// Returns the choices that fit in a code, in the order of the parts whose look they have.
pub fn choices_for(parts: [Band], bands: [Band], stepped: [Display]) -> List<Choice> {
  zones = zones_for(parts)
  var looks = List<Look>(), choices = List<Choice>()
  for part in parts { looks.push_unique(part.style.look) }
  for look in plain_looks { looks.push_unique(look) }

  for look in looks {
    alike = zones_where(parts, part => part.style.look == look)
    for (section, own_minus) in sections_with(look, parts) {
      // This comes first, since a long mark takes long to judge.
      length = utf16_length(section.code(""))
      if length > max_length { continue }

      choices.push(Choice {
        section,
        own_minus,
        length,
        is_plain: alike == 0,
        served: zones_where(parts, it => Section.showing(it.style, it.range, own_minus) == section),
        alike,
        barred: zones_meeting(zones, ranges_barred_from(section, own_minus, bands, stepped)),
      })
    }
  }

  choices
}

// Returns the look with each sign that a part could need written, and with a minus of either kind,
// which can stand in for any sign.
fn sections_with(look: Look, parts: [Band]) -> List<(Section, OwnMinus)> {
  var sections: List<(Section, OwnMinus)> = [(Section { look }, :added)]
  for part in parts {
    if not part.range.has_negatives() or part.style.look != look { continue }
    section = Section.showing(part.style, part.range, :dropped) else continue
    sections.push_unique((section, :dropped))
  }

  sections.push_unique((Section { look, sign: :minus }, :dropped))
  sections
}

fn zones_meeting(zones: [Range], ranges: [Range]) -> Zones {
  zones_where(zones, zone => ranges.any(range => not range.misses(zone)))
}
