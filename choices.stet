// The sections that the search can put in a code, and which zones each one suits.

import ./alone { ranges_barred_from, too_small_for }
import ./bands { Band }
import ./code { max_length, utf16_length }
import ./display { Display }
import ./last_resort { plain_looks }
import ./look { Look }
import ./section { OwnMinus, Section }
import ./zones { Zone, ZoneSet, zones_where }

pub data Choice {
  section: Section,
  own_minus: OwnMinus,
  length: Int,
  // The zones that it shows as asked.
  served: ZoneSet,
  // The zones that have its look, whatever their sign. A last resort has none.
  alike: ZoneSet,
  // The zones that mustn't go to it, since the code alone would mislead a reader about them.
  barred: ZoneSet,
}

// How well a section suits the zones that go to it, from best to worst. One that serves none of
// them still has to show them somehow, so that the other sections can serve theirs.
pub type Fit = serves | own_look | other_look | plain

pub fn Choice.fit_for(self, sent: ZoneSet) -> Fit {
  if sent.is_empty() or @served.has_any(sent) { return :serves }
  if @alike.has_any(sent) { return :own_look }
  if @alike.is_empty() { :plain } else { :other_look }
}

// Returns the choices that fit in a code, in the order of the zones whose look they have. `bands`
// has those that lie beyond the search too.
pub fn choices_for(zones: [Zone], bands: [Band], stepped: [Display]) -> List<Choice> {
  var looks = List<Look>(), choices = List<Choice>()
  for zone in zones {
    if zone.style is some(style) { looks.push_unique(style.look) }
  }

  for look in plain_looks { looks.push_unique(look) }

  for look in looks {
    alike = zones_where(zones, zone => zone.style is some(style) and style.look == look)
    too_small = too_small_for(look, stepped)
    for (section, own_minus) in sections_with(look, zones) {
      // This comes first, since a long mark takes long to judge.
      length = utf16_length(section.code(""))
      if length > max_length { continue }

      served = zones_where(zones, zone => {
        zone.style is some(style) and Section.showing(style, zone.range, own_minus) == section
      })

      ranges = ranges_barred_from(section, own_minus, bands, too_small)
      barred = zones_where(zones, zone => ranges.any(range => not range.misses(zone.range)))
      choices.push(Choice { section, own_minus, length, served, alike, barred })
    }
  }

  choices
}

// Returns the look with each sign that a zone could need written, and with a minus of either kind,
// which can stand in for any sign.
fn sections_with(look: Look, zones: [Zone]) -> List<(Section, OwnMinus)> {
  var sections: List<(Section, OwnMinus)> = [(Section { look }, :added)]
  for zone in zones {
    style = zone.style else continue
    if not zone.range.has_negatives() or style.look != look { continue }
    section = Section.showing(style, zone.range, :dropped) else continue
    sections.push_unique((section, :dropped))
  }

  sections.push_unique((Section { look, sign: :minus }, :dropped))
  sections
}

// Returns the positions of the choices to try for a section that these zones go to. Of those that
// aren't barred, they're each that serves one, the best fit, and the shortest, which leaves room
// for the other sections.
pub fn picks_for(sent: ZoneSet, own_minus: OwnMinus, choices: [Choice]) -> List<Size> {
  var allowed = List<Size>()
  for at, choice in choices {
    if choice.own_minus == own_minus and not choice.barred.has_any(sent) { allowed.push(at) }
  }

  best = allowed.min_by(at => (Int(choices[at].fit_for(sent)), choices[at].length))
  shortest = allowed.min_by(at => choices[at].length)
  allowed.filter(at => choices[at].served.has_any(sent) or best == at or shortest == at)
}
