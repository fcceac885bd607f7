// How the search divides up the number line. It deals in three kinds of range:
// - A band is as long as it can be with one style. It's either served whole or gets an extra rule.
// - A run joins neighboring bands that the same sections suit. The search takes it for one band.
// - A zone is a band's negative numbers, its zero or its positive numbers, or else all that lies
//   beyond the searched bands on one side. No condition that the search tries splits a zone, so all
//   of one goes to the same section.

import ./bands { Band }
import ./code { Routing, parts_by_sign }
import ./range { Range }
import ./style { Style }

// Two conditions cut the number line into at most five pieces, and a few more come from where the
// numbers start to round to zero. So one code never serves more runs than this. With more bands,
// the search only considers the ones nearest to zero.
pub const searched_bands = 8

// A zone that lies beyond the searched bands has no style, since no section is chosen to serve it.
pub data Zone { range: Range, style: Style? }

// Returns the zones in order of priority: those of each band in turn, from its lowest up, and then
// the ones beyond. The bands have to adjoin, in any order.
pub fn zones_for(bands: [Band]) -> List<Zone> {
  require bands.size <= searched_bands

  var zones = List<Zone>(), below = Range.everything(), above = Range.everything()
  for band in bands {
    for range in parts_by_sign(band.range) {
      zones.push(Zone { range, style: band.style })
      below = below.intersection(Range { ..below, to: range.from })
      above = above.intersection(Range { ..above, from: range.to })
    }
  }

  for range in [below, above] {
    if not range.is_empty() { zones.push(Zone { range, style: none }) }
  }

  zones
}

// Has a bit for each zone, with the first zone's lowest. Sixteen are enough: only the band at zero
// can make more than one zone, so eight bands make at most ten, and two more can lie beyond them.
pub type ZoneSet { bits: u16 }

pub const no_zones = ZoneSet { bits: 0 }

pub fn zones_where(zones: [Zone], passes: fn(Zone) -> Bool) -> ZoneSet {
  var bits: u16 = 0
  for at, zone in zones {
    if passes(zone) { bits |= u16(1) << at }
  }

  ZoneSet { bits }
}

// Returns the zones that go to each of the three sections that a code can have.
pub fn zones_sent_by(routing: Routing, zones: [Zone]) -> [ZoneSet; 3] {
  var sent = [no_zones; 3]
  for at, zone in zones {
    index = routing.index_for_all(zone.range) else panic("no condition splits a zone")
    sent[index].bits |= u16(1) << at
  }

  sent
}

pub fn ZoneSet.is_empty(self) -> Bool { @bits == 0 }
pub fn ZoneSet.has_any(self, other: ZoneSet) -> Bool { @bits & other.bits != 0 }
pub fn ZoneSet.has_all(self, other: ZoneSet) -> Bool { @bits & other.bits == other.bits }
pub fn ZoneSet.union(self, other: ZoneSet) -> ZoneSet { ZoneSet { bits: @bits | other.bits } }

pub fn ZoneSet.intersection(self, other: ZoneSet) -> ZoneSet {
  ZoneSet { bits: @bits & other.bits }
}

// Returns just the zone that comes first in the order of `zones_for`, if there's any.
pub fn ZoneSet.first(self) -> ZoneSet { ZoneSet { bits: @bits & ~(@bits -% 1) } }
