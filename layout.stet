// Searches for the conditions that let one code serve the most bands. Whatever it misses gets an
// extra rule, so a poor choice here can make a format longer but not wrong. zones.stet says how
// bands, runs and zones differ.

import ./bands { Band, center_of }
import ./choices { Choice, choices_for, picks_for }
import ./code { Code, Condition, Routing, is_short_enough, max_length }
import ./display { Display }
import ./range { Range }
import ./section { OwnMinus, Section }
import ./zones { Zone, ZoneSet, no_zones, searched_bands, zones_for, zones_sent_by, zones_where }

// Returns the best code that's short enough and serves some band, if there is one. `stepped` has
// the displays with steps.
pub fn best_code(bands: [Band], stepped: [Display]) -> Code? {
  claim if result is some(code) { is_short_enough(code.text()) }

  near = search(nearest_first(bands), bands, stepped)
  if bands.size <= searched_bands or serves_all(near, bands) { return near }

  // That left out some bands, but many of them may show alike. A code that serves them all gives
  // each number its own look, so it shows no step too early.
  runs = runs_of(bands) else return near
  whole = search(runs, runs, [])
  if serves_all(whole, bands) { whole } else { near }
}

fn serves_all(code: Code?, bands: [Band]) -> Bool {
  code is some(found) and bands.all(band => found.serves(band.style, band.range))
}

// Joins the neighbors that the same sections suit, such as `:minus` and `:minus_unless_zero` far
// from zero. Returns none if that leaves too many for one code.
fn runs_of(bands: [Band]) -> List<Band>? {
  var runs = List<Band>()
  for band in bands {
    if edit runs.last() is some(run) and sections_for(run) == sections_for(band) {
      run.range.to = band.range.to
      continue
    }

    if runs.size == searched_bands { return none }
    runs.push(band)
  }

  runs
}

fn sections_for(band: Band) -> List<Section?> {
  OwnMinus.all.map(own_minus => Section.showing(band.style, band.range, own_minus))
}

// Returns the code that costs least for the searched bands, of which the earlier ones matter more.
fn search(searched: [Band], bands: [Band], stepped: [Display]) -> Code? {
  claim if result is some(code) { is_short_enough(code.text()) }

  zones = zones_for(searched)
  choices = choices_for(zones, bands, stepped)
  needs = searched.map(band => zones_where(zones, zone => zone.range.is_within(band.range)))

  var best: (Routing, Draft)? = none
  for routing in routings(conditions_for(zones)) {
    for draft in drafts(routing, zones, choices, needs) {
      if draft.cost.extra_rules == searched.size { continue }
      if best is some((_, least)) and least.cost <= draft.cost { continue }
      best = (routing, draft)
    }
  }

  (routing, draft) = try best
  picks = draft.picks.first_items(routing.section_count())
  code = Code { routing, sections: picks.map(pick => choices[pick].section) }

  // The draft has counted every character, but the claim rests on this check of the real text.
  if code.length() <= max_length { code } else { none }
}

// Of two bands at the same distance, the positive one comes first.
fn nearest_first(bands: [Band]) -> List<Band> {
  center = center_of(bands)
  var nearby: List<Band> = [bands[center]]
  for distance in 1..searched_bands {
    for index in [center + distance, center - distance] {
      if nearby.size < searched_bands and bands.get(index) is some(band) { nearby.push(band) }
    }
  }

  nearby
}

// Returns each condition that starts or stops holding just where a zone ends.
fn conditions_for(zones: [Zone]) -> List<Condition> {
  var conditions = List<Condition>()
  for zone in zones {
    Range { from, to } = zone.range
    if from.at == to.at {
      conditions.push_unique(Condition { comparison: :exactly, bound: to.at })
    }

    for cut in [from, to].filter(cut => cut.at.is_finite()) {
      conditions.push_unique(Condition.above_cut(cut))
      conditions.push_unique(Condition.below_cut(cut))
    }
  }

  conditions
}

fn routings(conditions: [Condition]) -> List<Routing> {
  var all: List<Routing> = [Routing { conditions: [] }]
  for first in conditions {
    all.push(Routing { conditions: [first] })
    for second in conditions { all.push(Routing { conditions: [first, second] }) }
  }

  all
}

// A code whose conditions are settled, and whose sections are chosen one at a time.
data Draft {
  // The position of each section's choice.
  picks: [Size; 3] = [0, 0, 0],
  served: ZoneSet = no_zones,
  cost: Cost,
}

// What's wrong with a draft, counting the sections that it has so far. The fields are compared in
// order.
data Cost {
  // The searched bands that it doesn't serve.
  extra_rules: Int,
  plain_sections: Int = 0,
  // The sum of the served bands' positions. Serving those near zero keeps ordinary numbers right in
  // a viewer that ignores extra rules.
  distance_from_zero: Int = 0,
  // Whether some section gets no number. That's a way to make a minus certain, where `[<-10]a;b`
  // leaves it in doubt and b is too long for `[<-10]a;[=0]b;b`.
  is_padded: Bool = false,
  // Such a section is clearest after two opposite conditions.
  is_padded_without_opposites: Bool = false,
  // The sum of the sections' places in `Fit`.
  misfit: Int = 0,
  // The characters in its conditions, semicolons and sections.
  length: Int,
  // The sections that don't serve the first of the zones that go to them.
  skips: Int = 0,
}

Cost is Ordered

// Returns the ways to fill the routing's sections that are worth trying. There are none if a
// negative number could reach one whose minus is uncertain. `needs` has each searched band's zones.
fn drafts(routing: Routing, zones: [Zone], choices: [Choice], needs: [ZoneSet]) -> List<Draft> {
  losses = zones_where(zones, zone => zone.range.has_negatives())
  all_sent = zones_sent_by(routing, zones)[..routing.section_count()]
  for index, sent in all_sent {
    if sent.has_any(losses) and routing.own_minus(index) == :uncertain { return [] }
  }

  start = Cost { extra_rules: needs.size, length: routing.length() }
  var all: List<Draft> = [Draft { cost: start }]
  for index, sent in all_sent {
    // Where no loss goes, what becomes of the minus makes no difference.
    own_minus: OwnMinus = if sent.has_any(losses) { routing.own_minus(index) } else { :added }
    var longer = List<Draft>()
    for pick in picks_for(sent, own_minus, choices) {
      for draft in all {
        var next = draft
        next.picks[index] = pick
        next.add(choices[pick], sent, needs)
        if sent.is_empty() {
          next.cost.is_padded = true
          next.cost.is_padded_without_opposites = not has_opposites(routing)
        }

        if next.cost.length <= max_length { longer.push(next) }
      }
    }

    all = longer
  }

  all
}

// Counts one more section, which these zones go to.
fn Draft.add(edit self, choice: Choice, sent: ZoneSet, needs: [ZoneSet]) {
  fit = choice.fit_for(sent)
  if fit == :plain { @cost.plain_sections += 1 }
  if not choice.served.has_all(sent.first()) { @cost.skips += 1 }
  @cost.misfit += Int(fit)
  @cost.length += choice.length

  before = @served
  @served = before.union(choice.served.intersection(sent))
  for position, needed in needs {
    if @served.has_all(needed) and not before.has_all(needed) {
      @cost.extra_rules -= 1
      @cost.distance_from_zero += position
    }
  }
}

// Whether the code is like `[<-10]a;[>=-10]b;0`.
fn has_opposites(routing: Routing) -> Bool {
  routing.conditions is [first, second]
    and first.bound == second.bound
    and routing.own_minus(0) == :dropped
    and routing.reach(2).is_empty()
}
