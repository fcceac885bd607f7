// Searches for the conditions that let one code serve the most bands. Whatever it misses gets an
// extra rule, so a poor choice here can make a format longer but not wrong.

import ./bands { Band, center_of }
import ./choices { Choice, Zones, choices_for, zones_for, zones_where }
import ./code { Code, Condition, Routing, is_short_enough, max_length, parts_by_sign }
import ./display { Display }
import ./range { Cut, Range }
import ./section { OwnMinus, Section }

// Two conditions cut the number line into at most five pieces, and a few more come from where the
// numbers start to round to zero. So once `runs_of` has joined the bands that show alike, one code
// never serves more than this. Past that, the search only considers the ones nearest to zero.
const searched_bands = 8

// Returns the best code that's short enough and serves some band, if there is one. `stepped` has
// the displays with steps.
pub fn best_code(bands: [Band], stepped: [Display]) -> Code? {
  claim if result is some(code) { is_short_enough(code.text()) }

  near = search(nearest_first(bands), bands, stepped)
  if bands.size <= searched_bands or serves_all(near, bands) { return near }

  // That left out some bands, but many of them may show alike. A code that serves them all gives
  // each number its own look, so it shows no step too early.
  runs = runs_of(bands) else return near
  whole = search(runs, runs, [])
  if serves_all(whole, bands) { whole } else { near }
}

fn serves_all(code: Code?, bands: [Band]) -> Bool {
  code is some(found) and bands.all(band => found.serves(band.style, band.range))
}

// Joins the neighbors that the same sections suit, such as `:minus` and `:minus_unless_zero` far
// from zero. Returns none if that leaves too many for one code.
fn runs_of(bands: [Band]) -> List<Band>? {
  var runs = List<Band>()
  for band in bands {
    if edit runs.last() is some(run) and sections_for(run) == sections_for(band) {
      run.range.to = band.range.to
      continue
    }

    if runs.size == searched_bands { return none }
    runs.push(band)
  }

  runs
}

fn sections_for(band: Band) -> List<Section?> {
  OwnMinus.all.map(own_minus => Section.showing(band.style, band.range, own_minus))
}

// Returns the code that costs least for the nearby bands, of which the earlier ones matter more.
fn search(nearby: [Band], bands: [Band], stepped: [Display]) -> Code? {
  claim if result is some(code) { is_short_enough(code.text()) }

  parts = nearby.flat_map(band => parts_by_sign(band.range).map(range => Band { ..band, range }))
  zones = zones_for(parts)
  choices = choices_for(parts, bands, stepped)
  band_zones = nearby.map(band => zones_where(zones, zone => zone.is_within(band.range)))

  var best: (Code, Cost)? = none
  for routing in routings(conditions_for(parts)) {
    for draft in drafts(routing, zones, choices) {
      // So far the length leaves out the conditions. Few drafts are worth writing out for those.
      var cost = cost_of(draft, routing, band_zones)
      if cost.extra_rules == nearby.size { continue }
      if best is some((_, least)) and least <= cost { continue }

      picks = draft.picks.first_items(routing.section_count())
      code = Code { routing, sections: picks.map(pick => choices[pick].section) }
      cost.length = code.length()
      if cost.length > max_length or (best is some((_, least)) and least <= cost) { continue }
      best = (code, cost)
    }
  }

  best.map(((code, _)) => code)
}

// The fields are compared in order. Serving the bands near zero keeps ordinary numbers right in a
// viewer that ignores extra rules.
data Cost {
  extra_rules: Int,
  plain_sections: Int,
  distance_from_zero: Int,
  // A section that no number reaches is only worth having where it saves room, and is clearest
  // after two opposite conditions.
  padding: Int,
  // The sum of the sections' places in `Fit`.
  misfit: Int,
  length: Int,
  // The sections that don't serve the nearest zone that goes to them.
  skips: Int,
}

Cost is Ordered

fn cost_of(draft: Draft, routing: Routing, band_zones: [Zones]) -> Cost {
  var cost = Cost {
    extra_rules: 0,
    plain_sections: draft.plain_sections,
    distance_from_zero: 0,
    padding: if not draft.is_padded { 0 } else if has_opposites(routing) { 1 } else { 2 },
    misfit: draft.misfit,
    length: draft.length,
    skips: draft.skips,
  }

  for rank, needed in band_zones {
    if draft.served & needed == needed {
      cost.distance_from_zero += rank
    } else {
      cost.extra_rules += 1
    }
  }

  cost
}

// Of two bands at the same distance, the positive one comes first.
fn nearest_first(bands: [Band]) -> List<Band> {
  center = center_of(bands)
  var nearby: List<Band> = [bands[center]]
  for distance in 1..searched_bands {
    for index in [center + distance, center - distance] {
      if nearby.size < searched_bands and bands.get(index) is some(band) { nearby.push(band) }
    }
  }

  nearby
}

// Returns each condition that starts or stops holding just where a part ends.
fn conditions_for(parts: [Band]) -> List<Condition> {
  var conditions = List<Condition>()
  for part in parts {
    Range { from, to } = part.range
    if from.at == to.at {
      conditions.push_unique(Condition { comparison: :exactly, bound: to.at })
    }

    for cut in [from, to].filter(cut => cut.at.is_finite()) {
      for condition in either_side(cut) { conditions.push_unique(condition) }
    }
  }

  conditions
}

fn either_side(cut: Cut) -> [Condition; 2] {
  [
    Condition { comparison: if cut.is_after { :above } else { :at_least }, bound: cut.at },
    Condition { comparison: if cut.is_after { :at_most } else { :below }, bound: cut.at },
  ]
}

fn routings(conditions: [Condition]) -> List<Routing> {
  var all: List<Routing> = [Routing { conditions: [] }]
  for first in conditions {
    all.push(Routing { conditions: [first] })
    for second in conditions { all.push(Routing { conditions: [first, second] }) }
  }

  all
}

// Whether the code is like `[<-10]a;[>=-10]b;0`.
fn has_opposites(routing: Routing) -> Bool {
  routing.conditions is [first, second]
    and first.bound == second.bound
    and routing.own_minus(0) == :dropped
    and routing.reach(2).is_empty()
}

// How well a section suits the numbers that go to it, from best to worst. One that serves none of
// them still has to show them somehow, so that the other sections can serve theirs.
type Fit = serves | own_look | other_look | plain

fn fit_of(choice: Choice, sent: Zones) -> Fit {
  if sent == 0 or choice.served & sent != 0 { return :serves }
  if choice.alike & sent != 0 { return :own_look }
  if choice.is_plain { :plain } else { :other_look }
}

// The position of each section's choice, and the totals for those.
data Draft {
  picks: [Size; 3] = [0, 0, 0],
  served: Zones = 0,
  plain_sections: Int = 0,
  misfit: Int = 0,
  // Whether some section gets no number. That's a way to make a minus certain, where `[<-10]a;b`
  // leaves it in doubt and b is too long for `[<-10]a;[=0]b;b`.
  is_padded: Bool = false,
  length: Int = 0,
  skips: Int = 0,
}

// Returns the ways to fill the routing's sections that are worth trying. There are none if a
// negative number could reach one whose minus is uncertain.
fn drafts(routing: Routing, zones: [Range], choices: [Choice]) -> List<Draft> {
  losses = zones_where(zones, zone => zone.has_negatives())
  var all: List<Draft> = [Draft {}]
  for index in 0..routing.section_count() {
    sent = zones_where(zones, zone => routing.may_send(zone, index))

    // No choice has an uncertain minus, and where no loss goes, it makes no difference.
    own_minus: OwnMinus = if sent & losses == 0 { :added } else { routing.own_minus(index) }
    var longer = List<Draft>()
    for pick in picks_for(sent, own_minus, choices) {
      choice = choices[pick]
      fit = fit_of(choice, sent)
      served = choice.served & sent
      for draft in all {
        var next = draft
        next.picks[index] = pick
        next.served |= served
        next.plain_sections += if fit == :plain { 1 } else { 0 }
        next.misfit += Int(fit)
        next.is_padded = next.is_padded or sent == 0
        next.length += choice.length
        next.skips += if served.trailing_zeros() == sent.trailing_zeros() { 0 } else { 1 }
        if next.length <= max_length { longer.push(next) }
      }
    }

    all = longer
  }

  all
}

// Returns the choices to try for a section that these zones go to. Of those that aren't barred,
// they're each that serves one, the best fit, and the shortest, which leaves room for the others.
fn picks_for(sent: Zones, own_minus: OwnMinus, choices: [Choice]) -> List<Size> {
  var allowed = List<Size>()
  for at, choice in choices {
    if choice.own_minus == own_minus and choice.barred & sent == 0 { allowed.push(at) }
  }

  best = allowed.min_by(at => (Int(fit_of(choices[at], sent)), choices[at].length))
  shortest = allowed.min_by(at => choices[at].length)
  allowed.filter(at => choices[at].served & sent != 0 or best == at or shortest == at)
}
