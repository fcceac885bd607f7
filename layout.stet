// Searches for the conditions that let one code serve the most bands. Whatever it misses gets an
// extra rule, so a poor choice here can make a format longer but not wrong.

import ./bands { Rule }
import ./code { Code, Condition, Routing, is_short_enough, max_length, parts_by_sign }
import ./display { Display, Look }
import ./misread { ranges_misread_in }
import ./range { Cut, Range }
import ./section { OwnMinus, Section }
import ./unreached { ranges_barred_from }

// Two conditions cut the number line into at most five pieces, and a few more come from where the
// numbers start to round to zero. So once `runs_of` has joined the bands that show alike, one code
// never serves more than this. Past that, the search only considers the ones nearest to zero.
const searched_bands = 8

// Returns the best code that's short enough, if there is one. `center` is the band with zero in it,
// and `stepped` has the displays with steps.
pub fn best_code(bands: [Rule], center: Size, stepped: [Display]) -> Code? {
  claim if result is some(code) { is_short_enough(code.text()) }

  nearby = nearest_first(bands, center)
  near = search(nearby, bars_for(nearby, bands, stepped))
  if bands.size <= searched_bands or serves_all(near, bands) { return near }

  // That left out some bands, but many of them may show alike. A code that serves them all gives
  // each number its own look, so it needs no bars.
  runs = runs_of(bands) else return near
  whole = search(runs, [])
  if serves_all(whole, bands) { whole } else { near }
}

fn serves_all(code: Code?, bands: [Rule]) -> Bool {
  code is some(found) and bands.all(band => found.serves(band.display, band.range))
}

// Joins the neighbors that the same sections suit, such as `:minus` and `:minus_unless_zero` far
// from zero. Returns none if that leaves too many for one code.
fn runs_of(bands: [Rule]) -> List<Rule>? {
  var runs = List<Rule>()
  for band in bands {
    if edit runs.last() is some(run) and sections_for(run) == sections_for(band) {
      run.range.to = band.range.to
      continue
    }

    if runs.size == searched_bands { return none }
    runs.push(band)
  }

  runs
}

fn sections_for(band: Rule) -> List<Section?> {
  OwnMinus.all.map(own_minus => Section.showing(band.display, band.range, own_minus))
}

// Numbers that mustn't go to a section with this look, since it's a step that they haven't reached
// or they would be misread there.
data Bar { look: Look, range: Range }

fn bars_for(nearby: [Rule], bands: [Rule], stepped: [Display]) -> List<Bar> {
  var looks = List<Look>(), bars = List<Bar>()
  for band in nearby { looks.push_unique(band.display.look()) }
  for look in looks {
    unreached = ranges_barred_from(look, bands, stepped)
    for ranges in [unreached, ranges_misread_in(Section { look }, bands)] {
      for at, range in ranges {
        // No condition splits the numbers beyond the nearby bands, so each end stands for its side.
        if at == 0 or at == ranges.size - 1 or nearby.any(band => range.is_within(band.range)) {
          bars.push(Bar { look, range })
        }
      }
    }
  }

  bars
}

// Returns the code that costs least, where the earlier bands matter more.
fn search(nearby: [Rule], bars: [Bar]) -> Code? {
  claim if result is some(code) { is_short_enough(code.text()) }

  parts = nearby.flat_map(band => parts_by_sign(band.range).map(range => Rule { ..band, range }))

  var best: (Code, Cost)? = none
  for routing in routings(conditions_for(parts)) {
    code = filled(routing, parts, bars) else continue
    cost = cost_of(code, nearby)
    if cost.length > max_length or (cost.is_padded and cost.extra_rules > 0) { continue }
    if best is some((_, least)) and least <= cost { continue }
    best = (code, cost)
  }

  best.map(((code, _)) => code)
}

// The fields are compared in order. Serving the bands near zero keeps ordinary numbers right in a
// viewer that ignores extra rules.
data Cost { extra_rules: Int, distance_from_zero: Int, is_padded: Bool, length: Int }

Cost is Ordered

fn cost_of(code: Code, nearby: [Rule]) -> Cost {
  var cost = Cost {
    extra_rules: 0,
    distance_from_zero: 0,
    is_padded: is_padded(code.routing),
    length: code.length(),
  }

  for rank, band in nearby {
    if code.serves(band.display, band.range) {
      cost.distance_from_zero += rank
    } else {
      cost.extra_rules += 1
    }
  }

  cost
}

// Of two bands at the same distance, the positive one comes first.
fn nearest_first(bands: [Rule], center: Size) -> List<Rule> {
  var nearby: List<Rule> = [bands[center]]
  for distance in 1..searched_bands {
    for index in [center + distance, center - distance] {
      if nearby.size < searched_bands and bands.get(index) is some(band) { nearby.push(band) }
    }
  }

  nearby
}

// Returns each condition that starts or stops holding just where a part ends.
fn conditions_for(parts: [Rule]) -> List<Condition> {
  var conditions = List<Condition>()
  for part in parts {
    Range { from, to } = part.range
    if from.at == to.at {
      conditions.push_unique(Condition { comparison: :exactly, bound: to.at })
    }

    for cut in [from, to].filter(cut => cut.at.is_finite()) {
      for condition in either_side(cut) { conditions.push_unique(condition) }
    }
  }

  conditions
}

fn either_side(cut: Cut) -> [Condition; 2] {
  [
    Condition { comparison: if cut.is_after { :above } else { :at_least }, bound: cut.at },
    Condition { comparison: if cut.is_after { :at_most } else { :below }, bound: cut.at },
  ]
}

fn routings(conditions: [Condition]) -> List<Routing> {
  var all: List<Routing> = [Routing { conditions: [] }]
  for first in conditions {
    all.push(Routing { conditions: [first] })
    for second in conditions { all.push(Routing { conditions: [first, second] }) }
  }

  all
}

// Whether the code is like `[<-10]a;[>=-10]b;0`, where no number reaches the last section. That's a
// last resort for when b is too long for `[<-10]a;[=0]b;b`, since `[<-10]a;b` leaves its minus in
// doubt.
fn is_padded(routing: Routing) -> Bool {
  routing.conditions is [first, second]
    and first.bound == second.bound
    and routing.own_minus(0) == :dropped
    and routing.reach(2).is_empty()
}

// Gives each section the display that suits the most of the parts that go to it, of those that
// aren't barred. Returns none if a section would be of no use, or if a negative number could reach
// one whose minus is uncertain.
fn filled(routing: Routing, parts: [Rule], bars: [Bar]) -> Code? {
  var sections = List<Section>()
  for index in 0..routing.section_count() {
    if index == 2 and is_padded(routing) {
      sections.push(Section { look: Display {}.look() })
      continue
    }

    own_minus = routing.own_minus(index)
    reach = routing.reach(index)
    if own_minus == :uncertain and reach.has_negatives() { return none }

    var routed = parts.filter(part => routing.index_for_all(part.range) == index)

    // A viewer that ignores extra rules sends the section every loss within its reach. So it can
    // only leave out a minus that isn't hidden if all of those round to zero.
    if own_minus == :dropped {
      for edit part in routed { part.range.from = reach.from }
    }

    for bar in bars {
      if routing.may_send(bar.range, index) {
        routed.retain(part => part.display.look() != bar.look)
      }
    }

    wanted = routed.filter_map(part => Section.showing(part.display, part.range, own_minus))
    sections.push(try wanted.min_by(section => -wanted.count(other => other == section)))
  }

  Code { routing, sections }
}
