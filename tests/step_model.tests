// Compiles generated rules with steps, and compares the result with a model that finds a number's
// step by showing it in the stand-in spreadsheet.

import numformat { Digits, Display, Format, Range, Rule, Scale, Sign, Start, Step, Unit, compile }
import ./helpers { SignIndex, has_only_zeros, in_sheet, previewed, shown_alone, signs }
import ./sheet { Cell }

const units = ["", "K", "M", "B", "T"]

// A start, as a power of ten.
type Power = Int where 0 <= it <= 14
type FewPlaces = Int where 0 <= it <= 2

// With few places and no more than two colors, displays often share the look of a step.
data DrawnStyle {
  places: FewPlaces,
  is_red: Bool,
  sign: SignIndex,
  steps: [(Power, FewPlaces)?; 4],
}

// How a style shows numbers from some start on. Under the first step there's none.
data Level { start: Power?, unit: Int, places: Int, is_red: Bool }

fn DrawnStyle.levels(self) -> List<Level> {
  var steps = @steps.filter_map(step => step).sorted()
  steps.dedup_by(((start, _)) => start)
  own: List<Level> = [Level { start: none, unit: 0, places: @places, is_red: @is_red }]
  own + steps.map(((start, places)) => Level { start, unit: start / 3, places, is_red: @is_red })
}

fn DrawnStyle.display(self) -> Display {
  steps = @levels().filter_map(level => level.start.map(start => Step {
    unit: Unit.all[level.unit],
    start: Start.all[start % 3],
    places: level.places,
    label: units[level.unit],
  }))

  color: numformat.Color? = if @is_red { :red } else { none }
  Display { digits: Digits { places: @places }, color, sign: signs[@sign], steps }
}

// Returns the display that a caller would write for this level by hand.
fn Level.display(self, sign: Sign) -> Display {
  Display {
    digits: Digits { places: @places, scale: Scale.all[@unit + 1] },
    suffix: units[@unit],
    color: if @is_red { :red } else { none },
    sign,
  }
}

fn Level.digits(self, x: F64) -> Text {
  fraction = if @places > 0 { ".{"0".repeat(@places)}" } else { "" }
  sheet.show("0{fraction}{",".repeat(@unit)}", x.abs(), :by_wording).text
}

fn Level.shows_power(self, x: F64, power: Power) -> Bool {
  digits = @digits(x)
  (whole, _) = digits.cut('.')
  whole != "0" and whole.size + 3 * @unit > power
}

// Returns the number's size, cut to 15 digits and then raised if that lost any.
fn raised(x: F64) -> F64 {
  (digits, exponent) = x.abs().decimal_digits() else panic("it's finite")
  excess = max("{digits}".size - 15, 0)
  F64.from_decimal(digits.ceil_div(Int(10).pow(excess)), exponent + excess)
}

fn level_of(levels: [Level], x: F64) -> Int {
  var last = 0
  for at, level in levels {
    if level.start is some(start) and levels[at - 1].shows_power(raised(x), start) { last = at }
  }

  last
}

// Returns the last 15-digit number before each step, by halving the numbers under its start.
fn switches(levels: [Level]) -> List<F64> {
  var found = List<F64>()
  for at, level in levels {
    start = level.start else continue
    var low = Int(10).pow(14), high = Int(10).pow(15)
    while high - low > 1 {
      middle = (low + high) / 2
      is_past = levels[at - 1].shows_power(F64.from_decimal(middle, start - 15), start)
      if is_past { high = middle } else { low = middle }
    }

    found.push(F64.from_decimal(low, start - 15))
  }

  found
}

fn asked(level: Level, sign: Sign, x: F64) -> Cell {
  text = level.digits(x) + units[level.unit]
  signed = match sign {
    _ if x >= 0 => text
    :hidden => text
    :minus_unless_zero if has_only_zeros(text) => text
    :minus | :minus_unless_zero => "-{text}"
    :parentheses => "({text})"
    :trailing_minus => "{text}-"
    :mark(mark) => "{mark.before}{text}{mark.after}"
  }

  Cell { text: signed, color: if level.is_red { "Red" } else { "" } }
}

const bounds = [-2e6, -999.5, -5.0, 0.0, 0.5, 10.0, 999.5, 1e3, 1e9]
type BoundIndex = Int where 0 <= it < 9

// A style and its range, with what the model has worked out about it.
data Stretch { range: Range, style: DrawnStyle, levels: List<Level>, switches: List<F64> }

fn stretch(range: Range, style: DrawnStyle) -> Stretch {
  Stretch { range, style, levels: style.levels(), switches: switches(style.levels()) }
}

// Returns rules without steps that ask for the same.
fn Stretch.by_hand(self) -> List<Rule> {
  losses = @switches.reversed().map(size => numformat.Cut.before(-size))
  cuts = losses + @switches.map(size => numformat.Cut.after(size))
  inside = cuts.filter(cut => {
    not Range { ..@range, to: cut }.is_empty() and not Range { ..@range, from: cut }.is_empty()
  })

  var rules = List<Rule>(), from = @range.from
  for to in inside + [@range.to] {
    x = if from.is_after { from.at.nextafter(1e308) } else { from.at }
    level = @levels[level_of(@levels, max(x, -1e20))]
    rules.push(Rule { range: Range { from, to }, display: level.display(signs[@style.sign]) })
    from = to
  }

  rules
}

// Whether a cell has this level's unit, places and color.
fn Level.is_seen_in(self, cell: Cell, x: F64) -> Bool {
  unsigned = cell.text.trim_prefix("▲").trim_suffix(" CR").trim_chars(ascii_set("-()<>"))
  Cell { ..cell, text: unsigned } == asked(self, :hidden, x)
}

fn check_number(format: Format, stretches: [Stretch], x: F64) {
  own = stretches.first_where(stretch => stretch.range.has(x))
    else panic("the stretches have no gaps")
  at = level_of(own.levels, x)
  wanted = asked(own.levels[at], signs[own.style.sign], x)
  expect (x, previewed(format, x)) == (x, wanted)
  expect (x, in_sheet(format, x, :by_reach)) == (x, wanted)
  if own.levels.get(at + 1)?.start is some(next) { expect not own.levels[at].shows_power(x, next) }

  alone = shown_alone(format, x)
  if own.levels[at].is_seen_in(alone, x) { return }
  for stretch in stretches {
    first = stretch.levels.find_where(level => level.is_seen_in(alone, x)) else continue
    expect (x, first <= level_of(stretch.levels, x)) == (x, true)
  }
}

// The last stretch is given as the `otherwise` display.
fn check(stretches: [Stretch]) {
  rules = stretches.map(stretch => Rule { range: stretch.range, display: stretch.style.display() })
  format = compile(rules[..rules.size - 1].reversed(), rules[rules.size - 1].display)

  edges = stretches.flat_map(stretch => stretch.switches.flat_map(size => [size, -size])) + bounds
  for edge in edges {
    outward = edge.nextafter(edge * 2)
    next = if edge < 0 { -raised(outward) } else { raised(outward) }
    for x in [edge, outward, next.nextafter(0), next, edge / 3] {
      check_number(format, stretches, x)
    }
  }

  // Steps cost no extra rule where the same ranges, written by hand, fit in one code.
  by_hand = compile(stretches.flat_map(stretch => stretch.by_hand()))
  expect format.extra_rules.is_empty() == by_hand.extra_rules.is_empty()
}

test "one display with any steps is shown as asked" (style: DrawnStyle) {
  check([stretch(Range.everything(), style)])
}

test "ranges that cut through steps are shown as asked" (
  drawn: [(BoundIndex, DrawnStyle)?; 3],
  last: DrawnStyle,
) {
  var stretches = List<Stretch>(), rest = Range.everything()
  for (bound, style) in drawn.filter_map(it => it).sorted_by(((bound, _)) => bound) {
    range = rest.and_below(bounds[bound])
    if not range.is_empty() { stretches.push(stretch(range, style)) }
    rest = Range.at_least(bounds[bound])
  }

  check(stretches + [stretch(rest, last)])
}
