// Draws a code, and asks for just what the stand-in spreadsheet shows by it. Since that code does
// the job, `compile` has to manage with no extra rules.

import numformat { Digits, Display, Places, Range, Rule, Scale, Sign, compile }
import ./helpers { Span, has_only_zeros, shown_alone }
import ./sheet { Account }

// Bounds in units of 1e-15 of the last place shown. The third is the furthest from zero that can be
// written and still rounds to it.
const bounds = [
  -3_000_000_000_000_000,
  -500_000_000_000_000,
  -499_999_999_999_999,
  -100_000_000_000_000,
  0,
  400_000_000_000_000,
]

const operators = ["<", "<=", "=", ">=", ">"]

type BoundIndex = Int where 0 <= it < 6
type OperatorIndex = Int where 0 <= it < 5
data Condition { operator: OperatorIndex, bound: BoundIndex }
data Section { is_blue: Bool, has_minus: Bool, suffix_size: u8 = 0 }

fn Section.suffix(self) -> Text { "x".repeat(Int(@suffix_size)) }

data Sketch {
  scale: Scale,
  places: Places,
  first: Condition,
  second: Condition?,
  sections: [Section; 3],
}

fn Sketch.bound(self, index: BoundIndex) -> F64 {
  F64.from_decimal(bounds[index], -15 - @places - @scale.power)
}

// Returns ranges with no bound inside them, each with its lowest and highest numbers.
fn Sketch.spans(self) -> List<Span> {
  var spans = List<Span>(), rest = Range.everything(), lowest = -1e20
  for index in 0..bounds.size {
    bound = @bound(index)
    spans.push(Span { range: rest.and_below(bound), ends: [lowest, bound.nextafter(-1e20)] })
    spans.push(Span { range: Range.exactly(bound), ends: [bound, bound] })
    rest = Range.above(bound)
    lowest = bound.nextafter(1e20)
  }

  spans + [Span { range: rest, ends: [lowest, 1e20] }]
}

fn Sketch.placeholders(self) -> Text {
  "0{if @places > 0 { "." } else { "" }}{"0".repeat(@places)}{@scale.symbol}"
}

fn Sketch.code(self) -> Text {
  conditions = [some(@first), @second].filter_map(it => it).map(it => {
    "[{operators[it.operator]}{@bound(it.bound).without_exponent()}]"
  })

  var texts = List<Text>()
  for index, condition in conditions + [""] {
    section = @sections[index]
    color = if section.is_blue { "[Blue]" } else { "" }
    minus = if section.has_minus { "-" } else { "" }
    suffix = if section.suffix_size > 0 { "\"{section.suffix()}\"" } else { "" }
    texts.push("{color}{condition}{minus}{@placeholders()}{suffix}")
  }

  texts.join(";")
}

// Returns each display that asks for what the code shows in this span.
fn Sketch.displays_for(self, span: Span) -> List<Display> {
  code = @code()
  section = @sections[sheet.section_for(code, span.ends[0])]
  signs = [Sign.minus, Sign.minus_unless_zero, Sign.hidden].filter(sign => span.ends.all(x => {
    digits = sheet.show(@placeholders(), x.abs(), :by_wording).text + section.suffix()
    is_zero = has_only_zeros(digits)
    has_minus = x < 0 and (sign == :minus or (sign == :minus_unless_zero and not is_zero))
    sheet.show(code, x, :by_wording).text == if has_minus { "-{digits}" } else { digits }
  }))

  signs.map(sign => Display {
    digits: Digits { scale: @scale, places: @places },
    suffix: section.suffix(),
    color: if section.is_blue { :blue } else { none },
    sign,
  })
}

// Returns rules that ask for what the code shows, if there are any. Where several signs would show
// a span alike, its item of `choices` picks one.
fn Sketch.rules(self, choices: [u8; 13]) -> List<Rule>? {
  code = @code()

  // The package distrusts `[>-1]a;b` too, so that one has to leave room for a second condition.
  is_distrusted =
    @second is none and operators[@first.operator].has('>') and @bound(@first.bound) < 0
  if code.has('x') and code.size > (if is_distrusted { 249 } else { 255 }) { return none }

  var rules = List<Rule>()
  for at, span in @spans() {
    // The package doesn't write a code that the two accounts read differently.
    x = span.ends[0]
    if x < 0 and sheet.drops_minus(code, x, :by_wording) != sheet.drops_minus(code, x, :by_reach) {
      return none
    }

    // Nobody can ask for two signs, or for a minus on a gain.
    displays = @displays_for(span)
    if displays.is_empty() { return none }
    rules.push(Rule { range: span.range, display: displays[Int(choices[at]) % displays.size] })
  }

  rules
}

fn check(sketch: Sketch, rules: [Rule]) {
  code = sketch.code()
  format = compile(rules)
  expect (code, format.extra_rules.size) == (code, 0)
  for x in sketch.spans().flat_map(span => span.ends) {
    wanted = sheet.show(code, x, :by_wording)
    expect (x, format.preview(x).text) == (x, wanted.text)
    for account in Account.all { expect (x, shown_alone(format, x, account)) == (x, wanted) }
  }
}

// Gives a suffix of this size to each section that was drawn as long.
fn Sketch.with_suffixes(self, are_long: [Bool; 3], size: Int) -> Sketch {
  var sketch = self
  for at in 0..3 {
    sketch.sections[at].suffix_size = if are_long[at] { u8(size) } else { 0 }
  }

  sketch
}

// Lengthens the first section's suffix until the code has 255 characters.
fn Sketch.filled_up(self) -> Sketch {
  var sketch = self
  sketch.sections[0].suffix_size = 1
  sketch.sections[0].suffix_size = u8(max(256 - sketch.code().size, 1))
  sketch
}

test "what one code shows near zero gets no extra rules" (
  sketch: Sketch,
  are_long: [Bool; 3],
  choices: [u8; 13],
) {
  // A suffix of 130 only fits in a code once.
  short = sketch.with_suffixes(are_long, 0)
  long = sketch.with_suffixes(are_long, 130)
  full = sketch.with_suffixes(are_long, 40).filled_up()

  // Taking turns keeps neighbors from being merged.
  in_turn: [u8; 13] = [0, 1, 0, 1, 0, 1, 0, 1, 0, 1, 0, 1, 0]
  for picks in [[choices[0]; 13], in_turn, choices] {
    for tried in [long, short, full] {
      if tried.rules(picks) is some(rules) { check(tried, rules) }
    }
  }
}

test "at every scale and place, all that rounds to zero can do without a minus" {
  sketch = Sketch {
    scale: each(Scale.all),
    places: each(0..=30),
    first: Condition { operator: 0, bound: 2 },
    second: Condition { operator: 0, bound: each(4, 5) },
    sections: [
      Section { is_blue: false, has_minus: true },
      Section { is_blue: true, has_minus: false },
      Section { is_blue: false, has_minus: false },
    ],
  }

  check(sketch, sketch.rules([each(0, 1); 13]) else panic("rules can ask for this"))
}

test "a code of 255 characters gets no extra rules, whatever its conditions" {
  first = Condition { operator: each(0..5), bound: each(0..6) }
  for operator in 0..5 {
    for bound in 0..6 {
      for signed in 0..3 {
        // The last section is as short as can be, in case no number goes to it.
        sections: [Section; 3] = [
          Section { is_blue: false, has_minus: signed == 0 },
          Section { is_blue: true, has_minus: signed == 1 },
          Section { is_blue: false, has_minus: false },
        ]

        second = Condition { operator, bound }
        sketch = Sketch { scale: :ones, places: 0, first, second, sections }.filled_up()
        if sketch.rules([0; 13]) is some(rules) { check(sketch, rules) }
      }
    }
  }
}

test "whatever one code can show gets no extra rules" {
  conditions = [-1000, 0, 1000].flat_map(bound => operators.map(operator => "[{operator}{bound}]"))
  first = each(conditions)
  for second in conditions + [""] {
    check_fits(if second.is_empty() { "{first}0;0" } else { "{first}0;{second}0;0" })
  }
}

// Asks for what the code would show if each section had its own suffix, and parentheses wherever
// the minus is dropped.
fn check_fits(code: Str) {
  samples = [
    (Range.below(-1000), -2000.0),
    (Range.exactly(-1000), -1000.0),
    (Range.above(-1000).and_below(0), -5.0),
    (Range.exactly(0), 0.0),
    (Range.above(0).and_below(1000), 5.0),
    (Range.exactly(1000), 1000.0),
    (Range.above(1000), 2000.0),
  ]

  var rules = List<Rule>()
  for (range, x) in samples {
    is_dropped = x < 0 and sheet.drops_minus(code, x, :by_wording)

    // The package doesn't write a code that the two accounts read differently.
    if x < 0 and is_dropped != sheet.drops_minus(code, x, :by_reach) { return }

    sign: Sign = if is_dropped { :parentheses } else { :minus_unless_zero }
    rules.push(Rule { range, display: Display { suffix: "/{sheet.section_for(code, x)}", sign } })
  }

  expect (code, compile(rules).extra_rules.size) == (code, 0)
}
