// Compiles generated rules, and compares three things for many values: what the rules ask for, what
// the stand-in spreadsheet makes of the compiled text, and the preview.

import numformat { Color, Digits, Display, Format, Mark, Range, Rule, Sign, compile }
import ./helpers { SignIndex, has_digits, has_only_zeros, in_sheet, previewed, shown_alone, signs }
import ./sheet { Account, Cell }

const bounds = [-1e6, -1000.0, -0.5, -0.004, 0.0, 0.004, 1.0, 1000.0, 1e6]

// Each bound, its two neighbors, and numbers past the ends.
const probes: List<F64> =
  bounds.flat_map(x => [x.nextafter(-1e9), x, x.nextafter(1e9)]) + [-1e12, -0.0, 1e12]

// With few looks and bounds, ranges often touch, overlap or look alike.
const looks: List<Display> = [
  Display {},
  Display { digits: Digits { places: 2, is_grouped: true }, prefix: "$", color: :red },
  Display { digits: Digits { optional_places: 1, scale: :thousands }, suffix: `,%";0` },
  Display.only_text("n/a"),
]

type LookIndex = Int where 0 <= it < 4
type BoundIndex = Int where 0 <= it < 9
data Style { look: LookIndex, sign: SignIndex }
data End { bound: BoundIndex, is_included: Bool }
data Wish { low: End?, high: End?, style: Style }

fn Style.display(self) -> Display { Display { ..looks[@look], sign: signs[@sign] } }

fn Wish.covers(self, x: F64) -> Bool {
  if @low is some(low)
      and not (bounds[low.bound] < x or (low.is_included and x == bounds[low.bound])) {
    return false
  }

  if @high is some(high) {
    x < bounds[high.bound] or (high.is_included and x == bounds[high.bound])
  } else {
    true
  }
}

fn Wish.rule(self) -> Rule {
  var range = Range.everything()
  if @low is some(End { bound, is_included }) {
    range = if is_included { Range.at_least(bounds[bound]) } else { Range.above(bounds[bound]) }
  }

  if @high is some(End { bound, is_included }) {
    range = if is_included {
      range.and_at_most(bounds[bound])
    } else {
      range.and_below(bounds[bound])
    }
  }

  Rule { range, display: @style.display() }
}

// What a style asks for, by way of a code that's written by hand for the number's size alone.
fn asked(style: Style, x: F64) -> Cell {
  codes = ["0", `[Red]"$"#,##0.00`, `0.#,",%"\"";0"`, `"n/a"`]
  Cell { text, color } = sheet.show(codes[style.look], x.abs(), :by_wording)
  is_zero = ["0", "$0.00", `0.,%";0`].has(text)
  signed = match signs[style.sign] {
    _ if x >= 0 => text
    :hidden => text
    :minus_unless_zero if is_zero => text
    :minus | :minus_unless_zero => "-{text}"
    :parentheses => "({text})"
    :trailing_minus => "{text}-"
    :mark(mark) => "{mark.before}{text}{mark.after}"
  }

  Cell { text: signed, color }
}

fn styles_at(wishes: [Wish], otherwise: Style?, x: F64) -> List<Style> {
  styles = wishes.filter(wish => wish.covers(x)).map(wish => wish.style)
  if styles.is_empty() and otherwise is some(style) { [style] } else { styles }
}

// Rules have to be refused exactly when a range is empty, or some number has no display or two.
fn is_consistent(wishes: [Wish], otherwise: Style?) -> Bool {
  wishes.all(wish => probes.any(x => wish.covers(x))) and probes.all(x => {
    styles = styles_at(wishes, otherwise, x)
    first = styles.first() else return false
    styles.all(style => style.look == first.look and (x >= 0 or style.sign == first.sign))
  })
}

fn has_mark(cell: Cell) -> Bool { [" CR", "▲", "<"].any(mark => cell.text.contains(mark)) }

fn check(wishes: [Wish], otherwise: Style?) {
  rules = wishes.map(wish => wish.rule())
  format = compile(rules, otherwise.map(style => style.display())) catch _ {
    expect not is_consistent(wishes, otherwise)
    return
  }

  expect is_consistent(wishes, otherwise)
  for x in probes {
    style = styles_at(wishes, otherwise, x)[0]
    wanted = asked(style, x)
    expect (x, previewed(format, x)) == (x, wanted)
    for account in Account.all { expect (x, in_sheet(format, x, account)) == (x, wanted) }

    // Even without its extra rules, the code leaves no minus in doubt.
    alone = shown_alone(format, x)
    expect alone == shown_alone(format, x, :by_reach)

    if has_digits(wanted.text) { expect (x, has_digits(alone.text)) == (x, true) }

    // Nor does it show a loss as a gain, unless its own sign is hidden.
    if x < 0 and signs[style.sign] != :hidden and not has_only_zeros(alone.text) {
      expect alone.text.has('-') or alone.text.has('(') or has_mark(alone)
    }

    if x >= 0 { expect not has_mark(alone) }
  }
}

test "any rules are either refused for a reason, or shown as asked" (
  wishes: List<Wish>,
  otherwise: Style?,
) {
  for count in 0..=min(wishes.size, 3) { check(wishes[..count], otherwise) }
  check(wishes, otherwise)
}

test "rules that divide up the numbers are shown as asked" (
  steps: List<(End, Style)>,
  last: Style,
) {
  var wishes = List<Wish>(), low: End? = none
  for (high, style) in steps.sorted_by(((end, _)) => (end.bound, end.is_included)) {
    wish = Wish { low, high, style }
    if probes.any(x => wish.covers(x)) { wishes.push(wish) }
    low = End { ..high, is_included: not high.is_included }
  }

  expect is_consistent(wishes, last)
  check(wishes.reversed(), last)
}

test "rules for the numbers just below zero are shown as asked" (styles: [Style; 3]) {
  low = End { bound: 3, is_included: true }
  zero = End { bound: 4, is_included: true }
  for sign in 0..signs.size {
    small = Wish {
      low,
      high: End { ..zero, is_included: false },
      style: Style { ..styles[0], sign },
    }

    check([small, Wish { low: zero, high: zero, style: styles[1] }], styles[2])
  }
}

// Gives each bound a display of its own. Only two fit in the code, so any others need formulas.
fn check_bounds(exact: [F64]) {
  rules = exact.map(x => Rule { range: Range.exactly(x), display: Display { suffix: "!" } })
  format = compile(rules, Display { sign: :minus_unless_zero })
  for bound in exact {
    for x in [bound.nextafter(-1e308), bound, bound.nextafter(1e308)] {
      expect (x, in_sheet(format, x, :by_wording).text.ends_with("!")) == (x, x == bound)
    }
  }
}

type Significand = Int where -999_999_999_999_999 <= it <= 999_999_999_999_999
type Exponent = Int where -307 <= it <= 293

test "any bound reads back exactly, from a code or a formula" (
  parts: [(Significand, Exponent); 4],
) {
  exact = parts.map(((digits, exponent)) => F64.from_decimal(digits, exponent))
  check_bounds(exact[..1])
  check_bounds(exact)
}

test "all 15 digits of a bound are written" {
  exponent = each(-321, -30, -15, -7, 0, 10, 293)
  sign = each(1, -1)
  check_bounds(List.filled_by(4, n => F64.from_decimal(sign * (123_456_789_012_345 + n), exponent)))
}

test "a preview matches the sheet for any digits, color and number" (
  digits: Digits,
  color: Color?,
  sign: SignIndex,
  value: F64,
  whole: i32,
  shift: u8,
) {
  display = Display { digits, color, sign: signs[sign] }
  format = compile([], display) catch :too_long(_) {
    expect digits.min_width > 50
    return
  }

  for x in [value, F64.from_decimal(whole, -Int(shift % 12))].filter(x => x.is_finite()) {
    expect previewed(format, x) == in_sheet(format, x, :by_wording)
  }
}

test "literal text is shown as it is, and leaves the number alone" (
  before: List<Tricky>,
  after: Text,
) {
  prefix = before.map(index => tricky[index]).join("")
  display = Display { digits: Digits { places: 1 }, prefix, suffix: after, sign: :hidden }
  format = compile([], display) catch problem {
    expect problem is :too_long(_) and prefix.size + after.size > 20
      or problem is :control_character(_)
        and after.char_list().any(char => char < ' ' or char is '\u{fffe}' | '\u{ffff}')
    return
  }

  expect in_sheet(format, -1234.5, :by_wording).text == "{prefix}1234.5{after}"
}

test "literal text stays in its own section, in the code and in extra rules" (
  texts: [(Tricky, Tricky); 5],
) {
  rules = List.filled_by(5, n => {
    prefix = tricky[texts[n].0]

    // A loss can only have a prefix that ends in a plus if its sign is hidden.
    sign: Sign = if prefix == "E+" { :hidden } else { :parentheses }
    display = Display { prefix, suffix: tricky[texts[n].1], sign }
    Rule { range: Range.exactly(F64(n - 2)), display }
  })

  format = compile(rules, Display {})
  for n, rule in rules {
    unsigned = "{rule.display.prefix}{(n - 2).abs()}{rule.display.suffix}"
    wanted = if n < 2 and rule.display.sign != :hidden { "({unsigned})" } else { unsigned }
    expect in_sheet(format, F64(n - 2), :by_wording).text == wanted
  }
}

test "a mark is literal text, in the code and in extra rules" (
  texts: [[Tricky; 4]; 4],
  is_number: Bool,
) {
  var rules = List<Rule>(), wanted = List<Text>()
  for n, drawn in texts {
    // A plus can't come just before the digits of a loss.
    parts = drawn.map(index => tricky[index].replace("+", "+0"))
    (before, suffix, after) = (parts[0], parts[2], parts[3])

    // Nor can the text have the whole mark already.
    is_repeated = parts[1].starts_with(before) and suffix.ends_with(after)
    prefix = if is_repeated { "a{parts[1]}" } else { parts[1] }
    digits: Digits? = if is_number { Digits {} } else { none }
    display = Display { digits, prefix, suffix, sign: :mark(Mark { before, after }) }
    rules.push(Rule { range: Range.exactly(F64(-n - 1)), display })
    wanted.push("{before}{prefix}{if is_number { "{n + 1}" } else { "" }}{suffix}{after}")
  }

  format = compile(rules, Display {})
  for n, text in wanted {
    expect in_sheet(format, F64(-n - 1), :by_wording).text == text
    expect previewed(format, F64(-n - 1)).text == text
  }
}

test "text that looks like one of a workbook's escapes stays as it is" {
  suffix = each("_x0022_%_x0022_", " per_x0020_unit")
  expect in_sheet(compile([], Display { suffix }), 5, :by_wording).text == "5{suffix}"
}

const tricky = [`"`, `\`, "%", ",", "0", "#", "?", ";", "[Red]", "E+", "*", "é", "_", "x0022_"]
type Tricky = Int where 0 <= it < 14

test "a number just above -0.5 that rounds to -1 keeps its sign" {
  blue = Display { color: :blue, sign: :minus_unless_zero }
  format = compile([Rule { range: Range.above(-0.5).and_below(0), display: blue }], Display {})
  (x, text) = each((-0.49, "0"), (-0.49999999999999994, "-1"))
  expect previewed(format, x) == Cell { text, color: "Blue" }
  expect in_sheet(format, x, each(Account.all)) == Cell { text, color: "Blue" }
}

test "at every scale and place, no sign is lost or gained to save a rule" {
  digits = Digits { optional_places: each(0..=30), scale: each(numformat.Scale.all) }
  exponent = -15 - digits.optional_places - digits.scale.power
  bound = F64.from_decimal(each(-500_000_000_000_000, -499_999_999_999_999), exponent)
  for start in [Range.at_least(bound), Range.above(bound)] {
    x = if start.has(bound) { bound } else { bound.nextafter(0) }
    for sign in [Sign.minus_unless_zero, Sign.hidden] {
      for range in [start.and_below(0), start.and_below(-bound)] {
        blue = Rule { range, display: Display { digits, color: :blue, sign } }
        format = compile([blue], Display { digits })
        cell = in_sheet(format, x, :by_wording)
        is_zero = has_only_zeros(cell.text)
        expect cell.text.starts_with("-") == (sign != :hidden and not is_zero)
        expect cell.color == "Blue" and previewed(format, x) == cell
      }
    }
  }
}

test "whatever one code can show gets no extra rules" {
  operators = ["<", "<=", "=", ">=", ">"]
  conditions = [-1000, 0, 1000].flat_map(bound => operators.map(operator => "[{operator}{bound}]"))
  first = each(conditions)
  for second in conditions + [""] {
    check_fits(if second.is_empty() { "{first}0;0" } else { "{first}0;{second}0;0" })
  }
}

// Asks for what the code would show if each section had its own suffix, and parentheses wherever
// the minus is dropped.
fn check_fits(code: Str) {
  pieces = [
    (Range.below(-1000), -2000.0),
    (Range.exactly(-1000), -1000.0),
    (Range.above(-1000).and_below(0), -5.0),
    (Range.exactly(0), 0.0),
    (Range.above(0).and_below(1000), 5.0),
    (Range.exactly(1000), 1000.0),
    (Range.above(1000), 2000.0),
  ]

  var rules = List<Rule>()
  for (range, x) in pieces {
    is_dropped = x < 0 and sheet.drops_minus(code, x, :by_wording)

    // The package doesn't write a code that the two accounts read differently.
    if x < 0 and is_dropped != sheet.drops_minus(code, x, :by_reach) { return }

    sign: Sign = if is_dropped { :parentheses } else { :minus_unless_zero }
    rules.push(Rule { range, display: Display { suffix: "/{sheet.section_for(code, x)}", sign } })
  }

  expect (code, compile(rules).extra_rules.size) == (code, 0)
}
