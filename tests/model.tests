// Compiles generated rules, and compares three things for many values: what the rules ask for, what
// the stand-in spreadsheet makes of the compiled text, and the preview.

import numformat { Color, Digits, Display, Range, Rule, compile }
import ./helpers { SignIndex, has_digits, has_only_zeros, in_sheet, previewed, shown_alone, signs }
import ./sheet { Account, Cell }

const bounds = [-1e6, -1000.0, -0.5, -0.004, 0.0, 0.004, 1.0, 1000.0, 1e6]

// Each bound, its two neighbors, and numbers past the ends.
const probes: List<F64> =
  bounds.flat_map(x => [x.nextafter(-1e9), x, x.nextafter(1e9)]) + [-1e12, -0.0, 1e12]

// With few looks and bounds, ranges often touch, overlap or look alike.
const looks: List<Display> = [
  Display {},
  Display { digits: Digits { places: 2, is_grouped: true }, prefix: "$", color: :red },
  Display { digits: Digits { optional_places: 1, scale: :thousands }, suffix: `,%";0` },
  Display.only_text("n/a"),
]

type LookIndex = Int where 0 <= it < 4
type BoundIndex = Int where 0 <= it < 9
data DrawnStyle { look: LookIndex, sign: SignIndex }
data End { bound: BoundIndex, is_included: Bool }
data Wish { low: End?, high: End?, style: DrawnStyle }

fn DrawnStyle.display(self) -> Display { Display { ..looks[@look], sign: signs[@sign] } }

fn Wish.covers(self, x: F64) -> Bool {
  if @low is some(low)
      and not (bounds[low.bound] < x or (low.is_included and x == bounds[low.bound])) {
    return false
  }

  if @high is some(high) {
    x < bounds[high.bound] or (high.is_included and x == bounds[high.bound])
  } else {
    true
  }
}

fn Wish.rule(self) -> Rule {
  var range = Range.everything()
  if @low is some(End { bound, is_included }) {
    range = if is_included { Range.at_least(bounds[bound]) } else { Range.above(bounds[bound]) }
  }

  if @high is some(End { bound, is_included }) {
    range = if is_included {
      range.and_at_most(bounds[bound])
    } else {
      range.and_below(bounds[bound])
    }
  }

  Rule { range, display: @style.display() }
}

// What a style asks for, by way of a code that's written by hand for the number's size alone.
fn asked(style: DrawnStyle, x: F64) -> Cell {
  codes = ["0", `[Red]"$"#,##0.00`, `0.#,",%"\"";0"`, `"n/a"`]
  Cell { text, color } = sheet.show(codes[style.look], x.abs(), :by_wording)
  is_zero = ["0", "$0.00", `0.,%";0`].has(text)
  signed = match signs[style.sign] {
    _ if x >= 0 => text
    :hidden => text
    :minus_unless_zero if is_zero => text
    :minus | :minus_unless_zero => "-{text}"
    :parentheses => "({text})"
    :trailing_minus => "{text}-"
    :mark(mark) => "{mark.before}{text}{mark.after}"
  }

  Cell { text: signed, color }
}

fn styles_at(wishes: [Wish], otherwise: DrawnStyle?, x: F64) -> List<DrawnStyle> {
  styles = wishes.filter(wish => wish.covers(x)).map(wish => wish.style)
  if styles.is_empty() and otherwise is some(style) { [style] } else { styles }
}

// Rules have to be refused exactly when a range is empty, or some number has no display or two.
fn is_consistent(wishes: [Wish], otherwise: DrawnStyle?) -> Bool {
  wishes.all(wish => probes.any(x => wish.covers(x))) and probes.all(x => {
    styles = styles_at(wishes, otherwise, x)
    first = styles.first() else return false
    styles.all(style => style.look == first.look and (x >= 0 or style.sign == first.sign))
  })
}

fn has_mark(cell: Cell) -> Bool { [" CR", "▲", "<"].any(mark => cell.text.contains(mark)) }

fn check(wishes: [Wish], otherwise: DrawnStyle?) {
  rules = wishes.map(wish => wish.rule())
  format = compile(rules, otherwise.map(style => style.display())) catch _ {
    expect not is_consistent(wishes, otherwise)
    return
  }

  expect is_consistent(wishes, otherwise)
  for x in probes {
    style = styles_at(wishes, otherwise, x)[0]
    wanted = asked(style, x)
    expect (x, previewed(format, x)) == (x, wanted)
    for account in Account.all { expect (x, in_sheet(format, x, account)) == (x, wanted) }

    // Even without its extra rules, the code leaves no minus in doubt.
    alone = shown_alone(format, x)
    expect alone == shown_alone(format, x, :by_reach)

    if has_digits(wanted.text) { expect (x, has_digits(alone.text)) == (x, true) }

    // Nor does it show a loss as a gain, unless its own sign is hidden.
    if x < 0 and signs[style.sign] != :hidden and not has_only_zeros(alone.text) {
      expect alone.text.has('-') or alone.text.has('(') or has_mark(alone)
    }

    if x >= 0 { expect not has_mark(alone) }
  }
}

test "any rules are either refused for a reason, or shown as asked" (
  wishes: List<Wish>,
  otherwise: DrawnStyle?,
) {
  for count in 0..=min(wishes.size, 3) { check(wishes[..count], otherwise) }
  check(wishes, otherwise)
}

test "rules that divide up the numbers are shown as asked" (
  steps: List<(End, DrawnStyle)>,
  last: DrawnStyle,
) {
  var wishes = List<Wish>(), low: End? = none
  for (high, style) in steps.sorted_by(((end, _)) => (end.bound, end.is_included)) {
    wish = Wish { low, high, style }
    if probes.any(x => wish.covers(x)) { wishes.push(wish) }
    low = End { ..high, is_included: not high.is_included }
  }

  expect is_consistent(wishes, last)
  check(wishes.reversed(), last)
}

test "rules for the numbers just below zero are shown as asked" (styles: [DrawnStyle; 3]) {
  low = End { bound: 3, is_included: true }
  zero = End { bound: 4, is_included: true }
  for sign in 0..signs.size {
    small = Wish {
      low,
      high: End { ..zero, is_included: false },
      style: DrawnStyle { ..styles[0], sign },
    }

    check([small, Wish { low: zero, high: zero, style: styles[1] }], styles[2])
  }
}

test "a preview matches the sheet for any digits, color and number" (
  digits: Digits,
  color: Color?,
  sign: SignIndex,
  value: F64,
  whole: i32,
  shift: u8,
) {
  display = Display { digits, color, sign: signs[sign] }
  format = compile([], display) catch :too_long(_) {
    expect digits.min_width > 50
    return
  }

  for x in [value, F64.from_decimal(whole, -Int(shift % 12))].filter(x => x.is_finite()) {
    expect previewed(format, x) == in_sheet(format, x, :by_wording)
  }
}
