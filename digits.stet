// The digits of a number: the placeholders that ask for them in a code, and what a cell then shows.

import ./literal { has_no_quoting }

// A spreadsheet keeps and shows this many significant digits.
const precision = 15

// A format code can ask for at most 30 decimal places.
pub type Places = Int where 0 <= it <= 30

// Each digit takes one of a code's 255 characters.
pub type Width = Int where 1 <= it <= 255

// The number is multiplied by 10 to this power before it's shown. Only `percent` adds a symbol, so
// give the others a suffix such as "K".
pub table Scale | power: Int | symbol: Str {
  percent       | 2          | "%"
  ones          | 0          | ""
  thousands     | -3         | ","
  millions      | -6         | ",,"
  billions      | -9         | ",,,"
  trillions     | -12        | ",,,,"
}

pub data Digits {
  // The decimal places that are always shown.
  places: Places = 0,
  // This many more are shown too, unless they're trailing zeros. A spreadsheet shows the
  // decimal point even if no digit follows it.
  optional_places: Places = 0,
  // The whole part is padded with zeros to this many digits.
  min_width: Width = 1,
  // Whether the whole part has thousands separators.
  is_grouped: Bool = false,
  scale: Scale = :ones,
} where places + optional_places <= 30

fn Digits.rounded_places(self) -> Places { @places + @optional_places }

// Returns placeholders such as `#,##0.0#,,`.
internal fn Digits.code(self) -> Text {
  claim has_no_quoting(result)

  zeros = "0".repeat(@min_width)
  whole = if @is_grouped { grouped(zeros.pad_start(4, '#')) } else { zeros }
  fraction = "0".repeat(@places).pad_end(@rounded_places(), '#')
  "{whole}{@point()}{fraction}{@scale.symbol}"
}

// Returns what a cell shows for a finite number, without its sign.
internal fn Digits.show(self, value: F64) -> Text {
  places = @rounded_places()
  all = @rounded(value).pad_start(places + @min_width, '0')
  whole = all[..all.size - places]

  var fraction = all[all.size - places..]
  while fraction.size > @places and fraction.ends_with("0") {
    decreases fraction.size

    fraction = fraction[..fraction.size - 1]
  }

  percent = if @scale == :percent { "%" } else { "" }
  "{if @is_grouped { grouped(whole) } else { whole }}{@point()}{fraction}{percent}"
}

// The number that shows as 1.
pub spec fn Scale.unit(self) -> F64 {
  match self {
    :percent => 0.01
    :ones => 1
    :thousands => 1e3
    :millions => 1e6
    :billions => 1e9
    :trillions => 1e12
  }
}

internal fn Digits.rounds_to_zero(self, value: F64) -> Bool {
  claim if result { value.abs() < @scale.unit() / 2 }
  claim if value <= -@smallest_visible() { not result }
  claim if -@largest_invisible() <= value <= 0 { result }

  size = value.abs()
  size < @smallest_visible() and (size <= @largest_invisible() or @rounded(value) == "0")
}

// Half of the last place. No number that's at least this far from zero rounds to zero.
internal fn Digits.smallest_visible(self) -> F64 {
  claim 0 < result <= @scale.unit() / 2

  half_places[@last_place()]
}

// The last number of 15 digits before `smallest_visible`, so no bound lies between the two. Every
// number that's at most this far from zero rounds to zero, but some in between don't.
internal fn Digits.largest_invisible(self) -> F64 {
  claim 0 < result < @smallest_visible()

  under_half_places[@last_place()]
}

// How many places the last digit shown is to the right of whole trillions.
fn Digits.last_place(self) -> Int { @rounded_places() + @scale.power - Scale.trillions.power }

// Half of each place that can be the last, from whole trillions to a percentage's 30th decimal.
// It's a table because a proof can't follow `from_decimal`.
const half_places: List<F64> = List.filled_by(45, index => F64.from_decimal(5, 11 - index))

const under_half_places: List<F64> =
  List.filled_by(45, index => F64.from_decimal(499_999_999_999_999, -3 - index))

// A power of ten, from one to a hundred trillion.
pub type Magnitude = Int where 0 <= it <= 14

// The last number of 15 digits that's rounded to less than 10 to this power.
internal fn Digits.largest_under(self, magnitude: Magnitude) -> F64 {
  claim 0 < result
  claim if magnitude + @scale.power >= 0 { is_just_under(result, magnitude) }

  nines = magnitude + Scale.trillions.power + @last_place()
  if nines < 0 { return @largest_invisible() }

  // Places past the 15th digit make no difference.
  under_powers[magnitude][min(nines, precision)]
}

pub spec fn power_of_ten(magnitude: Magnitude) -> F64 {
  [1.0, 1e1, 1e2, 1e3, 1e4, 1e5, 1e6, 1e7, 1e8, 1e9, 1e10, 1e11, 1e12, 1e13, 1e14][magnitude]
}

// Whether a size is under 10 to this power, by not much more than half.
pub spec fn is_just_under(size: F64, magnitude: Magnitude) -> Bool {
  power_of_ten(magnitude) * 0.49 < size < power_of_ten(magnitude)
}

// For each magnitude, the numbers that go 0.4999…, 0.9499…, 0.9949… and so on to 15 nines.
const under_powers: List<List<F64>> = List.filled_by(15, magnitude => {
  List.filled_by(precision + 1, nines => {
    half_place = Int(10).pow(precision - nines) / 2
    F64.from_decimal(Int(10).pow(precision) - half_place - 1, magnitude - precision)
  })
})

// Whether a spreadsheet would read this number back unchanged from a condition or a formula.
pub fn is_writable(value: F64) -> Bool {
  (digits, _) = value.decimal_digits() else return false
  is_in_range = value == 0 or F64.smallest_normal() <= value.abs() < 1e308
  is_in_range and digits.abs() < Int(10).pow(precision)
}

fn Digits.point(self) -> Str {
  if @rounded_places() > 0 { "." } else { "" }
}

// Returns the scaled number's size, counted in units of the last place. A spreadsheet rounds the
// number's first 15 decimal digits and not its binary value, so 1.005 shows as 1.01.
fn Digits.rounded(self, value: F64) -> Text {
  (digits, exponent) = value.abs().decimal_digits() else panic("the number is finite")
  excess = max("{digits}".size - precision, 0)
  kept = without_last_digits(digits, excess)
  shift = exponent + excess + @scale.power + @rounded_places()
  if kept == 0 { return "0" }
  if shift >= 0 { "{kept}{"0".repeat(shift)}" } else { "{without_last_digits(kept, -shift)}" }
}

// Divides by 10 to the power of `count`, and rounds a half up.
fn without_last_digits(digits: Int, count: Int) -> Int {
  var left = digits, last_dropped = 0
  for _ in 0..count {
    last_dropped = left % 10
    left /= 10
  }

  if last_dropped >= 5 { left + 1 } else { left }
}

fn grouped(whole: Str) -> Text {
  claim if has_no_quoting(whole) { has_no_quoting(result) }

  var text = ""
  for index, digit in whole.bytes {
    if index > 0 and (whole.size - index) % 3 == 0 { text.push(',') }
    text.push(digit)
  }

  text
}
