// How a number looks apart from its own sign, and which signs a reader would see in that text.

import ./color { Color }
import ./digits { Digits }
import ./mark { Mark }
import ./sign_text { as_seen }

// Any label is part of the suffix. With no digits, all of the text is in the prefix, so that looks
// that show the same are equal.
pub data Look {
  digits: Digits? = Digits {},
  prefix: Text = "",
  suffix: Text = "",
  color: Color? = none,
} where digits is not none or suffix == ""

// Returns the digits that are shown for a finite number, if there are any.
pub fn Look.show_digits(self, value: F64) -> Text {
  @digits.map(digits => digits.show(value)) else ""
}

// Whether there are digits, and all those that are shown for this finite number are 0.
pub fn Look.shows_zero(self, value: F64) -> Bool {
  @digits is some(digits) and digits.rounds_to_zero(value)
}

// Whether the literal text would itself be read as a negative sign.
pub fn Look.has_sign_in_text(self) -> Bool {
  prefix = as_seen(@prefix)
  if @digits is none {
    sign_text.is_parenthesized(prefix) or sign_text.is_minus_prefix(prefix)
  } else {
    sign_text.has_sign(prefix, as_seen(@suffix))
  }
}

// Whether the literal text would be read as a plus sign. One after the digits, as in "5+", isn't.
pub fn Look.has_plus_in_text(self) -> Bool { sign_text.is_plus_prefix(as_seen(@prefix)) }

// Whether the literal text has all of this mark already, or looks like two signs together with it.
pub fn Look.doubles(self, mark: Mark) -> Bool {
  if @digits is not none {
    return (@prefix.starts_with(mark.before) and @suffix.ends_with(mark.after))
      or mark.has_two_signs_with(@prefix, @suffix)
  }

  // The text can pair up with either side of the mark. The space says that it touches no digits.
  (@prefix.starts_with(mark.before) and @prefix.ends_with(mark.after))
    or mark.has_two_signs_with(@prefix, "")
    or mark.has_two_signs_with("", " {@prefix}")
}

pub spec fn Look.has_room_for(self, mark: Mark) -> Bool {
  opaque

  not @doubles(mark)
}

// How many kinds of sign the literal text has, of a negative sign and a plus.
pub spec fn Look.signs_in_text(self) -> Int {
  (if @has_sign_in_text() { 1 } else { 0 }) + (if @has_plus_in_text() { 1 } else { 0 })
}
