// How a caller wants numbers to look.

import ./digits { Digits }
import ./literal { has_no_quoting }
import ./mark { Mark }
import ./range { Range }
import ./sign_text
import ./steps { Step, are_rising, have_clear_labels, largest_before }

// A position in the workbook's palette of 56 colors.
pub type PaletteIndex = Int where 1 <= it <= 56

pub type Color =
  | black
  | blue
  | cyan
  | green
  | magenta
  | red
  | white
  | yellow
  | palette(PaletteIndex)

// How a negative number shows its sign. `minus_unless_zero` is what a spreadsheet does by itself:
// it leaves the minus out when every digit shown is 0. That often saves a section.
pub type Sign = minus | minus_unless_zero | parentheses | trailing_minus | hidden | mark(Mark)

// Returns the sign that a mark is spelled like, if there is one, so that the two can share a
// section.
internal fn Sign.simplest(self) -> Sign {
  match self {
    :mark(Mark { before: "-", after: "" }) => :minus
    :mark(Mark { before: "(", after: ")" }) => :parentheses
    :mark(Mark { before: "", after: "-" }) => :trailing_minus
    else => self
  }
}

pub data Display {
  // With none, only the prefix and the suffix are shown.
  digits: Digits? = Digits {},
  prefix: Text = "",
  suffix: Text = "",
  color: Color? = none,
  sign: Sign = :minus,
  // A number takes the last of these that it reaches. Under the first, it has the digits above.
  steps: List<Step> = [],
  // Literal text between the digits and the suffix, for numbers under the first step.
  label: Text = "",
}

// Shows this text in place of the number. A negative number still gets its sign.
pub fn Display.only_text(text: Str) -> Display { Display { digits: none, prefix: text } }

internal spec fn Display.has_good_steps(self) -> Bool {
  are_rising(@steps, @digits) and have_clear_labels(@steps, @label)
}

// Whether a number reaches the step with this level. The first step's is 1, and 0 is under it.
internal spec fn Display.reaches(self, level: Int, value: F64) -> Bool {
  if not (0 < level <= @steps.size) { return level == 0 }
  @digits is some(own) and value.abs() > largest_before(@steps, level - 1, own)
}

// The level of the last step that a number reaches, of the first `count`.
internal spec fn Display.last_reached(self, count: Int, value: F64) -> Int {
  claim 0 <= result <= @steps.size and @reaches(result, value)
  claim every later in result + 1..count + 1 { not @reaches(later, value) }

  if count <= 0 {
    0
  } else if @reaches(count, value) {
    count
  } else {
    @last_reached(count - 1, value)
  }
}

// How this display asks for one number to be shown.
internal spec fn Display.at(self, value: F64) -> Display {
  @written_out(@last_reached(@steps.size, value))
}

spec fn Display.has_look(self, level: Int, look: Look) -> Bool {
  0 <= level <= @steps.size
    and look.digits == @digits_at(level)
    and look.color == @color
    and if @digits is none {
      look.prefix.bytes == @prefix.bytes + @label_at(level).bytes + @suffix.bytes
        and look.suffix == ""
    } else {
      look.prefix == @prefix and look.suffix.bytes == @label_at(level).bytes + @suffix.bytes
    }
}

// Whether the look is that of a step, and the number hasn't reached any level that has it.
internal spec fn Display.is_unreached(self, look: Look, value: F64) -> Bool {
  (any level in 0..@steps.size + 1 { @has_look(level, look) })
    and every level in 0..@steps.size + 1 {
      if @has_look(level, look) { not @reaches(level, value) }
    }
}

// Returns a display with no steps or label, as a caller would write it by hand for the numbers that
// have reached this many steps. With no digits, all of its text is in the prefix, so that displays
// that show the same are equal.
internal fn Display.written_out(self, level: Size) -> Display {
  claim @has_look(level, result.look()) and result.sign == @sign

  suffix = @label_at(level) + @suffix
  if @digits is none {
    return Display { digits: none, prefix: @prefix + suffix, color: @color, sign: @sign }
  }

  Display { digits: @digits_at(level), prefix: @prefix, suffix, color: @color, sign: @sign }
}

fn Display.label_at(self, level: Size) -> Str {
  if level == 0 { @label } else { @steps[level - 1].label }
}

fn Display.digits_at(self, level: Size) -> Digits? {
  if level == 0 { @digits } else { @digits.map(own => @steps[level - 1].digits(own)) }
}

// A number reaches the step at `index` if its size is above this.
internal fn Display.largest_before(self, index: Size) -> F64 {
  largest_before(@steps, index, @digits else panic("only a display with digits has steps"))
}

// Returns the largest size that's too small for this look, if it first comes at one of the steps.
internal fn Display.largest_before_look(self, look: Look) -> F64? {
  claim if result is some(size) { size > 0 }
  claim every value: F64 {
    if value.is_finite() and @is_unreached(look, value) {
      result is some(size) and value.abs() <= size
    }
  }

  for level in 0..@steps.size + 1 {
    // The digits are compared first, since writing a step out copies its text.
    if @digits_at(level) != look.digits or @written_out(level).look() != look { continue }
    return if level == 0 { none } else { @largest_before(level - 1) }
  }

  none
}

// All of a display that's been written out, apart from its sign.
pub data Look { digits: Digits?, prefix: Text, suffix: Text, color: Color? }

internal fn Display.look(self) -> Look {
  Look { digits: @digits, prefix: @prefix, suffix: @suffix, color: @color }
}

// Whether two displays show the numbers in this range alike.
internal fn Display.agrees_with(self, other: Display, range: Range) -> Bool {
  @look() == other.look() and (@sign == other.sign or not range.has_negatives())
}

pub spec fn is_alike_at(value: F64, a: Display, b: Display) -> Bool {
  a.digits == b.digits
    and a.prefix == b.prefix
    and a.suffix == b.suffix
    and a.color == b.color
    and (value >= 0 or a.sign == b.sign)
}

// The text that this display asks for, given the number's digits and whether they round to zero.
pub spec fn Display.text_for(self, value: F64, digits: [u8], is_zero: Bool) -> [u8] {
  unsigned = @prefix.bytes + digits + @suffix.bytes
  match @sign {
    _ if value >= 0 => unsigned
    :hidden => unsigned
    :minus_unless_zero if is_zero => unsigned
    :minus | :minus_unless_zero => "-".bytes + unsigned
    :parentheses => "(".bytes + unsigned + ")".bytes
    :trailing_minus => unsigned + "-".bytes
    :mark(mark) => mark.before.bytes + unsigned + mark.after.bytes
  }
}

// Returns the digits that are shown for a finite number, if there are any.
internal fn Look.show_digits(self, value: F64) -> Text {
  @digits.map(digits => digits.show(value)) else ""
}

// Whether there are digits, and all those that are shown for this finite number are 0.
internal fn Look.shows_zero(self, value: F64) -> Bool {
  @digits is some(digits) and digits.rounds_to_zero(value)
}

// Whether the literal text would itself be read as a negative sign.
internal fn Look.has_sign_in_text(self) -> Bool {
  prefix = sign_text.as_seen(@prefix)
  suffix = sign_text.as_seen(@suffix)
  if @digits is none {
    whole = prefix + suffix
    return sign_text.is_parenthesized(whole) or sign_text.is_minus_prefix(whole)
  }

  sign_text.has_sign(prefix, suffix)
}

// Whether the literal text would be read as a plus sign. One after the digits, as in "5+", isn't.
internal fn Look.has_plus_in_text(self) -> Bool {
  prefix = sign_text.as_seen(@prefix)
  if @digits is not none { return sign_text.is_plus_prefix(prefix) }
  sign_text.is_plus_prefix(prefix + sign_text.as_seen(@suffix))
}

// Whether the literal text has all of this mark already, or looks like two signs together with it.
internal fn Look.doubles(self, mark: Mark) -> Bool {
  if @digits is not none {
    return (@prefix.starts_with(mark.before) and @suffix.ends_with(mark.after))
      or mark.has_two_signs_with(@prefix, @suffix)
  }

  // The text can pair up with either side of the mark. The space says that it touches no digits.
  whole = @prefix + @suffix
  (whole.starts_with(mark.before) and whole.ends_with(mark.after))
    or mark.has_two_signs_with(whole, "")
    or mark.has_two_signs_with("", " {whole}")
}

internal spec fn Look.has_room_for(self, mark: Mark) -> Bool {
  opaque

  not @doubles(mark)
}

// How many kinds of sign the literal text has, of a negative sign and a plus.
pub spec fn Look.signs_in_text(self) -> Int {
  (if @has_sign_in_text() { 1 } else { 0 }) + (if @has_plus_in_text() { 1 } else { 0 })
}

// These are the characters of XML 1.0, apart from a carriage return, which its readers change.
pub spec fn is_storable(text: Str) -> Bool {
  every char in utf8_chars(text) { char is 0x09 | 0x0a | 0x20..=0xfffd | 0x10000..=0x10ffff }
}

internal fn Display.has_unstorable_text(self) -> Bool {
  claim result == not (is_storable(@prefix) and is_storable(@suffix))

  has_unstorable_char(@prefix) or has_unstorable_char(@suffix)
}

pub fn has_unstorable_char(text: Str) -> Bool {
  claim result == not is_storable(text)

  text.char_list().any(is_unstorable)
}

// A workbook's XML can't hold these, and a NUL could cut a code short.
fn is_unstorable(char: Char) -> Bool {
  (char < ' ' and char != '\t' and char != '\n') or char is '\u{fffe}' | '\u{ffff}'
}

internal fn Color.code(self) -> Text {
  claim has_no_quoting(result)

  match self {
    :black => "[Black]"
    :blue => "[Blue]"
    :cyan => "[Cyan]"
    :green => "[Green]"
    :magenta => "[Magenta]"
    :red => "[Red]"
    :white => "[White]"
    :yellow => "[Yellow]"
    :palette(index) => "[Color{index}]"
  }
}
