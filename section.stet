// One section of a format code, and which styles it can stand for.

import ./literal {
  Token, active_part, as_active, as_literal, has_no_quoting, quoted, reads_as, tightly_quoted,
  tokens_in,
}
import ./look { Look }
import ./mark { Mark }
import ./range { Range }
import ./style { Style }

// The sign that's written into a section. Every number that reaches the section gets it. A
// mark is kept behind a pointer, since the search copies many sections and most have none.
pub type WrittenSign = unmarked | minus | parentheses | trailing_minus | mark(Frozen<Mark>)

fn WrittenSign.opening(self) -> Str {
  match self {
    :minus => "-"
    :parentheses => "("
    :mark(mark) => mark.before
    :unmarked | :trailing_minus => ""
  }
}

fn WrittenSign.closing(self) -> Str {
  match self {
    :trailing_minus => "-"
    :parentheses => ")"
    :mark(mark) => mark.after
    :unmarked | :minus => ""
  }
}

// What a spreadsheet does with the minus of a negative number that reaches a section. A minus that
// it adds disappears if the digits round to zero.
pub type OwnMinus = added | dropped | uncertain

pub data Section { look: Look, sign: WrittenSign = :unmarked }

// Whether a number that reaches this section is shown as the style asks.
pub spec fn Section.is_right_for(self, value: F64, own_minus: OwnMinus, style: Style) -> Bool {
  if @look != style.look { return false }
  if value >= 0 { return @sign == :unmarked }

  digits = @look.digits
  sign = style.sign.simplest()
  may_round_to_zero = digits is some(shown) and not (value <= -shown.smallest_visible())
  must_round_to_zero = digits is some(shown) and value >= -shown.largest_invisible()
  match own_minus {
    :uncertain => false
    :added => @sign == :unmarked and digits is not none and match sign {
      :minus => not may_round_to_zero
      :minus_unless_zero => true
      :hidden => must_round_to_zero
      :parentheses | :trailing_minus | :mark(_) => false
    }
    :dropped => match @sign {
      :unmarked => sign == :hidden or (sign == :minus_unless_zero and must_round_to_zero)
      :minus => sign == :minus or (sign == :minus_unless_zero and not may_round_to_zero)
      :parentheses => sign == :parentheses
      :trailing_minus => sign == :trailing_minus
      :mark(mark) => sign == :mark(mark)
    }
  }
}

// How many signs a number gets from the section's own, its literal text and the spreadsheet, or
// none if that's in doubt. `is_zero` says whether the number's digits round to zero.
pub spec fn Section.sign_count(self, value: F64, own_minus: OwnMinus, is_zero: Bool) -> Int? {
  if @sign is :mark(mark) and not mark.is_one_sign() { return none }
  if @sign is :mark(mark) and not @look.has_room_for(mark) { return 2 }
  written = (if @sign == :unmarked { 0 } else { 1 }) + @look.signs_in_text()
  if value >= 0 or own_minus == :dropped { return written }
  if own_minus == :uncertain or @look.digits is none { return none }
  if is_zero { written } else { written + 1 }
}

// Whether a loss gets no plus here, and just one sign. It may have none if its digits round to
// zero.
pub spec fn Section.shows_as_loss(self, value: F64, own_minus: OwnMinus) -> Bool {
  must_round_to_zero = @look.digits is some(shown) and value >= -shown.largest_invisible()
  not @look.has_plus_in_text()
    and @sign_count(value, own_minus, true) is some(0 | 1)
    and (must_round_to_zero or @sign_count(value, own_minus, false) == 1)
}

// Returns a section that shows the range's numbers as the style asks, if there is one.
pub fn Section.showing(style: Style, range: Range, own_minus: OwnMinus) -> Section? {
  claim if result is some(section) {
    every value: F64 {
      if range.has(value) { section.is_right_for(value, own_minus, style) }
    }
  }

  look = style.look
  if not range.has_negatives() { return Section { look } }

  is_always_visible = look.digits is some(digits) and range.to.at <= -digits.smallest_visible()
  is_never_visible = look.digits is some(digits) and range.from.at >= -digits.largest_invisible()
  match own_minus {
    :uncertain => none
    :added => {
      is_enough = match style.sign.simplest() {
        :minus => is_always_visible
        :minus_unless_zero => look.digits is not none
        :hidden => is_never_visible
        :parentheses | :trailing_minus | :mark(_) => false
      }

      if is_enough { Section { look } } else { none }
    }
    :dropped => {
      // A written sign would land on the range's other numbers too.
      if not range.is_within(Range.below(0)) { return none }

      sign: WrittenSign = match style.sign.simplest() {
        :minus_unless_zero if is_never_visible => :unmarked
        :minus_unless_zero if look.digits is not none and not is_always_visible => return none
        :minus | :minus_unless_zero => :minus
        :parentheses => :parentheses
        :trailing_minus => :trailing_minus
        :hidden => :unmarked
        :mark(mark) => :mark(Frozen.of(mark))
      }

      Section { look, sign }
    }
  }
}

// What a spreadsheet should find in a section's code.
pub spec fn Section.tokens(self, condition: [u8]) -> [Token] {
  as_active(@color_code()) + as_active(condition) + @body_tokens()
}

spec fn Section.body_tokens(self) -> [Token] {
  @sign.tokens(@sign.opening())
    + as_literal(@look.prefix)
    + as_active(@digits_code())
    + as_literal(@look.suffix)
    + @sign.tokens(@sign.closing())
}

// A mark is literal text, and the other signs are symbols of the code.
spec fn WrittenSign.tokens(self, text: [u8]) -> [Token] {
  if self is :mark(_) { as_literal(text) } else { as_active(text) }
}

pub fn Section.code(self, condition: Str) -> Text {
  claim if has_no_quoting(condition) { reads_as(result, @tokens(condition)) }

  "{@color_code()}{condition}{@body()}"
}

// No text can scale the number or add a placeholder, since the same bytes are active without it.
pub proof fn text_has_no_effect(section: Section, condition: Str) {
  require has_no_quoting(condition)

  spec bare = Section {
    look: Look { ..section.look, prefix: "", suffix: "" },
    sign: if section.sign is :mark(_) { :unmarked } else { section.sign },
  }

  claim if section.code(condition) returns code and bare.code(condition) returns bare_code {
    active_part(tokens_in(code)) == active_part(tokens_in(bare_code))
  }

  literal.literal_text_is_not_active(section.look.prefix)

  // The same goes for the other side of the digits.
  literal.literal_text_is_not_active(section.look.suffix)
  prove active_part(section.body_tokens()) == active_part(bare.body_tokens())
}

fn Section.body(self) -> Text {
  claim reads_as(result, @body_tokens())

  body = if @look.digits is none { @text_only_body() } else { @body_with_digits() }

  // An empty code would mean the General format, so showing nothing takes empty quotes.
  if body.is_empty() { `""` } else { body }
}

fn Section.body_with_digits(self) -> Text {
  claim reads_as(result, @body_tokens())

  // A mark shares the quotes of the text beside it, which keeps the code short.
  if @sign is :mark(mark) {
    start = quoted(mark.before + @look.prefix)
    return "{start}{@digits_code()}{quoted(@look.suffix + mark.after)}"
  }

  prove has_no_quoting(@sign.opening()) and has_no_quoting(@sign.closing())
  "{@sign.opening()}{quoted(@look.prefix)}{@digits_code()}{quoted(@look.suffix)}{@sign.closing()}"
}

// The text is the caller's fields joined, and that mustn't make a code longer than they'd be apart.
// Only text without a mark needs tight quotes for that. A mark and its text go in the same quotes
// whichever fields that text came from, so joining those costs it nothing.
fn Section.text_only_body(self) -> Text {
  claim if @look.digits is none { reads_as(result, @body_tokens()) }

  if @sign is :mark(mark) { return quoted(mark.before + @look.prefix + mark.after) }

  prove has_no_quoting(@sign.opening()) and has_no_quoting(@sign.closing())
  "{@sign.opening()}{tightly_quoted(@look.prefix)}{@sign.closing()}"
}

fn Section.color_code(self) -> Text {
  claim has_no_quoting(result)

  @look.color.map(color => color.code()) else ""
}

fn Section.digits_code(self) -> Text {
  claim has_no_quoting(result)

  @look.digits.map(digits => digits.code()) else ""
}

// Returns what a cell shows when a finite number reaches this section.
pub fn Section.show(self, value: F64, own_minus: OwnMinus) -> Text {
  claim every style: Style {
    if value.is_finite() and @is_right_for(value, own_minus, style) {
      result.bytes == style.text_for(value, @look.show_digits(value), @look.shows_zero(value))
    }
  }

  digits = @look.show_digits(value)
  is_zero = @look.shows_zero(value)
  minus = if value < 0 and own_minus == :added and not is_zero { "-" } else { "" }
  "{minus}{@sign.opening()}{@look.prefix}{digits}{@look.suffix}{@sign.closing()}"
}
