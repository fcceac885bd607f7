// A whole format code: its sections, the conditions that choose among them, and how a spreadsheet
// follows those.

import ./literal { Token, as_active, has_no_quoting, reads_as }
import ./look { Look }
import ./range { Cut, Range }
import ./section { OwnMinus, Section }
import ./style { Style }

pub const max_length = 255

pub table Comparison | symbol: Str {
  at_least           | ">="
  above              | ">"
  below              | "<"
  at_most            | "<="
  exactly            | "="
}

pub data Condition { comparison: Comparison, bound: F64 }

// These two hold for the numbers on one side of a cut.
pub fn Condition.above_cut(cut: Cut) -> Condition {
  Condition { comparison: if cut.is_after { :above } else { :at_least }, bound: cut.at }
}

pub fn Condition.below_cut(cut: Cut) -> Condition {
  Condition { comparison: if cut.is_after { :at_most } else { :below }, bound: cut.at }
}

pub fn Condition.holds(self, value: F64) -> Bool {
  match @comparison {
    :at_least => value >= @bound
    :above => value > @bound
    :below => value < @bound
    :at_most => value <= @bound
    :exactly => value == @bound
  }
}

fn Condition.range(self) -> Range {
  match @comparison {
    :at_least => Range.at_least(@bound)
    :above => Range.above(@bound)
    :below => Range.below(@bound)
    :at_most => Range.at_most(@bound)
    :exactly => Range.exactly(@bound)
  }
}

// The smallest range with all the numbers that fail the condition.
fn Condition.rest(self) -> Range {
  match @comparison {
    :at_least => Range.below(@bound)
    :above => Range.at_most(@bound)
    :below => Range.at_least(@bound)
    :at_most => Range.above(@bound)
    :exactly => Range.everything()
  }
}

// Returns conditions that all hold just where a finite number is in this range, which isn't empty.
pub fn conditions_of(range: Range) -> List<Condition> {
  claim if range.is_proper() {
    every value: F64 {
      if value.is_finite() {
        result.all(condition => condition.holds(value)) == range.has(value)
      }
    }
  }

  Range { from, to } = range
  if from.at == to.at { return [Condition { comparison: :exactly, bound: from.at }] }

  [Condition.above_cut(from), Condition.below_cut(to)].filter(it => it.bound.is_finite())
}

const not_negative = Condition { comparison: :at_least, bound: 0 }
const positive = Condition { comparison: :above, bound: 0 }
const negative = Condition { comparison: :below, bound: 0 }

// A number goes to the section of the first condition that holds, or else to one more section.
pub data Routing { conditions: List<Condition> } where conditions.size <= 2

pub fn Routing.section_count(self) -> Size { @conditions.size + 1 }

pub fn Routing.index_for(self, value: F64) -> Size {
  @conditions.find_where(condition => condition.holds(value)) else @conditions.size
}

// Returns the section that all of a range's numbers go to, or none if they may be split up.
pub fn Routing.index_for_all(self, range: Range) -> Size? {
  claim if result is some(index) {
    every value: F64 {
      if value.is_finite() and range.has(value) { @index_for(value) == index }
    }
  }

  for index, condition in @conditions {
    if range.is_within(condition.range()) { return index }
    if not range.misses(condition.range()) { return none }
  }

  @conditions.size
}

// Whether any of a range's numbers may go to this section.
pub fn Routing.may_send(self, range: Range, index: Size) -> Bool {
  claim every value: F64 {
    if value.is_finite() and range.has(value) and @index_for(value) == index { result }
  }

  if @index_for_all(range) is some(only) { only == index } else { true }
}

// The smallest range with all the numbers that go to a section.
pub fn Routing.reach(self, index: Size) -> Range {
  var range = @conditions.get(index).map(condition => condition.range()) else Range.everything()
  for earlier in @conditions[..index] { range = range.intersection(earlier.rest()) }
  range
}

// Excel drops the minus in the second section of `a;b`, and under a condition that only negative
// numbers meet. It adds one in a section that negative and positive numbers share. In the other
// cases it guesses at what the author meant, and accounts of that differ.
pub fn Routing.own_minus(self, index: Size) -> OwnMinus {
  if @conditions.get(index) is some(condition) {
    if condition.range().is_within(Range.below(0)) { return :dropped }
  } else if @conditions is [only] {
    if only == not_negative { return :dropped }
    if only.comparison is :below | :at_most { return :uncertain }
  }

  if @reach(index).has_positives() { :added } else { :uncertain }
}

// A code with no conditions in it sorts numbers by their sign.
fn Routing.is_implied(self) -> Bool {
  claim if result {
    every value: F64 {
      by_sign = if value < 0 { 1 } else if value == 0 and @section_count() == 3 { 2 } else { 0 }
      if value.is_finite() { @index_for(value) == by_sign }
    }
  }

  @conditions == [not_negative] or @conditions == [positive, negative]
}

fn Routing.condition_text(self, index: Size) -> Text {
  claim has_no_quoting(result)

  if @is_implied() { return "" }
  condition = @conditions.get(index) else return ""
  "[{condition.comparison.symbol}{condition.bound.without_exponent()}]"
}

// How much of a code's length isn't its sections: the conditions, and a semicolon for each.
pub fn Routing.length(self) -> Int {
  var length = 0
  for index in 0..@conditions.size { length += @condition_text(index).size + 1 }
  length
}

pub data Code { routing: Routing, sections: List<Section> }
  where sections.size == routing.conditions.size + 1

pub spec fn Code.look_for(self, value: F64) -> Look { @sections[@routing.index_for(value)].look }

// Whether the section that a number goes to shows it as the style asks.
pub spec fn Code.is_right_for(self, value: F64, style: Style) -> Bool {
  index = @routing.index_for(value)
  @sections[index].is_right_for(value, @routing.own_minus(index), style)
}

pub spec fn Code.is_right_for_all(self, range: Range, style: Style) -> Bool {
  every value: F64 {
    if value.is_finite() and range.has(value) { @is_right_for(value, style) }
  }
}

// How many signs a number gets in its section, or none if that's in doubt.
pub spec fn Code.sign_count(self, value: F64, is_zero: Bool) -> Int? {
  index = @routing.index_for(value)
  @sections[index].sign_count(value, @routing.own_minus(index), is_zero)
}

pub spec fn Code.shows_as_loss(self, value: F64) -> Bool {
  index = @routing.index_for(value)
  @sections[index].shows_as_loss(value, @routing.own_minus(index))
}

pub proof fn has_one_sign(code: Code, value: F64, style: Style, is_zero: Bool) {
  require value < 0, code.is_right_for(value, style), style.look.signs_in_text() == 0
  require style.sign != :hidden, not (style.sign == :minus_unless_zero and is_zero)
  require if style.sign is :mark(mark) { mark.is_one_sign() }
  require if style.sign.simplest() is :mark(mark) { style.look.has_room_for(mark) }
  require if is_zero {
    style.look.digits is some(shown) and not (value <= -shown.smallest_visible())
  }

  require if style.look.digits is some(shown) and value >= -shown.largest_invisible() { is_zero }

  claim code.sign_count(value, is_zero) == 1
}

pub proof fn has_no_added_sign(code: Code, value: F64, style: Style, is_zero: Bool) {
  require value.is_finite(), code.is_right_for(value, style)
  require value >= 0 or style.sign == :hidden or (style.sign == :minus_unless_zero and is_zero)
  require if is_zero {
    style.look.digits is some(shown) and not (value <= -shown.smallest_visible())
  }

  require if style.look.digits is some(shown) and -shown.largest_invisible() <= value <= 0 {
    is_zero
  }

  claim code.sign_count(value, is_zero) == style.look.signs_in_text()
}

// Returns a code for just one style, which is right for every number in the range.
pub fn Code.showing(style: Style, range: Range) -> Code {
  claim result.is_right_for_all(range, style)

  if Section.showing(style, range, :added) is some(section) {
    return Code { routing: Routing { conditions: [] }, sections: [section] }
  }

  signed = Section.showing(style, Range.below(0), :dropped)
    else panic("a sign that the spreadsheet can't add can be written")

  // If no number will reach the first section, it's as short as it can be.
  unsigned = if range.is_within(Range.below(0)) { Look {} } else { style.look }
  Code {
    routing: Routing { conditions: [not_negative] },
    sections: [Section { look: unsigned }, signed],
  }
}

// Whether this code shows every number in the range as the style asks.
pub fn Code.serves(self, style: Style, range: Range) -> Bool {
  claim if result { @is_right_for_all(range, style) }

  parts_by_sign(range).all(part => @serves_in_one_section(style, part))
}

// What a spreadsheet should find in the text of the first `count` sections.
pub spec fn Code.tokens(self, count: Int) -> [Token] {
  if not (0 < count <= @sections.size) { return [] }
  last = @sections[count - 1].tokens(@routing.condition_text(count - 1))
  if count == 1 { last } else { @tokens(count - 1) + as_active(";") + last }
}

pub fn Code.text(self) -> Text {
  claim reads_as(result, @tokens(@sections.size))

  prove has_no_quoting(";") and has_no_quoting("")
  var text = ""
  for index, section in @sections {
    invariant reads_as(text, @tokens(index))

    if index > 0 { text.push(';') }
    text.add(section.code(@routing.condition_text(index)))
  }

  text
}

// Whether a spreadsheet has room for this text as a code. A character that takes two UTF-16 units
// counts twice.
pub spec fn is_short_enough(code: Str) -> Bool {
  chars = utf8_chars(code)
  chars.size + chars.count(char => char >= 0x10000) <= 255
}

pub fn Code.length(self) -> Int { utf16_length(@text()) }

// The length as a spreadsheet counts it.
pub fn utf16_length(text: Str) -> Int {
  claim (result <= max_length) == is_short_enough(text)

  text.char_list().sum(char => if Int(char) > 0xffff { 2 } else { 1 })
}

// Splits a range into its negative numbers, zero and its positive numbers, where it has them.
pub fn parts_by_sign(range: Range) -> List<Range> {
  signs = [Range.below(0), Range.exactly(0), Range.above(0)]
  signs.map(sign => range.intersection(sign)).filter(part => not part.is_empty())
}

fn Code.serves_in_one_section(self, style: Style, range: Range) -> Bool {
  claim if result { @is_right_for_all(range, style) }

  index = @routing.index_for_all(range) else return false
  Section.showing(style, range, @routing.own_minus(index)) == @sections[index]
}
