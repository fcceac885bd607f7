// How a caller wants numbers to look, and which of its steps each number takes.

import ./color { Color }
import ./digits { Digits }
import ./look { Look }
import ./steps { Step, are_rising, have_clear_labels, largest_before }
import ./style { Sign, Style }

pub data Display {
  // With none, only the prefix, the label and the suffix are shown.
  digits: Digits? = Digits {},
  prefix: Text = "",
  suffix: Text = "",
  color: Color? = none,
  sign: Sign = :minus,
  // A number takes the last of these that it reaches. Under the first, it has the digits above.
  steps: List<Step> = [],
  // Literal text between the digits and the suffix, for numbers under the first step.
  label: Text = "",
}

// Shows this text in place of the number. A negative number still gets its sign.
pub fn Display.only_text(text: Str) -> Display { Display { digits: none, prefix: text } }

internal spec fn Display.has_good_steps(self) -> Bool {
  are_rising(@steps, @digits) and have_clear_labels(@steps, @label)
}

// Whether a number reaches the step with this level. The first step's is 1, and 0 is under it.
internal spec fn Display.reaches(self, level: Int, value: F64) -> Bool {
  if not (0 < level <= @steps.size) { return level == 0 }
  @digits is some(own) and value.abs() > largest_before(@steps, level - 1, own)
}

// The level of the last step that a number reaches, of the first `count`.
internal spec fn Display.last_reached(self, count: Int, value: F64) -> Int {
  claim 0 <= result <= @steps.size and @reaches(result, value)
  claim every later in result + 1..count + 1 { not @reaches(later, value) }

  if count <= 0 {
    0
  } else if @reaches(count, value) {
    count
  } else {
    @last_reached(count - 1, value)
  }
}

internal spec fn Display.level_for(self, value: F64) -> Int { @last_reached(@steps.size, value) }

// How this display asks for one number to be shown.
internal spec fn Display.at(self, value: F64) -> Style { @written_out(@level_for(value)) }

spec fn Display.has_look(self, level: Int, look: Look) -> Bool {
  0 <= level <= @steps.size
    and look.digits == @digits_at(level)
    and look.color == @color
    and if @digits is none {
      look.prefix.bytes == @prefix.bytes + @label_at(level).bytes + @suffix.bytes
        and look.suffix == ""
    } else {
      look.prefix == @prefix and look.suffix.bytes == @label_at(level).bytes + @suffix.bytes
    }
}

// Whether the look is that of a step, and the number hasn't reached any level that has it.
internal spec fn Display.is_unreached(self, look: Look, value: F64) -> Bool {
  (any level in 0..@steps.size + 1 { @has_look(level, look) })
    and every level in 0..@steps.size + 1 {
      if @has_look(level, look) { not @reaches(level, value) }
    }
}

// Returns how the display shows the numbers that have reached this many steps.
internal fn Display.written_out(self, level: Size) -> Style {
  claim @has_look(level, result.look) and result.sign == @sign

  suffix = @label_at(level) + @suffix
  look = if @digits is none {
    Look { digits: none, prefix: @prefix + suffix, color: @color }
  } else {
    Look { digits: @digits_at(level), prefix: @prefix, suffix, color: @color }
  }

  Style { look, sign: @sign }
}

fn Display.label_at(self, level: Size) -> Str {
  if level == 0 { @label } else { @steps[level - 1].label }
}

fn Display.digits_at(self, level: Size) -> Digits? {
  if level == 0 { @digits } else { @digits.map(own => @steps[level - 1].digits(own)) }
}

// A number reaches the step at `index` if its size is above this.
internal fn Display.largest_before(self, index: Size) -> F64 {
  largest_before(@steps, index, @digits else panic("only a display with digits has steps"))
}

// Returns the largest size that's too small for this look, if it first comes at one of the steps.
internal fn Display.largest_before_look(self, look: Look) -> F64? {
  claim if result is some(size) { size > 0 }
  claim every value: F64 {
    if value.is_finite() and @is_unreached(look, value) {
      result is some(size) and value.abs() <= size
    }
  }

  // The search asks this of every display with steps, so it compares the text without copying it.
  if @digits is none { panic("only a display with digits has steps") }
  if @color != look.color or @prefix != look.prefix { return none }
  label = try look.suffix.strip_suffix(@suffix)
  for level in 0..@steps.size + 1 {
    if @label_at(level) != label or @digits_at(level) != look.digits { continue }
    return if level == 0 { none } else { @largest_before(level - 1) }
  }

  none
}
