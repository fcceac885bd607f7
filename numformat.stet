// Compiles rules for displaying numbers into a spreadsheet's format codes.

pub module

import ./alone { is_safe_alone, misleads_nobody }
import ./bands { Band, bands_for, center_of, is_in_order, shows, split_if_too_long }
import ./code { Code, conditions_of, has_no_added_sign, has_one_sign, is_short_enough }
import ./color
import ./digits { power_of_ten }
import ./display
import ./last_resort { plain_band_for }
import ./layout { best_code }
import ./literal { reads_as }
import ./mark { one_sign_has_text }
import ./problem
import ./range
import ./refusals {
  check_marks, check_pluses, check_rules, check_text, has_good_mark, has_plus_on_loss,
  has_safe_text, short_code_for,
}
import ./rule { all_have_good_steps, asks_for, covers, displays_with_steps }
import ./steps
import ./style { Style }

pub type Rule = rule.Rule
pub type Range = range.Range
pub type Cut = range.Cut
pub type Display = display.Display
pub type Sign = style.Sign
pub type Mark = mark.Mark
pub type MarkFault = mark.MarkFault
pub type Color = color.Color
pub type PaletteIndex = color.PaletteIndex
pub type Digits = digits.Digits
pub type Places = digits.Places
pub type Width = digits.Width
pub type Scale = digits.Scale
pub type Step = steps.Step
pub type Unit = steps.Unit
pub type Start = steps.Start
pub type StepFault = steps.StepFault
pub type Problem = problem.Problem

pub const standard_steps: List<Step> = [
  Step { unit: :thousands, places: 1, label: "K" },
  Step { unit: :millions, places: 1, label: "M" },
  Step { unit: :billions, places: 1, label: "B" },
  Step { unit: :trillions, places: 1, label: "T" },
]

// A cell's format code, and a conditional rule for each range that the code had no room for.
pub type Format { main: Code, pub readonly extra_rules: List<ExtraRule> }
  // No number meets two extra rules.
  claim are_apart(@extra_rules)

// A conditional formatting rule, which gives a cell another format code while its value is in the
// range. A format's extra rules never overlap, so their order doesn't matter.
pub type ExtraRule { pub readonly range: Range, own: Code }

pub data Preview { value: F64, text: Text, color: Color? }

// Compiles rules, given in any order. Numbers that no rule covers are shown by `otherwise`.
pub fn compile(rules: [Rule], otherwise: Display? = none) -> Format fails Problem {
  // Every number is shown as its rule asks.
  claim if succeeds {
    every value: F64, wanted: Style {
      if asks_for(rules, otherwise, value, wanted) {
        result.code_for(value).is_right_for(value, wanted)
      }
    }
  }

  claim if succeeds and otherwise is none {
    every value: F64 {
      if value.is_finite() { covers(rules, value) }
    }
  }

  // Text that a workbook can't store, or that has a second sign, is refused.
  claim if succeeds {
    every value: F64, wanted: Style {
      if asks_for(rules, otherwise, value, wanted) {
        has_safe_text(wanted, value) and not has_plus_on_loss(wanted, value)
      }
    }
  }

  // So is a mark that a workbook can't store, or that isn't one sign.
  claim if succeeds {
    every value: F64, wanted: Style {
      if asks_for(rules, otherwise, value, wanted) { has_good_mark(wanted, value) }
    }
  }

  // Steps that don't rise, have no digits in ones or share a label between units are refused.
  claim if succeeds { all_have_good_steps(rules, otherwise) }

  // The code alone shows no number in a step that it hasn't reached, unless that's its own look.
  claim if succeeds {
    every value: F64, wanted: Style {
      look = result.main.look_for(value)
      if asks_for(rules, otherwise, value, wanted) and look != wanted.look {
        (every rule in rules { not rule.display.is_unreached(look, value) })
          and if otherwise is some(display) { not display.is_unreached(look, value) }
      }
    }
  }

  // The code alone shows digits for every number whose own display has them.
  claim if succeeds {
    every value: F64, wanted: Style {
      if asks_for(rules, otherwise, value, wanted) and wanted.look.digits is not none {
        result.main.look_for(value).digits is not none
      }
    }
  }

  // It shows each loss as a loss too, unless its own display hides the sign.
  claim if succeeds {
    every value: F64, wanted: Style {
      if asks_for(rules, otherwise, value, wanted) and value < 0 and wanted.sign != :hidden {
        result.main.shows_as_loss(value)
      }
    }
  }

  // Every code fits in 255 characters.
  claim if succeeds {
    is_short_enough(result.code())
      and every rule in result.extra_rules { is_short_enough(rule.code()) }
  }

  // The comparisons in an extra rule's formula pick out just the numbers in its range.
  claim if succeeds {
    every rule in result.extra_rules {
      every value: F64 {
        if value.is_finite() {
          conditions_of(rule.range).all(condition => condition.holds(value))
            == rule.range.has(value)
        }
      }
    }
  }

  // Each of these steps can refuse the rules, so their order decides which problem is reported.
  check_rules(rules, otherwise)
  var bands = bands_for(rules, otherwise)  // This refuses a gap or an overlap.
  check_text(bands)
  split_if_too_long(edit bands)
  format = format_for(bands, displays_with_steps(rules, otherwise))  // This refuses a long code.
  check_marks(bands)
  check_pluses(bands)
  format
}

// Nobody takes a loss for a gain, or a gain for a loss.
pub proof fn sign_is_shown_once(rules: [Rule], otherwise: Display?, value: F64, display: Display) {
  claim if display.written_out(display.level_for(value)) returns wanted
      and asks_for(rules, otherwise, value, wanted)
      and compile(rules, otherwise) returns format
      and wanted.look.shows_zero(value) returns is_zero {
    signs = format.code_for(value).sign_count(value, is_zero)
    if value >= 0 or wanted.sign == :hidden {
      // Nothing is added to a sign that the caller wrote, such as a dash for zero.
      signs == wanted.look.signs_in_text()
    } else if wanted.sign == :minus_unless_zero and is_zero {
      signs == 0
    } else {
      signs == 1
    }
  }

  // So `:minus_unless_zero` can't hide a loss of half a unit or more, however the rounding goes.
  claim if display.written_out(display.level_for(value)) returns wanted
      and wanted.look.shows_zero(value) returns true {
    wanted.look.digits is some(shown) and value.abs() < shown.scale.unit() / 2
  }

  if display.written_out(display.level_for(value)) returns wanted
      and asks_for(rules, otherwise, value, wanted)
      and compile(rules, otherwise) returns format
      and wanted.look.shows_zero(value) returns is_zero {
    prove format.code_for(value).is_right_for(value, wanted)
    prove if value < 0 and wanted.sign != :hidden { wanted.look.signs_in_text() == 0 }
    prove has_good_mark(wanted, value)
    is_hidden = wanted.sign == :hidden or (wanted.sign == :minus_unless_zero and is_zero)
    if value < 0 and not is_hidden {
      has_one_sign(format.code_for(value), value, wanted, is_zero)
    } else {
      has_no_added_sign(format.code_for(value), value, wanted, is_zero)
    }
  }
}

// Nor does a viewer that ignores extra rules show a loss as a gain, unless its own sign is hidden.
pub proof fn code_alone_shows_one_sign(
  rules: [Rule],
  otherwise: Display?,
  value: F64,
  display: Display,
) {
  require value < 0, display.sign != :hidden

  claim if display.written_out(display.level_for(value)) returns wanted
      and asks_for(rules, otherwise, value, wanted)
      and compile(rules, otherwise) returns format
      and format.main.look_for(value).shows_zero(value) returns is_zero {
    signs = format.main.sign_count(value, is_zero)
    (signs == 1 or (is_zero and signs == 0)) and not format.main.look_for(value).has_plus_in_text()
  }
}

// A number never stays behind a step whose start it has got to, or takes one from far below. Just
// where the switch comes, between those limits, is only tested.
pub proof fn steps_follow_the_size(display: Display, value: F64) {
  require display.has_good_steps(), value.is_finite()

  spec level = display.level_for(value)

  // A loss takes the same step as a gain of the same size.
  claim level == display.level_for(-value)
  claim every at, step in display.steps {
    start = power_of_ten(step.magnitude())
    if at < level { value.abs() > start * 0.49 } else { value.abs() < start }
  }
}

// A preview has the color, the text and the sign that were asked for. How the digits are rounded
// and written is only tested.
pub proof fn preview_is_as_asked(rules: [Rule], otherwise: Display?, value: F64, display: Display) {
  claim if display.written_out(display.level_for(value)) returns wanted
      and asks_for(rules, otherwise, value, wanted)
      and compile(rules, otherwise) returns format
      and format.preview(value) returns preview {
    look = wanted.look
    preview.value == value
      and preview.color == wanted.look.color
      and preview.text.bytes
        == wanted.text_for(value, look.show_digits(value), look.shows_zero(value))
  }
}

// With a mark, a number has the digits, step, text and color that it has with its sign hidden. A
// loss gets the mark around those, which is never empty, and no other number does.
pub proof fn mark_adds_only_its_text(display: Display, mark: Mark, value: F64) {
  require value.is_finite()

  spec marked = Display { ..display, sign: :mark(mark) }
  spec hidden = Display { ..display, sign: :hidden }
  spec level = marked.level_for(value)

  claim if marked.written_out(level) returns _ and hidden.written_out(level) returns _ {
    if compile([], marked) returns format and format.preview(value) returns shown {
      if compile([], hidden) returns other and other.preview(value) returns bare {
        shown.color == bare.color
          and if value < 0 {
            shown.text.bytes == mark.before.bytes + bare.text.bytes + mark.after.bytes
              and mark.before.size + mark.after.size > 0
          } else {
            shown.text == bare.text
          }
      }
    }
  }

  if marked.written_out(level) returns with_mark
      and hidden.written_out(level) returns without_mark {
    // The two differ only in their sign.
    prove with_mark.look == without_mark.look
    prove asks_for([], marked, value, with_mark) and asks_for([], hidden, value, without_mark)
    if compile([], marked) returns _ and value < 0 { one_sign_has_text(mark) }

    preview_is_as_asked([], marked, value, marked)
    preview_is_as_asked([], hidden, value, hidden)
  }
}

// The other claims are about `code_for`. It's the code of any extra rule that a number meets, or
// else the cell's own, so they hold in whatever order a spreadsheet tries the rules.
pub proof fn order_does_not_matter(format: Format, value: F64) {
  claim every rule in format.extra_rules {
    if rule.range.has(value) { identical(format.code_for(value), rule.own) }
  }

  claim if not format.extra_rules.any(rule => rule.range.has(value)) {
    identical(format.code_for(value), format.main)
  }
}

// Returns the cell's own format code. It's only right by itself if there are no extra rules.
pub fn Format.code(self) -> Text {
  // Each prefix, suffix and mark is read as literal text, in its place in its own section.
  claim reads_as(result, @main.tokens(@main.sections.size))

  @main.text()
}

// Returns what a cell with this code and these extra rules would show.
pub fn Format.preview(self, value: F64) -> Preview fails Problem {
  claim fails == not value.is_finite()
  claim every wanted: Style {
    if succeeds and @code_for(value).is_right_for(value, wanted) {
      look = wanted.look
      result.value == value
        and result.color == wanted.look.color
        and result.text.bytes
          == wanted.text_for(value, look.show_digits(value), look.shows_zero(value))
    }
  }

  if not value.is_finite() { fail :not_finite(value) }

  chosen = @code_for(value)
  index = chosen.routing.index_for(value)
  section = chosen.sections[index]
  Preview {
    value,
    text: section.show(value, chosen.routing.own_minus(index)),
    color: section.look.color,
  }
}

pub fn Format.previews(self, values: [F64]) -> List<Preview> fails Problem {
  claim fails == values.any(value => not value.is_finite())
  claim if succeeds {
    result.size == values.size and every at, value in values { result[at] == @preview(value) }
  }

  values.map(value => @preview(value))
}

pub fn ExtraRule.code(self) -> Text {
  claim reads_as(result, @own.tokens(@own.sections.size))

  @own.text()
}

// Returns the rule's condition as a formula about a cell such as "B2". It tests for a number, since
// a spreadsheet takes a blank as 0 and counts text as greater than any number.
pub fn ExtraRule.formula(self, cell: Str) -> Text {
  var tests: List<Text> = ["ISNUMBER({cell})"]
  for condition in conditions_of(@range) {
    tests.push("{cell}{condition.comparison.symbol}{formula_number(condition.bound)}")
  }

  "AND({tests.join(",")})"
}

fn formula_number(value: F64) -> Text { "{value}".upper_ascii() }

fn Format.code_for(self, value: F64) -> read Code {
  if @extra_rules.first_where(rule => rule.range.has(value)) is some(rule) {
    rule.own
  } else {
    @main
  }
}

// Returns the cell's own code, and an extra rule for each band that it doesn't serve.
fn format_for(bands: [Band], stepped: [Display]) -> Format fails Problem {
  proved require is_in_order(bands)

  claim if succeeds {
    every value: F64, wanted: Style {
      if value.is_finite() and shows(bands, value, wanted) {
        result.code_for(value).is_right_for(value, wanted)
      }
    }
  }

  // Without these two, the proofs in `compile` take a long search.
  claim if succeeds {
    every rule in result.extra_rules { rule.range.is_proper() }
  }

  claim if succeeds {
    every value: F64, wanted: Style {
      look = result.main.look_for(value)
      if value.is_finite() and shows(bands, value, wanted) {
        (wanted.look.digits is none or look.digits is not none)
          and (value >= 0 or wanted.sign == :hidden or result.main.shows_as_loss(value))
          and (look == wanted.look or every it in stepped { not it.is_unreached(look, value) })
      }
    }
  }

  main = main_code_for(bands, stepped)
  Format { main, extra_rules: extra_rules_for(bands, main) }
}

// Returns the best code that the search finds, or else plain digits.
fn main_code_for(bands: [Band], stepped: [Display]) -> Code fails Problem {
  claim if succeeds { is_short_enough(result.text()) }
  claim if succeeds { misleads_nobody(result, bands, stepped) }

  match best_code(bands, stepped) {
    // The search passes over barred sections, but it isn't proved to, so its answer is checked.
    some(best) => if is_safe_alone(best, bands, stepped) { return best }

    // No code that's safe and short enough serves any band near zero. If the band at zero is too
    // long, it's named now, ahead of any lower one that `extra_rules_for` would come to first.
    none => _ = short_code_for(bands[center_of(bands)])
  }

  short_code_for(plain_band_for(bands, stepped))
}

fn extra_rules_for(bands: [Band], main: Code) -> List<ExtraRule> fails Problem {
  claim if succeeds { stand_in_for(result, bands, main) }
  claim if succeeds and is_in_order(bands) { are_apart(result) }
  claim if succeeds {
    every rule in result { is_short_enough(rule.code()) }
  }

  var rules = List<ExtraRule>()
  for at, band in bands {
    invariant if is_in_order(bands) { are_apart(rules) }
    invariant stand_in_for(rules, bands[..at], main)

    if main.serves(band.style, band.range) { continue }
    rules.push(ExtraRule { range: band.range, own: short_code_for(band) })
  }

  rules
}

spec fn are_apart(rules: [ExtraRule]) -> Bool {
  every j in 0..rules.size {
    every i in 0..j {
      every value: F64 {
        not (rules[i].range.has(value) and rules[j].range.has(value))
      }
    }
  }
}

// Whether each rule is right for one of the bands, and each band that the main code gets wrong has
// a rule.
spec fn stand_in_for(rules: [ExtraRule], bands: [Band], main: Code) -> Bool {
  (every rule in rules {
    any band in bands {
      identical(rule.range, band.range) and rule.own.is_right_for_all(band.range, band.style)
    }
  })
    and every band in bands {
      main.is_right_for_all(band.range, band.style)
        or any rule in rules { identical(rule.range, band.range) }
    }
}
