// Why a set of rules can't be compiled, or a value can't be previewed.

import ./mark { MarkFault }
import ./range { Range }
import ./steps { StepFault }

pub type Problem =
  | unwritable_bound(F64)
  | empty_range(Range)
  | overlap(Range)
  | gap(Range)
  | sign_in_text(Range)
  | plus_in_text(Range)
  | control_character(Range)
  | too_long(Range)
  | not_finite(F64)
  // The range is the rule's, or none for the `otherwise` display.
  | bad_steps(Range?, StepFault)
  | bad_mark(Range, MarkFault)

Problem is Shown {
  fn text(self) -> Text {
    match self {
      :unwritable_bound(bound) =>
        "a spreadsheet can't hold the bound {bound}: it keeps 15 digits, up to 1e308"
      :empty_range(range) => "the range {range} has no numbers in it"
      :overlap(range) => "two rules give different displays for {range}"
      :gap(range) => "no rule covers {range}, and there's no `otherwise` display"
      :sign_in_text(range) =>
        "the text for {range} looks like a second sign: remove it, or set the sign to :hidden"
      :plus_in_text(range) =>
        "the text for {range} puts a plus on a loss: give the plus only to a range above zero"
      :control_character(range) =>
        "the text for {range} has a character that a workbook can't store"
      :too_long(range) => "the code for {range} is over a spreadsheet's limit of 255 characters"
      :not_finite(value) => "a cell can't hold {value}"
      :bad_steps(some(range), fault) => "the steps for {range} can't be used: {fault}"
      :bad_steps(none, fault) => "the steps of the `otherwise` display can't be used: {fault}"
      :bad_mark(range, fault) => "the mark for {range} can't be used: {fault}"
    }
  }
}
