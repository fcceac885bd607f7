// The steps that shorten a number as it grows, such as 950, 1.2K and 3.4M, and where each begins.

import ./digits { Digits, Magnitude, Places, Scale, is_just_under }

pub table Unit | scale: Scale {
  ones         | :ones
  thousands    | :thousands
  millions     | :millions
  billions     | :billions
  trillions    | :trillions
}

// How many of its unit a step starts at.
pub table Start | zeros: Int {
  one           | 0
  ten           | 1
  hundred       | 2
}

pub data Step {
  unit: Unit,
  start: Start = :one,
  // These two are as in `Digits`.
  places: Places = 0,
  optional_places: Places = 0,
  // Literal text, which goes between the digits and the suffix.
  label: Text = "",
} where places + optional_places <= 30

// Why a display's steps are refused. `not_rising` has the index of the step that starts too early.
pub type StepFault = no_digits | own_scale | not_rising(Size) | shared_label(Text)

StepFault is Shown {
  fn text(self) -> Text {
    match self {
      :no_digits => "give the display digits, or remove its steps"
      :own_scale => "set the display's own scale to :ones, or remove its steps"
      :not_rising(index) => "make step {index + 1} start higher than step {index}, or remove one"
      :shared_label(label) => "two units have the label \"{label}\", so give one of them another"
    }
  }
}

// Whether the starts strictly rise, from a display's own digits in ones.
pub spec fn are_rising(steps: [Step], own: Digits?) -> Bool {
  steps.is_empty()
    or (own is some(digits) and digits.scale == :ones and every j in 0..steps.size {
      every i in 0..j { steps[i].magnitude() < steps[j].magnitude() }
    })
}

// Whether no two units have the same label. The display's own label is one for ones.
pub spec fn have_clear_labels(steps: [Step], label: Str) -> Bool {
  every step in steps {
    (step.unit == :ones or step.label != label)
      and every other in steps { other.unit == step.unit or other.label != step.label }
  }
}

// Returns what's wrong with the steps of a display that has these digits and this label of its own.
pub fn find_fault(steps: [Step], own: Digits?, label: Str) -> StepFault? {
  claim (result is none) == (are_rising(steps, own) and have_clear_labels(steps, label))

  if steps.is_empty() { return none }
  digits = own else return :no_digits
  if digits.scale != :ones { return :own_scale }

  for index in 1..steps.size {
    invariant are_rising(steps[..index], own)

    if steps[index].magnitude() <= steps[index - 1].magnitude() { return :not_rising(index) }
  }

  // Otherwise 5 and 5,000 could look alike.
  for step in steps {
    is_shared = (step.unit != :ones and step.label == label)
      or steps.any(other => other.unit != step.unit and other.label == step.label)
    if is_shared { return :shared_label(step.label) }
  }

  none
}

// The step starts at 10 to this power.
internal fn Step.magnitude(self) -> Magnitude { @start.zeros - @unit.scale.power }

// Returns the step's digits, which have the grouping and the width of the display's own.
internal fn Step.digits(self, own: Digits) -> Digits {
  Digits { ..own, places: @places, optional_places: @optional_places, scale: @unit.scale }
}

// A number reaches the step at `index` if its size is above this. A bound at the halfway point,
// such as 999.5, would be too late for 999.4999999999999, which a spreadsheet shows as 1000.
pub fn largest_before(steps: [Step], index: Size, own: Digits) -> F64 {
  claim 0 < result
  claim if are_rising(steps, own) { is_just_under(result, steps[index].magnitude()) }

  before = if index == 0 { own } else { steps[index - 1].digits(own) }
  before.largest_under(steps[index].magnitude())
}
