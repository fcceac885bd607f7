// The steps that shorten a number as it grows, such as 950, 1.2K and 3.4M, and where each begins.

import ./digits { Digits, Magnitude, Places, Scale }

pub table Unit | scale: Scale {
  ones         | :ones
  thousands    | :thousands
  millions     | :millions
  billions     | :billions
  trillions    | :trillions
}

// How many of its unit a step starts at.
pub table Start | zeros: Int {
  one           | 0
  ten           | 1
  hundred       | 2
}

pub data Step {
  unit: Unit,
  start: Start = :one,
  // These two are as in `Digits`.
  places: Places = 0,
  optional_places: Places = 0,
  // Literal text, which goes between the digits and the suffix.
  label: Text = "",
} where places + optional_places <= 30

// The step starts at 10 to this power.
internal fn Step.magnitude(self) -> Magnitude { @start.zeros - @unit.scale.power }

// Returns the step's digits, which have the grouping and the width of the display's own.
internal fn Step.digits(self, own: Digits) -> Digits {
  Digits { ..own, places: @places, optional_places: @optional_places, scale: @unit.scale }
}

// A number reaches the step at `index` if its size is above this. A bound at the halfway point,
// such as 999.5, would be too late for 999.4999999999999, which a spreadsheet shows as 1000.
pub fn largest_before(steps: [Step], index: Size, own: Digits) -> F64 {
  before = if index == 0 { own } else { steps[index - 1].digits(own) }
  before.largest_under(steps[index].magnitude())
}
