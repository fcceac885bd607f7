// The steps and displays that the tests of steps, of labels and of the code alone have in common.

import numformat { Digits, Display, Step, standard_steps }

pub const thousands = Step { unit: :thousands, places: 1, label: "K" }
pub const millions = Step { unit: :millions, places: 1, label: "M" }
pub const short = Display { steps: standard_steps }
pub const dollars = Display { ..short, prefix: "$" }

pub const three_digits = Display {
  digits: Digits { places: 2 },
  steps: [
    Step { unit: :ones, start: :ten, places: 1 },
    Step { unit: :ones, start: :hundred },
    Step { ..thousands, places: 2 },
    Step { ..thousands, start: :ten },
    Step { ..thousands, start: :hundred, places: 0 },
    Step { ..millions, places: 2 },
  ],
}

// Returns a display whose one step is in thousands.
pub fn with_step_label(label: Str) -> Display { Display { steps: [Step { ..thousands, label }] } }
