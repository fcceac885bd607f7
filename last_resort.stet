// Plain digits are the last resort for numbers that the cell's own code doesn't serve. The search
// can give them one section, so that the others can serve their bands. If it finds no code that
// serves any band, they make up the whole code.

import ./alone { is_safe_alone, misleads_nobody }
import ./code { Code }
import ./digits { Digits }
import ./display { Display }
import ./range { Range }
import ./rule { Rule }

// Both have digits and a minus, and no text or color, so one can only mislead by being a step.
// Whole numbers can be one, but no step's unit is a percent.
const whole = Display {}
const percentage = Display { digits: Digits { scale: :percent } }

pub const plain_displays: List<Display> = [whole, percentage]

// Returns plain digits for every number, whose code is safe whatever the bands are.
pub fn plain_band_for(bands: [Rule], stepped: [Display]) -> Rule {
  claim misleads_nobody(Code.showing(result.display, result.range), bands, stepped)

  range = Range.everything()
  is_safe = is_safe_alone(Code.showing(whole, range), bands, stepped)
  Rule { range, display: if is_safe { whole } else { percentage } }
}
