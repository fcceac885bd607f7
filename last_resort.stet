// Plain digits are the last resort for numbers that the cell's own code doesn't serve. The search
// can give them one section, so that the others can serve their bands. If it finds no code that
// serves any band, they make up the whole code.

import ./alone { is_safe_alone, misleads_nobody }
import ./bands { Band }
import ./code { Code }
import ./digits { Digits }
import ./display { Display }
import ./look { Look }
import ./range { Range }
import ./style { Style }

// Both have digits and no text or color, so with a minus, one can only mislead by being a step.
// Whole numbers can be one, but no step's unit is a percent.
const whole = Look {}
const percentage = Look { digits: Digits { scale: :percent } }

pub const plain_looks: List<Look> = [whole, percentage]

// Returns plain digits for every number, whose code is safe whatever the bands are.
pub fn plain_band_for(bands: [Band], stepped: [Display]) -> Band {
  claim misleads_nobody(Code.showing(result.style, result.range), bands, stepped)

  range = Range.everything()
  is_safe = is_safe_alone(Code.showing(Style { look: whole }, range), bands, stepped)
  Band { range, style: Style { look: if is_safe { whole } else { percentage } } }
}
