// The check that the water doesn't carry the soil away where it comes out at the surface.
import ../results { Gradient }
import ./grade { Grade }

// Most soils are lifted at a gradient of about 1, and designers keep below a third of that.
pub table Risk | grade: Grade {
  safe         | :safe
  marginal     | :marginal
  boiling      | :failing
}

// A gradient that is exactly on a limit can come out of the solver a hair to either side of it.
const rounding = 1e-12

pub fn risk(exit: Gradient?) -> Risk {
  claim if exit is none { result is :safe }
  claim if exit?.slope is some(slope) {
    (if slope <= 1.0 / 3.0 { result is :safe })
      and (if 0.33333333334 <= slope <= 0.99999999999 { result is :marginal })
      and (if slope >= 1.0 { result is :boiling })
  }

  slope = exit?.slope else return :safe
  if slope >= 1.0 - rounding { return :boiling }
  if slope > 1.0 / 3.0 + rounding { :marginal } else { :safe }
}
