// A factor of safety, which is what holds something in place over what would move it.
import ./grade { Grade }

// It's counted in hundredths, so that its digits and its grade come from the same number.
pub type Factor =
  | hundredths(F64)
  | ample  // over 100, or with nothing to hold back

// A factor that is exactly on a hundredth can come out of the arithmetic a hair to either side.
const rounding = 1e-12

pub fn Factor.of(holding: F64, moving: F64) -> Factor {
  claim if moving <= 0.0 { result is :ample }
  claim if moving > 0.0 {
    (if holding / moving >= 1.5 { result.grade() is :safe })
      and (if 1.0 <= holding / moving <= 1.49999999999 { result.grade() is :marginal })
      and (if 0.0 <= holding / moving <= 0.99999999999 { result.grade() is :failing })
  }

  if moving <= 0.0 { return :ample }
  ratio = holding / moving
  if ratio > 100.0 * (1.0 + rounding) {
    :ample
  } else {
    :hundredths(ratio * (100.0 + 100.0 * rounding))
  }
}

pub fn Factor.grade(self) -> Grade {
  :hundredths(count) = self else return :safe
  if count >= 150.0 { :safe } else if count >= 100.0 { :marginal } else { :failing }
}

// It's cut down and not rounded, so it never looks better than it is.
pub fn Factor.text(self) -> Text {
  :hundredths(count) = self else return ">100"
  (count.floor() / 100.0).to_fixed(2)
}
