// The measures by which designs are compared.
import ./checks/factor { Factor }
import ./results { Results }
import ./wording

// The widths leave a name 16 characters and an ellipsis at 80 columns. An export has a field for
// each measure, in this order.
pub table Measure | title: Str           | width: Size | is_more_better: Bool {
  leakage         | "Leakage"            | 9           | false
  uplift          | "Uplift"             | 10          | false
  exit            | "Exit grad"          | 9           | false
  drain           | "Into drains"        | 11          | false
  heave           | "Heave"              | 9           | true
  sliding         | "Sliding"            | 10          | true
  safe_level      | "Highest safe level" | 21          | true
}

// The comparison shows one group at a time.
pub table Group | title: Str | measures: [Measure] {
  figures       | "figures"  | [:leakage, :uplift, :exit, :drain]
  safety        | "safety"   | [:heave, :sliding, :safe_level]
}

pub fn Group.other(self) -> Group {
  if self is :figures { :safety } else { :figures }
}

// It's none if the figure can't be compared: it isn't final, it leaves out some of the base, or no
// level is safe.
fn Measure.value(self, found: Results) -> F64? {
  figures = try found.final
  match self {
    :leakage => figures.leakage
    :uplift => figures.uplift.whole()
    :exit => figures.exit?.slope else 0.0
    :drain => figures.drain?.slope else 0.0
    :heave => rank_of(figures.heave.factor)
    :sliding => rank_of(try figures.sliding.factor)
    :safe_level => F64(try figures.safe_level)
  }
}

// Ample factors all tie, and beat any other.
fn rank_of(found: Factor) -> F64 {
  if found is :hundredths(count) { count } else { F64.infinity() }
}

pub fn Measure.text_for(self, found: Results) -> Text {
  figures = found.final else return "not final"
  match self {
    :leakage => wording.amount(figures.leakage)
    :uplift => wording.uplift(figures.uplift)
    :exit => wording.gradient(figures.exit)
    :drain => wording.gradient(figures.drain)
    :heave => figures.heave.factor.text()
    :sliding => wording.sliding(figures.sliding)
    :safe_level => wording.safe_level(figures.safe_level)
  }
}

// Designs that differ by less than the results' tolerance are tied.
pub fn Measure.is_best(self, found: Results, rivals: [Results]) -> Bool {
  claim if result { found.final is not none }

  own = @value(found) else return false
  rivals.all(rival => not (@value(rival) is some(other) and @beats(other, own)))
}

fn Measure.beats(self, one: F64, other: F64) -> Bool {
  (less, more) = if @is_more_better { (other, one) } else { (one, other) }
  less * (1.0 + results.tolerance) < more
}
