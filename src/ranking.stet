// The measures by which designs are compared. Less is better in each.
import ./results { Results }
import ./wording

// The widths leave a name 16 characters and an ellipsis at 80 columns.
pub table Measure | title: Str    | width: Size {
  leakage         | "Leakage"     | 9
  uplift          | "Uplift"      | 10
  exit            | "Exit grad"   | 9
  drain           | "Into drains" | 11
}

// It's none if the figure can't be compared: it isn't final, or it leaves out some of the base.
fn Measure.value(self, found: Results) -> F64? {
  figures = try found.final
  match self {
    :leakage => figures.leakage
    :uplift => if figures.uplift.unread == 0 { figures.uplift.force } else { none }
    :exit => figures.exit?.slope else 0.0
    :drain => figures.drain?.slope else 0.0
  }
}

pub fn Measure.text_for(self, found: Results) -> Text {
  figures = found.final else return "not final"
  match self {
    :leakage => wording.amount(figures.leakage)
    :uplift => wording.uplift(figures.uplift)
    :exit => wording.gradient(figures.exit)
    :drain => wording.gradient(figures.drain)
  }
}

// Designs that differ by less than the results' tolerance are tied.
pub fn Measure.is_best(self, found: Results, rivals: [Results]) -> Bool {
  claim if result { found.final is not none }

  own = @value(found) else return false
  rivals.all(
    rival => not (@value(rival) is some(other) and other * (1.0 + results.tolerance) < own)
  )
}
