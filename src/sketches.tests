// Designs for the tests.
import ./design { Brush, Dam, Design, Level, Soil }
import ./grid { Column, Row, Spot }

// Paints the rectangle between two (column, row) corners.
pub fn painted(take plan: Design, from: (Column, Row), to: (Column, Row), brush: Brush) -> Design {
  plan.paint(Spot.at(from.0, from.1), Spot.at(to.0, to.1), brush)
  plan
}

pub fn walled(take plan: Design, from: (Column, Row), to: (Column, Row)) -> Design {
  painted(plan, from, to, :work(:wall))
}

// Sand, with a wall under the dam from the surface to the bedrock.
pub fn full_cutoff() -> Design { walled(Design.on(:sand), (35, 0), (35, 11)) }

// The same, but the wall's cells touch only at their corners.
pub fn slanted_cutoff() -> Design {
  var plan = Design.on(:sand)
  for row in 0..grid.rows { plan = walled(plan, (30 + row, row), (30 + row, row)) }
  plan
}

// Sand, with a wall one cell thick around the nine cells whose middle is `pocket_middle`.
pub fn pocket() -> Design {
  painted(walled(Design.on(:sand), (10, 3), (14, 7)), (11, 4), (13, 6), :work(:nothing))
}

pub const pocket_middle = Spot.at(12, 5)
