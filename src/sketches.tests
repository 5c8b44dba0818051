// Designs for the tests.
import random
import ./design { Brush, Dam, Design, Soil, Work }
import ./grid { Column, Row, Spot }

// Paints the rectangle between two (column, row) corners.
pub fn painted(take plan: Design, from: (Column, Row), to: (Column, Row), brush: Brush) -> Design {
  plan.paint(Spot.at(from.0, from.1), Spot.at(to.0, to.1), brush)
  plan
}

pub fn walled(take plan: Design, from: (Column, Row), to: (Column, Row)) -> Design {
  painted(plan, from, to, :work(:wall))
}

// Sand, with a wall under the dam from the surface to the bedrock.
pub fn full_cutoff() -> Design { walled(Design.on(:sand), (35, 0), (35, 11)) }

// The same, but the wall's cells touch only at their corners.
pub fn slanted_cutoff() -> Design {
  var plan = Design.on(:sand)
  for row in 0..grid.rows { plan = walled(plan, (30 + row, row), (30 + row, row)) }
  plan
}

// Sand, with a wall one cell thick around the nine cells whose middle is `pocket_middle`.
pub fn pocket() -> Design {
  painted(walled(Design.on(:sand), (10, 3), (14, 7)), (11, 4), (13, 6), :work(:nothing))
}

pub const pocket_middle = Spot.at(12, 5)

// A design with layers, blocks and specks of every material. In some the walls leave the ground
// open, and in others they cut it into many pockets.
pub fn scribble(seed: u64) -> Design {
  var dice = random.new(seed), plan = Design.on(Soil.all[dice.below(4)])
  heel = 1 + dice.below(grid.columns - 2)
  plan.dam = Dam { heel, toe: heel + dice.below(grid.columns - 1 - heel) }
  plan.reservoir = 50 * dice.below(21)
  plan.tailwater = 50 * dice.below(21)

  for _ in 0..dice.below(12) {
    (from, to) = (any_spot(edit dice), any_spot(edit dice))
    match dice.below(4) {
      0 => plan.paint(from, Spot { ..to, row: from.row }, :work(:wall))
      1 => plan.paint(from, Spot { ..to, column: from.column }, :work(:wall))
      else => plan.paint(from, to, :soil(Soil.all[dice.below(4)]))
    }
  }

  specks: [(Brush, Int); 4] = [
    (:soil(:gravel), 300),
    (:soil(:clay), 300),
    (:work(:drain), 8),
    (:work(:wall), 400),
  ]
  for (brush, most) in specks {
    if dice.below(2) == 0 { continue }
    for _ in 0..dice.below(most) {
      spot = any_spot(edit dice)
      plan.paint(spot, spot, brush)
    }
  }

  plan
}

fn any_spot(edit dice: random.Rng) -> Spot { grid.all_spots[dice.below(grid.all_spots.size)] }
