// Designs and other samples for the tests.
import random
import ./checks/heave { Heave }
import ./checks/sliding { Sliding }
import ./design { Brush, Dam, Design, Soil, Work }
import ./grid { Column, Row, Spot }
import ./results { Figures, Uplift }

// Figures that pass every check, for a test to change.
pub const sound_figures = Figures {
  leakage: 0.0,
  uplift: Uplift { force: 700.0, unread: 0 },
  exit: none,
  drain: none,
  heave: Heave { factor: :ample, place: none },
  sliding: Sliding { weight: 3000.0, thrust: 0.0, factor: :ample },
  safe_level: 1000,
}

// An export's first line. It's spelled out, so that the tests don't take it from the code.
pub const first_line = "design,reservoir_m,tailwater_m,verdict,leakage_m3_day_m,uplift_kn_m,"
  + "exit_gradient,drain_gradient,heave,sliding,highest_safe_level_m"

// Paints the rectangle between two (column, row) corners.
pub fn painted(take plan: Design, from: (Column, Row), to: (Column, Row), brush: Brush) -> Design {
  plan.paint(Spot.at(from.0, from.1), Spot.at(to.0, to.1), brush)
  plan
}

pub fn walled(take plan: Design, from: (Column, Row), to: (Column, Row)) -> Design {
  painted(plan, from, to, :work(:wall))
}

// Sand, with a wall under the dam from the surface to the bedrock.
pub fn full_cutoff() -> Design { walled(Design.on(:sand), (35, 0), (35, 11)) }

// The same, but the wall's cells touch only at their corners.
pub fn slanted_cutoff() -> Design {
  var plan = Design.on(:sand)
  for row in 0..grid.rows { plan = walled(plan, (30 + row, row), (30 + row, row)) }
  plan
}

// Sand, with a wall one cell thick around the nine cells whose middle is `pocket_middle`.
pub fn pocket() -> Design {
  painted(walled(Design.on(:sand), (10, 3), (14, 7)), (11, 4), (13, 6), :work(:nothing))
}

pub const pocket_middle = Spot.at(12, 5)

// Walls, but for a channel one cell deep that runs under the dam, from the reservoir in column 27
// to the tailwater just past the toe.
pub fn channel(soil: Soil, toe: Column) -> Design {
  plan = walled(Design { ..Design.on(soil), dam: Dam { heel: 28, toe } }, (0, 0), (75, 11))
  painted(plan, (27, 0), (toe + 1, 0), :work(:nothing))
}

// A design with layers, blocks and specks of every material. In some the walls leave the ground
// open, and in others they cut it into many pockets.
pub fn scribble(seed: u64) -> Design {
  var dice = random.new(seed), plan = Design.on(Soil.all[dice.below(4)])
  heel = 1 + dice.below(grid.columns - 2)
  plan.dam = Dam { heel, toe: heel + dice.below(grid.columns - 1 - heel) }
  plan.reservoir = 50 * dice.below(21)
  plan.tailwater = 50 * dice.below(21)

  for _ in 0..dice.below(12) {
    (from, to) = (any_spot(edit dice), any_spot(edit dice))
    match dice.below(4) {
      0 => plan.paint(from, Spot { ..to, row: from.row }, :work(:wall))
      1 => plan.paint(from, Spot { ..to, column: from.column }, :work(:wall))
      else => plan.paint(from, to, :soil(Soil.all[dice.below(4)]))
    }
  }

  specks: [(Brush, Int); 4] = [
    (:soil(:gravel), 300),
    (:soil(:clay), 300),
    (:work(:drain), 8),
    (:work(:wall), 400),
  ]
  for (brush, most) in specks {
    if dice.below(2) == 0 { continue }
    for _ in 0..dice.below(most) {
      spot = any_spot(edit dice)
      plan.paint(spot, spot, brush)
    }
  }

  plan
}

// A scribble with what an engineer would build, and chance seldom does: slabs and walls that hang
// from the base, a walled box under it, and drains at the surface.
pub fn engineered(seed: u64) -> Design {
  var dice = random.new(~seed), plan = scribble(seed)
  for _ in 0..dice.below(4) {
    (left, right) = (under_base(edit dice, plan.dam), under_base(edit dice, plan.dam))
    depth = dice.below(grid.rows)
    plan = match dice.below(4) {
      0 => walled(plan, (left, 0), (right, depth / 4))
      1 => walled(plan, (left, 0), (left, depth))
      2 => boxed(plan, left, right, depth)
      else => {
        column = dice.below(grid.columns)
        painted(plan, (column, 0), (column, depth / 4), :work(:drain))
      }
    }
  }

  plan
}

// Walls at both ends, and a floor between them.
fn boxed(take plan: Design, left: Column, right: Column, floor: Row) -> Design {
  for column in [left, right] { plan = walled(plan, (column, 0), (column, floor)) }
  walled(plan, (left, floor), (right, floor))
}

// It's often the heel or the toe.
fn under_base(edit dice: random.Rng, dam: Dam) -> Column {
  [dam.heel, dam.toe, dam.heel + dice.below(dam.toe - dam.heel + 1)][dice.below(3)]
}

fn any_spot(edit dice: random.Rng) -> Spot { grid.all_spots[dice.below(grid.all_spots.size)] }
