import ./darcy
import ./sketches { full_cutoff, painted, pocket, pocket_middle, scribble, slanted_cutoff, walled }

fn head_at(settled: Field, column: grid.Column, row: grid.Row) -> F64 {
  settled.head(Spot.at(column, row)) else panic("it has no reading")
}

test "under a plain dam the heads mirror each other" {
  settled = settle(Design.on(:sand))
  for spot in grid.all_spots {
    mirrored = head_at(settled, grid.columns - 1 - spot.column, spot.row)
    expect (head_at(settled, spot.column, spot.row) + mirrored - (8.0 + 1.0)).abs() < 1e-12
  }
}

test "each side of a full wall stands at its own water's level, and nothing flows" {
  settled = settle(each(full_cutoff(), slanted_cutoff()))
  expect head_at(settled, 34, 11) == 8.0 and head_at(settled, 36, 0) == 1.0
  expect grid.all_spots.all(spot => Side.all.all(side => settled.flow(spot, side) == 0.0))
}

test "a pocket has no reading until it's opened" {
  expect settle(pocket()).head(pocket_middle) is none
  opened = painted(pocket(), (12, 3), (12, 3), :work(:nothing))
  expect settle(opened).head(pocket_middle) is not none
}

test "soils in a row add their resistances" {
  // A channel one cell deep runs from the reservoir in column 27 to the tailwater in column 48.
  var plan = walled(Design.on(:sand), (0, 0), (75, 11))
  plan = painted(plan, (27, 0), (48, 0), :work(:nothing))
  plan = painted(plan, (30, 0), (34, 0), :soil(:clay))

  // Down 1 m through a face of 1 m, along 16 m of sand and 5 m of clay that are 2 m deep, and up.
  resistance = 1.0 / 1e-4 + 16.0 / (2.0 * 1e-4) + 5.0 / (2.0 * 1e-8) + 1.0 / 1e-4
  flow = settle(plan).flow(Spot.at(40, 0), :right)
  expect (flow * resistance / 7.0 - 1.0).abs() < 1e-12
}

test "rounding never puts a head under an empty reservoir's level, where it would show as -0.00" {
  // Behind five screens of clay, the tailwater's share is less than the rounding in the
  // reservoir's.
  var plan = walled(Design { ..Design.on(:gravel), reservoir: 0, tailwater: 800 }, (0, 5), (27, 5))
  for column in 15..=27 by 3 { plan = painted(plan, (column, 0), (column, 4), :soil(:clay)) }
  settled = settle(plan)
  expect grid.all_spots.all(spot => (settled.head(spot) else 0.0) >= 0.0)
}

// The head at which a cell would pass on all that it takes in. It uses nothing of the solver's.
fn model_head(settled: Field, column: grid.Column, row: grid.Row) -> F64 {
  plan = settled.plan
  (upstream, downstream) = (F64(plan.reservoir) / 100.0, F64(plan.tailwater) / 100.0)
  if plan.cells.at(Spot.at(column, row)).work is :drain { return downstream }

  own = darcy.permeability(plan, column, row) else panic("a wall has a reading")
  var pulls = List<(F64, F64)>()
  if row == 0 and column < plan.dam.heel { pulls.push((own, upstream)) }
  if row == 0 and column > plan.dam.toe { pulls.push((own, downstream)) }
  for (across, down, area_over_length) in [(-1, 0, 2.0), (1, 0, 2.0), (0, -1, 0.5), (0, 1, 0.5)] {
    other = darcy.permeability(plan, column + across, row + down) else continue
    mean = 2.0 * own * other / (own + other)
    pulls.push((mean * area_over_length, head_at(settled, column + across, row + down)))
  }

  pulls.sum(((weight, head)) => weight * head) / pulls.sum(((weight, _)) => weight)
}

test "every reading obeys Darcy's law, and lies between the two levels" (seed: u64) {
  settled = settle(scribble(seed))
  (upstream, downstream) = (settled.plan.level_of(:reservoir), settled.plan.level_of(:tailwater))
  for spot in grid.all_spots {
    head = settled.head(spot) else continue
    expect (head - model_head(settled, spot.column, spot.row)).abs() < 1e-12
    expect min(upstream, downstream) <= head <= max(upstream, downstream) + 1e-12
  }
}
