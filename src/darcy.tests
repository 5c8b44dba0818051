// The plain model: Darcy's law and the figures, as NOTES.md and README.md state them. It starts
// from the heads, and shares no flow, constant or helper with the code that it checks.
import ./design { Design }
import ./field { Field }
import ./grid { Column, Row, Spot }

// The model subtracts heads, each of which is good to about 1e-14 m. So however small a flow or a
// gradient is, the model can miss it by its floor.
pub const flow_floor = 1e-10
pub const gradient_floor = 1e-13

pub fn is_near(actual: F64, expected: F64, floor: F64) -> Bool {
  (actual - expected).abs() <= 1e-10 * expected.abs() + floor
}

// It's none in a wall, and outside the grid.
pub fn permeability(plan: Design, column: Int, row: Int) -> F64? {
  cell = plan.cells.at(Spot.at(try Column.of(column), try Row.of(row)))
  match (cell.work, cell.soil) {
    (:wall, _) => none
    (:drain, _) | (_, :gravel) => 1e-3
    (_, :sand) => 1e-4
    (_, :silt) => 1e-6
    (_, :clay) => 1e-8
  }
}

// The level of the water that stands on a column, in meters. It's none under the dam.
pub fn level_over(plan: Design, column: Int) -> F64? {
  if column < plan.dam.heel { return F64(plan.reservoir) / 100.0 }
  if column > plan.dam.toe { return F64(plan.tailwater) / 100.0 }
  none
}

// The head that is lost in the last meter up to the surface. It's negative where water sinks in.
pub fn surface_gradient(settled: Field, column: Column) -> F64? {
  (try settled.head(Spot.at(column, 0))) - (try level_over(settled.plan, column))
}

// In m³ a day. It's negative where water comes out.
pub fn bed_inflow(settled: Field, column: Column) -> F64 {
  gradient = surface_gradient(settled, column) else return 0.0
  own = permeability(settled.plan, column, 0) else panic("a wall has a reading")
  -own * gradient * 86_400.0
}

// What a cell passes to the one on its right, in m³ a day.
pub fn flow_to_the_right(settled: Field, column: Column, row: Row) -> F64 {
  own = permeability(settled.plan, column, row) else return 0.0
  other = permeability(settled.plan, column + 1, row) else return 0.0
  here = settled.head(Spot.at(column, row)) else return 0.0
  there = settled.head(Spot.at(column + 1, row)) else panic("wet ground is beside dry")
  (here - there) / (0.5 / own + 0.5 / other) * 2.0 * 86_400.0
}

// All that leaks passes through the reservoir's bed, wherever it ends and whichever way it runs.
pub fn leakage(settled: Field) -> F64 {
  var total = 0.0
  for column in 0..settled.plan.dam.heel { total += bed_inflow(settled, column) }
  total.abs()
}

// The first cell under any wall that hangs from the base. It's none if that goes to the bedrock.
pub fn foot(plan: Design, column: Column) -> Spot? {
  var row = 0
  while row < 12 and permeability(plan, column, row) is none { row += 1 }
  Spot.at(column, try Row.of(row))
}

// The force in kN, or none if only cut-off ground bears the base, and the meters that it leaves
// out.
pub fn uplift(settled: Field) -> (F64?, Int) {
  var force = 0.0, meters_read = 0, meters_unread = 0
  for column in settled.plan.dam.heel..=settled.plan.dam.toe {
    under = foot(settled.plan, column) else continue
    if settled.head(under) is some(head) {
      force += 9.81 * head
      meters_read += 1
    } else {
      meters_unread += 1
    }
  }

  (if meters_read == 0 and meters_unread > 0 { none } else { force }, meters_unread)
}

// How steeply water leaves a cell's soil at the surface. It's 0 if none does.
pub fn exit_gradient(settled: Field, spot: Spot) -> F64 {
  if spot.row != 0 or settled.plan.cells.at(spot).work is not :nothing { return 0.0 }
  max(surface_gradient(settled, spot.column) else 0.0, 0.0)
}

// How steeply water leaves a cell's soil for a drain. It's 0 if none does.
pub fn drain_gradient(settled: Field, spot: Spot) -> F64 {
  plan = settled.plan
  if plan.cells.at(spot).work is not :nothing { return 0.0 }
  head = settled.head(spot) else return 0.0
  own = permeability(plan, spot.column, spot.row) else panic("a wall has a reading")

  // The soil and the drain's gravel pull on the face between them by their permeabilities.
  at_face = (own * head + 1e-3 * F64(plan.tailwater) / 100.0) / (own + 1e-3)
  var steepest = 0.0
  for (across, down, meters_to_face) in [(-1, 0, 0.5), (1, 0, 0.5), (0, -1, 1.0), (0, 1, 1.0)] {
    column = Column.of(spot.column + across) else continue
    row = Row.of(spot.row + down) else continue
    if plan.cells.at(Spot.at(column, row)).work is :drain {
      steepest = max(steepest, (head - at_face) / meters_to_face)
    }
  }

  steepest
}

// What's held down at the top of a cell and the push there, in meters of head. It's none where
// heave isn't checked, or the push isn't upward.
pub fn heave_at(settled: Field, spot: Spot) -> (F64, F64)? {
  if spot.row == 0 { return none }
  (plan, column, row) = (settled.plan, spot.column, spot.row)
  var head = try settled.head(spot)
  if permeability(plan, column, row - 1) is some(upper) {
    lower = permeability(plan, column, row) else panic("a wall has a reading")
    over = settled.head(Spot.at(column, row - 1)) else panic("wet ground is under dry")
    head = (lower * head + upper * over) / (lower + upper)
  }

  var walls = 0
  for above in 0..row {
    if permeability(plan, column, above) is none { walls += 1 }
  }

  push = head - (try level_over(plan, column))
  if push > 0.0 { (F64(2 * (row - walls)) + 1.4 * F64(2 * walls), push) } else { none }
}

// It's infinite where nothing pushes up.
pub fn heave_factor_at(settled: Field, spot: Spot) -> F64 {
  (held, push) = heave_at(settled, spot) else return F64.infinity()
  held / push
}

pub fn heave_factor(settled: Field) -> F64 {
  grid.all_spots.map(spot => heave_factor_at(settled, spot)).min() else panic("the grid is empty")
}

// It's none if the uplift leaves out any of the base, and infinite if there's no thrust.
pub fn sliding_factor(settled: Field) -> F64? {
  (some(force), 0) = uplift(settled) else return none
  plan = settled.plan
  (upstream, downstream) = (F64(plan.reservoir) / 100.0, F64(plan.tailwater) / 100.0)
  (high, low) = (max(upstream, downstream), min(upstream, downstream))
  weight = 150.0 * F64(plan.dam.toe + 1 - plan.dam.heel)
  0.4 * (weight - force) / (0.5 * 9.81 * (high * high - low * low))
}
