// The figures by which a design is judged, and the check that they have to pass. Each is for one
// meter of the dam's length.
import ./checks/heave { Heave }
import ./checks/sliding { Sliding }
import ./design { Design, Level, water_weight }
import ./field { Field }
import ./grid { Column, Side, Spot }
import ./safe_level

// How far inflow and outflow may differ, as a part of the smaller.
pub const tolerance = 1e-4

const seconds_in_a_day = 86_400.0

// In m³ a day. Each is added up by itself, from the faces where water enters or leaves the ground.
pub data Balance { inflow: F64, outflow: F64 }

pub fn Balance.agrees(self) -> Bool {
  (@inflow - @outflow).abs() <= tolerance * min(@inflow, @outflow)
}

// The push on the dam's base, in kN. `unread` is how many meters of the base rest on ground that
// has no reading. Those are left out of `force`, which is none if that leaves nothing.
pub data Uplift { force: F64?, unread: Size }

// The force, unless it leaves out any of the base.
pub fn Uplift.whole(self) -> F64? {
  if @unread == 0 { @force } else { none }
}

// The meters of head that are lost for each meter of travel, and the cell where that happens.
pub data Gradient { slope: F64, spot: Spot }

pub data Figures {
  leakage: F64,  // m³ a day
  uplift: Uplift,
  // The steepest where water comes out at the surface, and into a drain. None if none comes out.
  exit: Gradient?,
  drain: Gradient?,
  heave: Heave,
  sliding: Sliding,
  safe_level: Level?,  // the highest for the reservoir
}

// Nothing can show a figure that isn't final, since there are then no figures to show.
pub type Results { pub readonly balance: Balance, pub readonly final: Figures? }
  claim (@final is not none)
    == ((@balance.inflow - @balance.outflow).abs()
      <= 0.0001 * min(@balance.inflow, @balance.outflow))

pub fn Results.new(balance: Balance, figures: Figures) -> Results {
  Results { balance, final: if balance.agrees() { figures } else { none } }
}

pub fn measure(settled: Field) -> Results {
  claim if result.final is some(figures) { identical(figures.leakage, result.balance.outflow) }
  claim if result.final?.exit is some(exit) { settled.head(exit.spot) is not none }

  balance = balance_of(settled)
  uplift = uplift_of(settled)
  Results.new(balance, Figures {
    leakage: balance.outflow,
    uplift,
    exit: exit_of(settled),
    drain: steepest(settled, (spot, side) => {
      spot.neighbor(side) is some(next) and settled.plan.is_drain(next)
    }),
    heave: heave.check(settled),
    sliding: sliding.check(settled.plan, uplift),
    safe_level: safe_level.highest(settled),
  })
}

// Water enters and leaves through the beds of the two waters, and through the drains' pipes.
pub fn balance_of(settled: Field) -> Balance {
  var balance = Balance { inflow: 0.0, outflow: 0.0 }
  for column in 0..grid.columns { balance.add(settled.flow(Spot.at(column, 0), :top)) }
  for spot in grid.all_spots {
    if not settled.plan.is_drain(spot) { continue }
    for side in Side.all { balance.add(-settled.flow(spot, side)) }
  }

  balance
}

// `leaving` is in m³ a second, and is negative for water that enters the ground.
fn Balance.add(edit self, leaving: F64) {
  daily = leaving * seconds_in_a_day
  if daily < 0.0 { @inflow -= daily } else { @outflow += daily }
}

// The cell whose water pushes up on one column of the dam. A wall that hangs from the base passes
// on the push at its foot. It's none where the wall stands on the bedrock.
pub fn cell_under_base(plan: Design, column: Column) -> Spot? {
  grid.box(Spot.at(column, 0), Spot.at(column, grid.rows - 1))
    .first_where(spot => not plan.is_wall(spot))
}

pub fn uplift_of(settled: Field) -> Uplift {
  dam = settled.plan.dam
  var heads = List<F64>(), unread: Size = 0
  for column in dam.heel..=dam.toe {
    spot = cell_under_base(settled.plan, column) else continue
    if settled.head(spot) is some(head) { heads.push(head) } else { unread += 1 }
  }

  if heads.is_empty() and unread > 0 { return Uplift { force: none, unread } }
  Uplift { force: water_weight * F64(grid.cell_width) * heads.sum(), unread }
}

pub fn exit_of(settled: Field) -> Gradient? {
  steepest(settled, (spot, side) => field.beyond(settled.plan, spot, side) is :water(_))
}

// The steepest gradient in soil at any of the chosen faces, of those that water leaves by.
fn steepest(settled: Field, is_outlet: fn(Spot, Side) -> Bool) -> Gradient? {
  claim if result is some(found) { settled.head(found.spot) is not none }

  var gradients = List<Gradient>()
  for spot in grid.all_spots {
    invariant every found in gradients { settled.head(found.spot) is not none }

    cell = settled.plan.cells.at(spot)
    if cell.work is not :nothing { continue }
    for side in Side.all {
      if not is_outlet(spot, side) { continue }
      slope = settled.flow(spot, side) / (cell.permeability() * side.length())
      if slope > 0.0 { gradients.push(Gradient { slope, spot }) }
    }
  }

  gradients.max_by(gradient => gradient.slope)
}
