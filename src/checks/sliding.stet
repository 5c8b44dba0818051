// The check that the water can't push the dam along its base. Walls give no help.
import ../design { Design, water_weight }
import ../grid
import ../results { Uplift }
import ./factor { Factor }

pub const dam_weight = 150.0  // kN for each meter of base
pub const friction = 0.4

// The forces are in kN. There's no factor if the uplift leaves out any of the base.
pub data Sliding { weight: F64, thrust: F64, factor: Factor? }

pub fn check(plan: Design, uplift: Uplift) -> Sliding {
  claim (result.factor is none) == (uplift.unread > 0 or uplift.force is none)

  weight = dam_weight * F64(base_length(plan))
  squares_cm = (plan.reservoir * plan.reservoir - plan.tailwater * plan.tailwater).abs()
  thrust = water_weight / 2.0 * F64(squares_cm) / 10_000.0
  Sliding {
    weight,
    thrust,
    factor: uplift.whole().map(force => Factor.of(friction * (weight - force), thrust)),
  }
}

// In meters.
pub fn base_length(plan: Design) -> Int { (plan.dam.toe - plan.dam.heel + 1) * grid.cell_width }
