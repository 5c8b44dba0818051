// The check that the water under the ground can't lift what lies on it.
import ../design { Cell }
import ../field { Field }
import ../grid { Column, Spot }
import ./factor { Factor }

// The meters of head that each meter of ground holds down.
pub const soil_holds = 1.0
pub const wall_holds = 1.4

// The top of a cell, and what acts on it in meters of head. The depth is in meters too.
pub data Place { column: Column, depth: Int, push: F64, held: F64 }

fn Place.ratio(self) -> F64 { @held / @push }

// The least factor, and where it is. An ample one has no place.
pub data Heave { factor: Factor, place: Place? }

// Places whose factors differ by no more than this part are tied.
const tie = 1e-4

pub fn check(settled: Field) -> Heave {
  places = pushed_places(settled)
  least = places.min_by(place => place.ratio()) else return Heave { factor: :ample, place: none }
  factor = Factor.of(least.held, least.push)
  if factor is :ample { return Heave { factor, place: none } }
  Heave { factor, place: places.first_where(place => place.ratio() <= least.ratio() * (1.0 + tie)) }
}

// Each place outside the dam where the push is upward, from the left and then from the top.
fn pushed_places(settled: Field) -> List<Place> {
  var places = List<Place>()
  for column in 0..grid.columns {
    water = settled.plan.dam.water_over(column) else continue
    var held = 0.0
    for row in 1..grid.rows {
      above = Spot.at(column, row - 1)
      held += held_by(settled.plan.cells.at(above))
      head = head_between(settled, above, Spot.at(column, row)) else continue
      push = head - settled.plan.level_of(water)
      if push > 0.0 {
        places.push(Place { column, depth: row * grid.cell_height, push, held })
      }
    }
  }

  places
}

fn held_by(cell: Cell) -> F64 {
  F64(grid.cell_height) * if cell.work is :wall { wall_holds } else { soil_holds }
}

// The head at the top of the lower cell, if that has a reading.
fn head_between(settled: Field, upper: Spot, lower: Spot) -> F64? {
  own = try settled.head(lower)
  if settled.plan.is_wall(upper) { return own }
  other = settled.head(upper) else panic("wet ground is under dry")
  own_weight = settled.plan.cells.at(lower).permeability()
  other_weight = settled.plan.cells.at(upper).permeability()
  own + (other - own) * other_weight / (own_weight + other_weight)
}
