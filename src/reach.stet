// Finds the ground that each water can get to.
import ./design { Design, Water }
import ./grid { Side, Spot, share_a_face }

// The water is at this cell without passing through any other. Drains are piped to the tailwater.
pub spec fn is_inlet(plan: Design, water: Water, spot: Spot) -> Bool {
  not plan.is_wall(spot) and match water {
    :reservoir => spot.row == 0 and spot.column < plan.dam.heel
    :tailwater => (spot.row == 0 and spot.column > plan.dam.toe) or plan.is_drain(spot)
  }
}

// Each of the cell's neighbors is in the region, or is a wall.
spec fn is_followed(plan: Design, region: Set<Spot>, spot: Spot) -> Bool {
  every next: Spot {
    if share_a_face(spot, next) { region.has(next) or plan.is_wall(next) }
  }
}

// Every face that leads out of the region has a wall behind it, or the edge of the grid.
pub spec fn is_walled_in(plan: Design, region: Set<Spot>) -> Bool {
  every spot in region { is_followed(plan, region, spot) }
}

// The region is walled in, and the water has no inlet inside it.
pub spec fn is_sealed_from(plan: Design, water: Water, region: Set<Spot>) -> Bool {
  is_walled_in(plan, region) and every spot in region { not is_inlet(plan, water, spot) }
}

pub spec fn is_cut_off(plan: Design, water: Water, spot: Spot) -> Bool {
  any region: Set<Spot> { region.has(spot) and is_sealed_from(plan, water, region) }
}

// None of these cells is a wall, or lies in a region that is sealed from the water.
pub spec fn is_reachable(plan: Design, water: Water, spots: Set<Spot>) -> Bool {
  (every spot in spots { not plan.is_wall(spot) }) and every region: Set<Spot> {
    if is_sealed_from(plan, water, region) {
      every spot in spots { not region.has(spot) }
    }
  }
}

// These are all the cells that the water gets to: it gets in at every inlet, and only walls stop
// it.
pub spec fn is_reach(plan: Design, water: Water, spots: Set<Spot>) -> Bool {
  is_reachable(plan, water, spots) and is_walled_in(plan, spots) and every spot: Spot {
    if is_inlet(plan, water, spot) { spots.has(spot) }
  }
}

pub fn reached_by(plan: Design, water: Water) -> Set<Spot> {
  claim is_reach(plan, water, result)

  var reached = inlets(plan, water), waiting = reached.keys()
  while waiting.pop() is some(spot) {
    invariant every other in waiting { reached.has(other) }
    invariant is_reachable(plan, water, reached)
    invariant every other in reached { waiting.has(other) or is_followed(plan, reached, other) }

    neighbors = open_neighbors(plan, spot)
    for done, next in neighbors {
      invariant reached.has(spot) and every other in waiting { reached.has(other) }
      invariant every other in neighbors[..done] { reached.has(other) }
      invariant is_reachable(plan, water, reached)
      invariant every other in reached {
        other == spot or waiting.has(other) or is_followed(plan, reached, other)
      }

      if not reached.has(next) {
        reached.add(next)
        waiting.push(next)
      }
    }
  }

  reached
}

fn inlets(plan: Design, water: Water) -> Set<Spot> {
  claim every spot: Spot { result.has(spot) == is_inlet(plan, water, spot) }

  var found = Set<Spot>()
  for column in 0..grid.columns {
    for row in 0..grid.rows {
      invariant every spot: Spot {
        found.has(spot) == (spot.comes_before(column, row) and is_inlet(plan, water, spot))
      }

      spot = Spot { column, row }
      is_bed = row == 0 and plan.dam.water_over(column) == water and not plan.is_wall(spot)
      if is_bed or (water is :tailwater and plan.is_drain(spot)) { found.add(spot) }
    }
  }

  found
}

fn open_neighbors(plan: Design, spot: Spot) -> List<Spot> {
  claim every next: Spot {
    result.has(next) == (share_a_face(spot, next) and not plan.is_wall(next))
  }

  Side.all.filter_map(side => spot.neighbor(side)).filter(next => not plan.is_wall(next))
}
