// Settles the pressure across the grid, by Darcy's law and the rule that each cell passes on all
// the water that it takes in.
import ./design { Design, Level, Water }
import ./grid { Grid, Side, Spot, share_a_face }
import ./network { Network, Share }
import ./reach { is_cut_off, is_inlet, is_reach }

// What a standpipe in a cell would show.
pub type Reading =
  | dry                // a wall, or ground that is cut off from all water
  | level_with(Water)  // a drain, or ground that only one water reaches
  | between(Share)

fn Reading.share(self) -> Share? {
  match self {
    :dry => none
    :level_with(water) => Share.all_from(water)
    :between(share) => share
  }
}

// What lies on the other side of a cell's face.
pub type Beyond = sealed | water(Water) | cell(Spot)

pub fn beyond(plan: Design, spot: Spot, side: Side) -> Beyond {
  if plan.is_wall(spot) { return :sealed }
  if spot.neighbor(side) is some(next) {
    return if plan.is_wall(next) { :sealed } else { :cell(next) }
  }

  if side is :top and plan.dam.water_over(spot.column) is some(water) { return :water(water) }
  :sealed  // by the dam, the bedrock or an end of the section
}

// The flow through a face for each meter of head across it, in m³ a second for a meter of dam.
fn conductance(plan: Design, spot: Spot, side: Side) -> F64 {
  claim 0.0 <= result <= 1.0

  match beyond(plan, spot, side) {
    :sealed => 0.0
    :water(_) => 1.0 / resistance(plan, spot, side)
    :cell(next) => 1.0 / (resistance(plan, spot, side) + resistance(plan, next, side))
  }
}

// From the middle of a cell to one of its faces.
fn resistance(plan: Design, spot: Spot, side: Side) -> F64 {
  side.distance_from_middle() / (side.length() * plan.cells.at(spot).permeability())
}

pub type Field {
  pub readonly plan: Design,
  readings: Grid<Reading>,
  upstream: Set<Spot>,
  downstream: Set<Spot>,
}
  claim is_reach(@plan, :reservoir, @upstream) and is_reach(@plan, :tailwater, @downstream)
  claim every spot: Spot {
    fits(@readings.at(spot), @upstream.has(spot), @downstream.has(spot))
  }

// The kind of reading goes by which waters reach the cell.
spec fn fits(reading: Reading, upstream: Bool, downstream: Bool) -> Bool {
  match reading {
    :dry => not upstream and not downstream
    :level_with(:reservoir) => upstream and not downstream
    :level_with(:tailwater) => downstream
    :between(_) => upstream and downstream
  }
}

pub fn settle(plan: Design) -> Field {
  claim result.plan == plan

  // Going by way of an empty reservoir shows that `with_reservoir` is as good as settling again.
  solve(Design { ..plan, reservoir: 0 }).with_reservoir(plan.reservoir)
}

fn solve(plan: Design) -> Field {
  claim result.plan == plan

  upstream = reach.reached_by(plan, :reservoir)
  downstream = reach.reached_by(plan, :tailwater)
  shares = network_of(plan, upstream.intersection(downstream)).solve()
  var readings = Grid.filled(Reading.dry)
  for column in 0..grid.columns {
    for row in 0..grid.rows {
      invariant every spot: Spot {
        if spot.comes_before(column, row) {
          fits(readings.at(spot), upstream.has(spot), downstream.has(spot))
        }
      }

      spot = Spot { column, row }
      readings.set(spot, match (upstream.has(spot), downstream.has(spot)) {
        (false, false) => :dry
        (true, false) => :level_with(:reservoir)
        (false, true) => :level_with(:tailwater)
        (true, true) if plan.is_drain(spot) => :level_with(:tailwater)
        (true, true) => :between(shares[spot.number()] else panic("wet ground has no share"))
      })
    }
  }

  Field { plan, readings, upstream, downstream }
}

// Where each head lies between the two waters doesn't depend on their levels, so the ground needn't
// be settled again.
pub fn Field.with_reservoir(take self, reservoir: Level) -> Field {
  @plan.reservoir = reservoir
  self
}

// Joins up the ground that both waters reach. A drain stands in for the tailwater.
fn network_of(plan: Design, wet: Set<Spot>) -> Network {
  var joined = Network.new(grid.all_spots.size)
  for spot in wet {
    if plan.is_drain(spot) { continue }
    node = spot.number()
    for side in Side.all {
      link = conductance(plan, spot, side)
      match beyond(plan, spot, side) {
        :sealed => {}
        :water(water) => joined.feed(node, water, link)
        :cell(next) if plan.is_drain(next) => joined.feed(node, :tailwater, link)
        :cell(next) => if node < next.number() { joined.join(node, next.number(), link) }
      }
    }
  }

  joined
}

// The height above the ground's surface to which water would rise from this cell, in meters.
pub fn Field.head(self, spot: Spot) -> F64? {
  // A wall has no reading, and nor has ground that is cut off from all water.
  claim if @plan.is_wall(spot) { result is none }
  claim if is_cut_off(@plan, :reservoir, spot) and is_cut_off(@plan, :tailwater, spot) {
    result is none
  }

  // A water's level can't be felt behind a wall.
  claim if result is some(height) and is_cut_off(@plan, :reservoir, spot) {
    identical(height, @plan.level_of(:tailwater))
  }

  claim if result is some(height) and is_cut_off(@plan, :tailwater, spot) {
    identical(height, @plan.level_of(:reservoir))
  }

  match @readings.at(spot) {
    :dry => none
    :level_with(water) => @plan.level_of(water)
    // It's counted up from the lower water, so that rounding can't take it below that.
    :between(share) if @plan.fall() < 0.0 =>
      @plan.level_of(:reservoir) - @plan.fall() * share.tailwater
    :between(share) => @plan.level_of(:tailwater) + @plan.fall() * share.reservoir
  }
}

// There is a reading wherever water gets in, and from there on as far as the walls.
pub proof fn wet_ground_has_a_reading(settled: Field, water: Water, spot: Spot, next: Spot) {
  claim if is_inlet(settled.plan, water, spot) { settled.head(spot) is not none }
  claim if settled.head(spot) is not none and share_a_face(spot, next) {
    settled.plan.is_wall(next) or settled.head(next) is not none
  }
}

// The water that leaves a cell through a face for each meter by which the reservoir is above the
// tailwater, in m³ a second for a meter of dam. It's negative where water comes in.
pub fn Field.unit_flow(self, spot: Spot, side: Side) -> F64 {
  // Nothing flows into a wall or out of one.
  claim if @plan.is_wall(spot) { result == 0.0 }
  claim if spot.neighbor(side) is some(next) and @plan.is_wall(next) { result == 0.0 }

  // Nor does anything flow in ground that walls seal from either water.
  claim if is_cut_off(@plan, :reservoir, spot) or is_cut_off(@plan, :tailwater, spot) {
    result == 0.0
  }

  claim if @head(spot) is none { result == 0.0 }

  there: Reading = match beyond(@plan, spot, side) {
    :sealed => return 0.0
    :water(water) => :level_with(water)
    :cell(next) => @readings.at(next)
  }

  // Ground that is cut off has only more of the same beside it.
  (some(from), some(to)) = (@readings.at(spot).share(), there.share()) else return 0.0

  // Where only one water reaches, both sides of the face stand at its level.
  prove if not @upstream.has(spot) { there is :level_with(:tailwater) }

  // And so for the other water.
  prove if not @downstream.has(spot) { there is :level_with(:reservoir) }
  conductance(@plan, spot, side) * from.drop_to(to)
}

// The same, at the design's water levels.
pub fn Field.flow(self, spot: Spot, side: Side) -> F64 {
  claim if @plan.is_wall(spot) { result == 0.0 }
  claim if spot.neighbor(side) is some(next) and @plan.is_wall(next) { result == 0.0 }
  claim if is_cut_off(@plan, :reservoir, spot) or is_cut_off(@plan, :tailwater, spot) {
    result == 0.0
  }

  claim if @head(spot) is none { result == 0.0 }

  @unit_flow(spot, side) * @plan.fall()
}
