// Traces the lines that the water follows. Each stands for an equal part of the leakage, so they
// crowd together where the water is fast.
import ./design { Design }
import ./field { Field }
import ./grid { Side, Spot, share_a_face }

pub const count = 8

// A place in a cell, from (0, 0) at its top left corner to (1, 1) at its bottom right.
pub data Point { x: F64, y: F64 }

// A line's way across one cell.
pub data Step { spot: Spot, from: Point, to: Point }

// A line always runs from the reservoir to the tailwater or a drain, even if the water runs along
// it the other way.
pub data Line { steps: List<Step> }

// A place on a cell's edge. `along` goes clockwise, from 0 to 1.
data Gate { side: Side, along: F64 }

// No step is in a wall, and none jumps over one or slips between two corners.
pub spec fn stays_in_open_ground(plan: Design, steps: [Step]) -> Bool {
  (every step in steps { not plan.is_wall(step.spot) })
    and every at in 1..steps.size { share_a_face(steps[at - 1].spot, steps[at].spot) }
}

pub spec fn stays_in_wet_ground(settled: Field, steps: [Step]) -> Bool {
  every step in steps { settled.head(step.spot) is not none }
}

// There are no lines if no water moves.
pub fn trace_all(settled: Field) -> List<Line> {
  claim every line in result { stays_in_open_ground(settled.plan, line.steps) }
  claim every line in result { stays_in_wet_ground(settled, line.steps) }

  if settled.plan.fall() == 0.0 { return [] }
  sources(settled).map(((spot, along)) => follow(settled, spot, Gate { side: :top, along }))
}

// Where each line leaves the reservoir's bed: in the middle of its part of the inflow.
fn sources(settled: Field) -> List<(Spot, F64)> {
  claim every source in result { settled.head(source.0) is not none }

  bed = grid.box(Spot.at(0, 0), Spot.at(settled.plan.dam.heel - 1, 0))
  total = bed.sum(spot => -settled.unit_flow(spot, :top))
  var found = List<(Spot, F64)>(), passed = 0.0
  for spot in bed {
    invariant every source in found { settled.head(source.0) is not none }

    inflow = -settled.unit_flow(spot, :top)
    for line in 0..count {
      mark = total * (F64(line) + 0.5) / F64(count)
      prove if inflow == 0.0 { not (passed <= mark < passed + inflow) }
      if passed <= mark < passed + inflow { found.push((spot, (mark - passed) / inflow)) }
    }

    passed += inflow
  }

  found
}

// This ends, since each step is to a cell with a lower head.
fn follow(settled: Field, start: Spot, first_gate: Gate) -> Line {
  proved require settled.head(start) is not none
  claim stays_in_open_ground(settled.plan, result.steps)
  claim stays_in_wet_ground(settled, result.steps)

  var steps = List<Step>(), spot = start, entry = first_gate
  loop {
    invariant settled.head(spot) is not none and stays_in_wet_ground(settled, steps)

    exit = exit_from(settled, spot, entry) else {
      steps.push(Step { spot, from: entry.point(), to: Point { x: 0.5, y: 0.5 } })
      break
    }

    steps.push(Step { spot, from: entry.point(), to: exit.point() })
    spot = spot.neighbor(exit.side) else break
    entry = Gate { side: exit.side.turned(2), along: 1.0 - exit.along }
  }

  Line { steps }
}

// The water between a line and the cell's edge has to get out on that side of the line. So this
// goes clockwise from the entry, until as much has left as has come in. It's none in a drain.
fn exit_from(settled: Field, spot: Spot, entry: Gate) -> Gate? {
  claim if result is some(gate) and spot.neighbor(gate.side) is some(next) {
    not settled.plan.is_wall(next)
  }

  var inside = -settled.unit_flow(spot, entry.side) * (1.0 - entry.along), exit: Gate? = none
  for turns in 1..4 {
    side = entry.side.turned(turns)
    leaving = settled.unit_flow(spot, side)
    if leaving > 0.0 {
      if inside <= leaving { return Gate { side, along: inside / leaving } }

      // If rounding leaves a trace of water over, the line goes by the end of the last way out.
      exit = Gate { side, along: 1.0 }
    }

    inside -= leaving
  }

  exit
}

fn Gate.point(self) -> Point {
  match @side {
    :top => Point { x: @along, y: 0.0 }
    :right => Point { x: 1.0, y: @along }
    :bottom => Point { x: 1.0 - @along, y: 1.0 }
    :left => Point { x: 0.0, y: 1.0 - @along }
  }
}
