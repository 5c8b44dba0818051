import ./darcy { flow_floor, is_near }
import ./sketches { engineered, full_cutoff, painted, scribble, slanted_cutoff }

fn lines_of(plan: Design) -> List<Line> { trace_all(field.settle(plan)) }

fn Line.end(self) -> Step { @steps.last() else panic("the line is empty") }

fn Line.depth(self) -> F64 {
  @steps.map(step => F64(step.spot.row) + step.to.y).max() else 0.0
}

test "under a plain dam the lines are nested, and each comes up where it mirrors its start" {
  lines = lines_of(Design.on(:sand))
  expect lines.size == count
  for at, line in lines {
    (start, end) = (line.steps[0], line.end())
    expect (F64(start.spot.column + end.spot.column) + start.from.x + end.to.x - 76.0).abs() < 1e-9
    if at > 0 { expect line.depth() < lines[at - 1].depth() }
  }
}

test "all the lines squeeze through a wall's only gap" {
  lines = lines_of(painted(full_cutoff(), (35, 7), (35, 7), :work(:nothing)))
  expect lines.size == count
  expect lines.all(line => line.steps.any(step => step.spot == Spot.at(35, 7)))
}

test "a curtain of drains takes every line" {
  lines = lines_of(painted(Design.on(:silt), (40, 0), (40, 11), :work(:drain)))
  expect lines.size == count and lines.all(line => line.end().spot.column == 40)
}

test "still water has no lines" {
  level = Design { ..Design.sample(), reservoir: 500, tailwater: 500 }
  expect lines_of(each(level, full_cutoff(), slanted_cutoff())).is_empty()
}

test "wherever water moves, every line runs unbroken to the tailwater or a drain" (seed: u64) {
  plan = scribble(seed)
  settled = field.settle(plan)
  is_moving = grid.all_spots.any(spot => settled.flow(spot, :top) != 0.0)
  lines = trace_all(settled)
  expect lines.size == if is_moving { count } else { 0 }

  for line in lines {
    end = line.end()
    expect plan.is_drain(end.spot)
      or (end.spot.row == 0 and end.to.y == 0.0 and end.spot.column > plan.dam.toe)
    for at in 1..line.steps.size {
      (last, next) = (line.steps[at - 1], line.steps[at])
      expect (F64(last.spot.column - next.spot.column) + last.to.x - next.from.x).abs() < 1e-12
      expect (F64(last.spot.row - next.spot.row) + last.to.y - next.from.y).abs() < 1e-12
      expect 0.0 <= next.from.x <= 1.0 and 0.0 <= next.from.y <= 1.0
    }
  }
}

// What passes between a line and the bedrock, in m³ a day toward the tailwater: an eighth of the
// leakage for each line before it, and half of its own.
fn flow_under(settled: Field, line: Size) -> F64 {
  direction = if settled.plan.reservoir < settled.plan.tailwater { -1.0 } else { 1.0 }
  direction * darcy.leakage(settled) * (F64(line) + 0.5) / 8.0
}

test "each line starts in the middle of its eighth of the leakage" (seed: u64) {
  settled = field.settle(each(Design.sample(), engineered(seed)))
  for at, line in trace_all(settled) {
    start = line.steps[0]
    expect start.spot.row == 0 and start.from.y == 0.0

    var upstream = darcy.bed_inflow(settled, start.spot.column) * start.from.x
    for column in 0..start.spot.column { upstream += darcy.bed_inflow(settled, column) }
    expect is_near(upstream, flow_under(settled, at), flow_floor)
  }
}

fn undrained(take plan: Design) -> Design {
  for spot in grid.all_spots {
    if plan.is_drain(spot) { plan.paint(spot, spot, :work(:nothing)) }
  }

  plan
}

// A drain under a line would take some of that water away, so these designs have none.
test "the same water runs under a line all along its way" (seed: u64) {
  settled = field.settle(undrained(each(Design.sample(), engineered(seed))))
  for at, line in trace_all(settled) {
    expected = flow_under(settled, at)
    for step in line.steps {
      if step.to.x != 1.0 { continue }
      Spot { column, row } = step.spot
      var under = darcy.flow_to_the_right(settled, column, row) * (1.0 - step.to.y)
      for deeper in row + 1..grid.rows { under += darcy.flow_to_the_right(settled, column, deeper) }
      expect is_near(under, expected, flow_floor)
    }
  }
}

// The lines that end in one drain start side by side, so their count can miss its share by just
// one.
test "a drain takes a line for each eighth of the leakage that it takes" (seed: u64, at: Spot) {
  plan =
    painted(undrained(engineered(seed)), (at.column, at.row), (at.column, at.row), :work(:drain))
  settled = field.settle(plan)
  lines = trace_all(settled)
  if lines.is_empty() { return }

  var surfacing = 0.0
  for column in plan.dam.toe + 1..grid.columns { surfacing -= darcy.bed_inflow(settled, column) }
  leakage = darcy.leakage(settled)
  taken = F64(lines.count(line => line.end().spot == at))
  expect (taken * leakage - 8.0 * (leakage - surfacing.abs())).abs() <= leakage + 8.0 * flow_floor
}
