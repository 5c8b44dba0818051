import math { pi }
import ./darcy { flow_floor, gradient_floor, is_near }
import ./design { Dam, Soil }
import ./sketches { channel, engineered, full_cutoff, painted, scribble, slanted_cutoff, walled }

fn figures(plan: Design) -> Figures {
  measure(field.settle(plan)).final else panic("it isn't final")
}

fn push(plan: Design) -> F64 { figures(plan).uplift.force else panic("it has no uplift") }

fn exit_slope(plan: Design) -> F64 { figures(plan).exit?.slope else panic("nothing comes out") }

fn is_within(part: F64, actual: F64, expected: F64) -> Bool {
  (actual / expected - 1.0).abs() <= part
}

// The complete elliptic integral K of modulus m, by the arithmetic-geometric mean.
fn elliptic(m: F64) -> F64 {
  var a = 1.0, b = (1.0 - m * m).sqrt()
  for _ in 0..10 { (a, b) = ((a + b) / 2.0, (a * b).sqrt()) }
  pi / (2.0 * a)
}

// Sand with 7 m of fall, in m³ a day for a shape factor of 1.
const sand_leakage = 1e-4 * 7.0 * 86_400.0

// The exact answers below are Pavlovsky's, for a layer 24 m deep that has no ends. The grid is
// coarse and has ends, so they can't be met exactly.
test "a flat dam leaks what the textbook says, and bears the mean of the two levels" {
  m = (pi * 20.0 / (4.0 * 24.0)).tanh()
  shape = elliptic((1.0 - m * m).sqrt()) / (2.0 * elliptic(m))
  expect is_within(0.05, figures(Design.on(:sand)).leakage, sand_leakage * shape)
  expect is_within(1e-12, push(Design.on(:sand)), 9.81 * 20.0 * (8.0 + 1.0) / 2.0)
}

test "a sheet pile halfway down has the textbook's leakage and exit gradient" {
  plan = walled(Design { ..Design.on(:sand), dam: Dam { heel: 38, toe: 38 } }, (38, 0), (38, 5))
  m = (pi * 12.0 / (2.0 * 24.0)).sin()
  expect is_within(0.1, figures(plan).leakage, sand_leakage * 0.5)
  expect is_within(0.1, exit_slope(plan), pi * 7.0 / (4.0 * 24.0 * m * elliptic(m)))
  expect figures(plan).exit?.spot == Spot.at(39, 0)
}

test "a short sheet pile's exit gradient is as far below the textbook's as README.md says" {
  (rows, shortfall) = each((1, 0.34), (2, 0.21))
  plan = Design { ..Design.on(:sand), dam: Dam { heel: 38, toe: 38 } }
  m = (pi * 2.0 * F64(rows) / (2.0 * 24.0)).sin()
  exact = pi * 7.0 / (4.0 * 24.0 * m * elliptic(m))
  expect is_within(
    0.01,
    exit_slope(walled(plan, (38, 0), (38, rows - 1))),
    exact * (1.0 - shortfall),
  )
}

test "a wall at the heel eases the uplift, and one at the toe eases the exit" {
  plain = Design.on(:sand)
  (at_heel, at_toe) = (walled(plain, (28, 0), (28, 4)), walled(plain, (47, 0), (47, 4)))
  expect push(at_heel) < push(plain) < push(at_toe)
  expect exit_slope(at_toe) < exit_slope(at_heel) < exit_slope(plain)
}

test "a drain eases the uplift and the exit, and leaks more" {
  plain = Design.on(:sand)
  drained = painted(plain, (36, 0), (37, 0), :work(:drain))
  expect push(drained) < push(plain) and exit_slope(drained) < exit_slope(plain)
  expect figures(drained).leakage > figures(plain).leakage
  expect figures(plain).drain is none and figures(drained).drain is not none
}

test "a full wall leaks nothing, and that is final" {
  found = figures(each(full_cutoff(), slanted_cutoff()))
  expect found.leakage == 0.0 and found.exit is none
}

test "equal levels leak nothing, but still push" {
  plan = Design { ..Design.sample(), reservoir: 300, tailwater: 300 }
  expect figures(plan).leakage == 0.0 and is_within(1e-12, push(plan), 9.81 * 20.0 * 3.0)
}

test "with the levels swapped, the water comes out upstream" {
  swapped = Design { ..Design.on(:sand), reservoir: 100, tailwater: 800 }
  expect is_within(1e-12, figures(swapped).leakage, figures(Design.on(:sand)).leakage)
  expect figures(swapped).exit?.spot == Spot.at(27, 0)
}

test "a slab under the base doesn't hide the uplift" {
  expect is_within(1e-12, push(walled(Design.on(:sand), (28, 0), (47, 0))), push(Design.on(:sand)))
}

test "the uplift leaves out the base that has no reading, and says how much" {
  boxed = walled(walled(Design.on(:sand), (28, 0), (28, 11)), (47, 0), (47, 11))
  expect figures(boxed).uplift == Uplift { force: none, unread: 18 }

  half = walled(walled(Design.on(:sand), (28, 0), (28, 11)), (37, 0), (37, 11))
  expect figures(half).uplift.unread == 8 and is_within(1e-12, push(half), 9.81 * 10.0 * 1.0)
}

test "results are final only within the tolerance" {
  found = figures(Design.sample())
  for (inflow, outflow) in [(0.0, 0.0), (10.0, 10.0009), (1e-20, 1e-20)] {
    expect Results.new(Balance { inflow, outflow }, found).final is not none
  }

  (endless, unknown) = (F64.infinity(), F64.nan())
  for (a, b) in [
    (10.0, 10.0011),
    (1e-20, 0.0),
    (endless, 1.0),
    (endless, endless),
    (unknown, 1.0),
  ] {
    expect Results.new(Balance { inflow: a, outflow: b }, found).final is none
    expect Results.new(Balance { inflow: b, outflow: a }, found).final is none
  }
}

fn is_balanced_to_rounding(plan: Design) -> Bool {
  balance = measure(field.settle(plan)).balance
  (balance.inflow - balance.outflow).abs() <= 1e-11 * balance.inflow
}

test "any design balances far inside the tolerance" (seed: u64) {
  expect is_balanced_to_rounding(scribble(seed))
}

test "so does a long maze of clay between beds of gravel" {
  var plan = painted(Design.on(:gravel), (3, 0), (72, 11), :soil(:clay))
  plan.dam = Dam { heel: 3, toe: 72 }
  for turn in 0..35 {
    gap = turn % 2
    plan = walled(plan, (3 + 2 * turn, gap), (3 + 2 * turn, 10 + gap))
  }

  expect figures(plan).leakage > 0.0 and is_balanced_to_rounding(plan)
}

test "a new wall never adds to the leakage" (seed: u64, corner: Spot, length: grid.Row) {
  plan = scribble(seed)
  after = walled(plan, (corner.column, corner.row), (corner.column, length))
  expect figures(after).leakage <= figures(plan).leakage * (1.0 + 1e-11)
}

test "a plug of clay at the exit takes nearly all of the fall" {
  // Down 1 m and along 20.5 m of sand, and then along 0.5 m and up 1 m of clay.
  flow = 7.0 / (1.0 / 1e-4 + 20.5 / (2.0 * 1e-4) + 0.5 / (2.0 * 1e-8) + 1.0 / 1e-8)
  plan = painted(channel(:sand, 47), (48, 0), (48, 0), :soil(:clay))
  expect is_within(1e-12, figures(plan).leakage, flow * 86_400.0)
  expect is_within(1e-12, exit_slope(plan), flow / 1e-8) and exit_slope(plan) > 5.0
}

test "in ground of one soil, the exit gradient is the same whichever soil it is" {
  expect is_within(1e-12, exit_slope(Design.on(each(Soil.all))), exit_slope(Design.on(:sand)))
}

test "2 m of clay between the reservoir and a layer of drains take nearly all of the fall" {
  plan = painted(Design.on(:clay), (0, 1), (75, 1), :work(:drain))
  expect is_within(1e-4, figures(plan).drain?.slope else 0.0, 7.0 / 2.0)
}

// It's the steepest that the model finds anywhere, and the model finds it in that cell.
fn is_steepest(found: Gradient?, model: fn(Spot) -> F64) -> Bool {
  most = grid.all_spots.map(spot => model(spot)).max() else panic("the grid is empty")
  gradient = found else return is_near(0.0, most, gradient_floor)
  is_near(gradient.slope, most, gradient_floor)
    and is_near(gradient.slope, model(gradient.spot), gradient_floor)
}

fn check_against_model(plan: Design) {
  settled = field.settle(plan)
  found = measure(settled).final else panic("it isn't final")
  expect is_near(found.leakage, darcy.leakage(settled), flow_floor)
  expect is_steepest(found.exit, spot => darcy.exit_gradient(settled, spot))
  expect is_steepest(found.drain, spot => darcy.drain_gradient(settled, spot))

  (force, unread) = darcy.uplift(settled)
  expect found.uplift.unread == unread and (found.uplift.force is none) == (force is none)
  expect is_near(found.uplift.force else 0.0, force else 0.0, 0.0)
}

test "the figures are the plain model's, whichever way the water runs" (seed: u64) {
  plan = engineered(seed)
  check_against_model(plan)
  check_against_model(Design { ..plan, reservoir: plan.tailwater, tailwater: plan.reservoir })
}

// These are the same on every run, so no kind of design depends on the luck of the draw.
test "so are those of fixed designs that have every kind of figure" {
  plans = List.filled_by(40, seed => engineered(u64(seed)))
  for plan in plans { check_against_model(plan) }

  all = plans.map(plan => (plan, figures(plan)))
  for soil in Soil.all {
    expect all.any(
      ((plan, found)) => found.exit is some(at) and plan.cells.at(at.spot).soil == soil
    )
    expect all.any(
      ((plan, found)) => found.drain is some(at) and plan.cells.at(at.spot).soil == soil
    )
  }

  expect all.any(((plan, found)) => plan.fall() < 0.0 and found.exit is not none)
  expect all.any(((plan, found)) => found.leakage > 0.0 and plan.is_wall(Spot.at(plan.dam.toe, 0)))
  expect all.any(((_, found)) => found.uplift.force is none)
  expect all.any(((_, found)) => found.uplift.force is not none and found.uplift.unread > 0)
}
