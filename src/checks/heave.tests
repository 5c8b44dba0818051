import ../darcy { is_near }
import ../design { Design, Soil }
import ../sketches { engineered, full_cutoff, painted, walled }

// The factor as it's printed, and its column and depth.
fn reading(plan: Design) -> (Text, (Int, Int)?) {
  found = check(field.settle(plan))
  (found.factor.text(), found.place.map(place => (Int(place.column), place.depth)))
}

// A slab over the tailwater's whole bed, so that the reservoir's head is under it.
fn covered(soil: Soil) -> Design { walled(Design.on(soil), (48, 0), (75, 0)) }

test "a slab holds down 1.4 m for each meter, and the leftmost of equal places is named" {
  plan = covered(each(Soil.all))
  expect reading(plan) == ("0.40", (48, 2))
  expect check(field.settle(plan)).place == Place { column: 48, depth: 2, push: 7.0, held: 2.8 }
}

test "soil and drains hold down their own depth, even if they're cut off" {
  plan = walled(walled(covered(:sand), (47, 0), (47, 2)), (48, 2), (75, 2))
  expect field.settle(plan).head(Spot.at(48, 1)) is none
  expect reading(plan) == ("1.08", (48, 6))  // 2.8 + 2 + 2.8 against 7
  expect reading(painted(plan, (48, 1), (75, 1), :work(:drain))) == ("1.08", (48, 6))
}

test "a factor that is exactly on a limit gets that limit's grade" {
  plan = Design { ..covered(:clay), reservoir: 380 }
  expect check(field.settle(plan)).factor.grade() is :marginal and reading(plan).0 == "1.00"

  thick = Design { ..walled(plan, (48, 0), (75, 2)), reservoir: 660 }
  expect check(field.settle(thick)).factor.grade() is :safe and reading(thick).0 == "1.50"
}

test "with no push, or a factor over 100, there's no place" {
  expect reading(full_cutoff()) == (">100", none)
  expect reading(Design { ..Design.sample(), reservoir: 100 }) == (">100", none)
  expect reading(Design { ..covered(:sand), reservoir: 102 }) == (">100", none)
  expect reading(Design { ..covered(:sand), reservoir: 103 }) == ("93.33", (48, 2))
}

test "the leftmost place within 0.01% of the least is named, and none beyond that" {
  // A drain at the toe draws a trickle through one cell of soil. That eases the push on the slab
  // nearby, so the least factor is at the far end.
  (soil, column) = each((Soil.clay, 48), (Soil.silt, 55))
  plan = painted(walled(covered(:gravel), (46, 0), (46, 0)), (47, 0), (47, 0), :work(:drain))
  settled = field.settle(painted(plan, (47, 1), (47, 1), :soil(soil)))
  expect darcy.heave_factor_at(settled, Spot.at(75, 1)) == darcy.heave_factor(settled)
  expect check(settled).place?.column == column
  check_against_model(settled.plan)
}

fn check_against_model(plan: Design) {
  settled = field.settle(plan)
  (found, least) = (check(settled), darcy.heave_factor(settled))
  :hundredths(count) = found.factor else {
    expect least > 100.0 and found.place is none
    return
  }

  expect is_near(count / 100.0, least, 0.0) and least <= 100.000001
  spot = grid.all_spots
      .filter(spot => darcy.heave_factor_at(settled, spot) <= least * 1.0001)
      .min_by(spot => (spot.column, spot.row))
    else panic("the least is nowhere")
  (held, push) = darcy.heave_at(settled, spot) else panic("nothing pushes there")
  place = found.place else panic("it has no place")
  expect place.column == spot.column and place.depth == 2 * spot.row
  expect is_near(place.held, held, 0.0) and is_near(place.push, push, 0.0)
}

test "heave is the plain model's, whichever way the water runs" (seed: u64) {
  plan = engineered(seed)
  check_against_model(plan)
  check_against_model(Design { ..plan, reservoir: plan.tailwater, tailwater: plan.reservoir })
}
