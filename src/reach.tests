import ./sketches { full_cutoff, painted, pocket, pocket_middle, slanted_cutoff, walled }

test "both waters get everywhere in open ground" {
  expect reached_by(Design.on(:clay), each(Water.all)).size == grid.all_spots.size
}

test "a wall one cell thick keeps the waters apart, upright or on a slant" {
  plan = each(full_cutoff(), slanted_cutoff())
  (upstream, downstream) = (reached_by(plan, :reservoir), reached_by(plan, :tailwater))
  expect not upstream.has_any(downstream)
  expect upstream.size + downstream.size == grid.all_spots.size - grid.rows
}

test "a gap of one cell lets the water through" {
  row = each(0..grid.rows)
  plan = painted(full_cutoff(), (35, row), (35, row), :work(:nothing))
  expect reached_by(plan, :reservoir).has(Spot.at(75, 0))
}

test "no water gets into a pocket" {
  expect not reached_by(pocket(), each(Water.all)).has(pocket_middle)
}

test "a drain joins a pocket to the tailwater alone" {
  plan = painted(pocket(), (11, 4), (11, 4), :work(:drain))
  expect reached_by(plan, :tailwater).has(pocket_middle)
  expect not reached_by(plan, :reservoir).has(pocket_middle)
}

test "a lined reservoir reaches nothing" {
  expect reached_by(walled(Design.on(:sand), (0, 0), (27, 0)), :reservoir).is_empty()
}
