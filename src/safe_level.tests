import ./design { Dam }
import ./sketches { engineered, full_cutoff, walled }
import ./study { Study }
import ./verdict

fn highest_for(plan: Design) -> Level? {
  (Study.of(plan).results.final else panic("it isn't final")).safe_level
}

// What the board would say if the user set the reservoir there.
fn is_safe_at(plan: Design, reservoir: Level) -> Bool {
  verdict.of(Study.of(Design { ..plan, reservoir }).results)?.grade == :safe
}

test "it's the last safe level that I'd find by trying every half meter" (
  seed: u64,
  tailwater: Level,
) {
  plan = Design { ..engineered(seed), tailwater: each(tailwater, tailwater / 100 * 50) }
  var last: Level? = none
  for level in 0..=1000 by 50 {
    if level >= plan.tailwater and is_safe_at(plan, level) { last = level }
  }

  expect highest_for(plan) == last
}

test "it doesn't depend on where the reservoir is now" (reservoir: Level) {
  expect highest_for(Design { ..Design.sample(), reservoir }) == 550
}

test "it may be the tailwater's own level, or the dam's crest" {
  pile = Design { ..Design.on(:clay), dam: Dam { heel: 38, toe: 38 }, tailwater: 900 }
  expect highest_for(pile) == 900
  expect highest_for(Design { ..pile, tailwater: 1000 }) == 1000

  // It's a whole half meter, and never below the tailwater.
  expect highest_for(Design { ..pile, tailwater: 896 }) == 900
  expect highest_for(Design { ..pile, tailwater: 901 }) is none
}

test "no level is safe if sliding has no reading" {
  expect highest_for(walled(full_cutoff(), (37, 0), (37, 11))) is none
}
