// Finds how high the reservoir can be with the design still safe.
import ./design { Design, Level }
import ./field { Field }
import ./heave
import ./results
import ./sliding
import ./wording

const step_cm = 50

// It's none if no whole half meter from the tailwater's level up is safe.
pub fn highest(settled: Field) -> Level? {
  var trial = copy settled
  for steps in reverse 0..=design.dam_height_cm / step_cm {
    level = steps * step_cm
    if level < settled.plan.tailwater { break }
    trial = trial.with_reservoir(level)
    if is_safe(trial) { return level }
  }

  none
}

// This is the verdict's test, with the quick checks first, since it may be made 21 times for a key.
fn is_safe(settled: Field) -> Bool {
  sliding.check(settled.plan, results.uplift_of(settled)).factor is some(found)
    and found.grade() is :safe
    and wording.risk(results.exit_of(settled)) is :safe
    and heave.check(settled).factor.grade() is :safe
    and results.balance_of(settled).agrees()
}
