// Finds how high the reservoir can be with the design still safe.
import ./checks/exit_gradient
import ./checks/heave
import ./checks/sliding
import ./design { Design, Level, level_step_cm }
import ./field { Field }
import ./results
import ./study { Study }
import ./verdict

spec fn is_tried(plan: Design, level: Level) -> Bool { level % 50 == 0 and level >= plan.tailwater }

// It's none if no whole half meter from the tailwater's level up is safe.
pub fn highest(settled: Field) -> Level? {
  claim if result is some(found) {
    is_tried(settled.plan, found) and is_safe(settled.with_reservoir(found))
  }

  claim every level: Level {
    if is_tried(settled.plan, level) and level > (result else -1) {
      not is_safe(settled.with_reservoir(level))
    }
  }

  var trial = copy settled
  for steps in reverse 0..=design.dam_height_cm / level_step_cm {
    level = steps * level_step_cm
    if level < settled.plan.tailwater { break }
    trial = trial.with_reservoir(level)
    if is_safe(trial) { return level }
  }

  none
}

// This is the verdict's test, with the quick checks first, since it may be made 21 times for a key.
fn is_safe(settled: Field) -> Bool {
  sliding.check(settled.plan, results.uplift_of(settled)).factor is some(found)
    and found.grade() is :safe
    and exit_gradient.risk(results.exit_of(settled)) is :safe
    and heave.check(settled).factor.grade() is :safe
    and results.balance_of(settled).agrees()
}

// With the reservoir at the highest safe level the verdict is safe, and at every half meter above
// it isn't. If there's none, no half meter from the tailwater's level up is safe.
pub proof fn is_the_highest(now: Study, changed: Study, level: Level) {
  require identical(changed.settled.plan, Design { ..now.settled.plan, reservoir: level })

  // Making the two studies took these calls.
  require field.settle(now.settled.plan) returns _, field.settle(changed.settled.plan) returns _
  require results.measure(now.settled) returns _, results.measure(changed.settled) returns _

  claim if now.results.final is some(figures) and figures.safe_level == level {
    is_tried(now.settled.plan, level) and verdict.of(changed.results)?.grade == :safe
  }

  claim if now.results.final is some(figures) and level > (figures.safe_level else -1) {
    if is_tried(now.settled.plan, level) { verdict.of(changed.results)?.grade != :safe }
  }

  prove identical(changed.settled, now.settled.with_reservoir(level))
  prove is_safe(changed.settled) == (verdict.of(changed.results)?.grade == :safe)
}
