// Judges a design by its three checks.
import ./checks/exit_gradient
import ./checks/grade { Grade }
import ./results { Figures, Results }

pub type Check = exit | heave | sliding

pub fn Check.grade(self, figures: Figures) -> Grade {
  match self {
    :exit => exit_gradient.risk(figures.exit).grade
    :heave => figures.heave.factor.grade()
    :sliding => if figures.sliding.factor is some(found) { found.grade() } else { :unknown }
  }
}

// The worst grade that any check earns, and unless that's safe, each check that earned it.
pub data Verdict { grade: Grade, checks: List<Check> }

// Results that aren't final have none.
pub fn of(found: Results) -> Verdict? {
  claim (result is none) == (found.final is none)

  // A design is called safe just when its results are final and all three checks are safe.
  claim (result?.grade == :safe)
    == (found.final is some(figures)
      and exit_gradient.risk(figures.exit) is :safe
      and figures.heave.factor.grade() is :safe
      and figures.sliding.factor is some(against_sliding)
      and against_sliding.grade() is :safe)

  // No check is worse than the verdict, and it names just those that earned it.
  claim if result is some(given) and found.final is some(figures) {
    given.checks.is_empty() == (given.grade is :safe) and every check: Check {
      Int(given.grade) <= Int(check.grade(figures))
        and given.checks.has(check)
          == (given.grade is not :safe and check.grade(figures) == given.grade)
    }
  }

  figures = try found.final
  for grade in [Grade.failing, :unknown, :marginal] {
    checks = Check.all.filter(check => check.grade(figures) == grade)
    if not checks.is_empty() { return Verdict { grade, checks } }
  }

  Verdict { grade: :safe, checks: [] }
}
