import ./checks/heave { Heave }
import ./checks/sliding { Sliding }
import ./results { Balance, Figures, Uplift }
import ./sketches { sound_figures }

fn made(leakage: F64, force: F64, unread: Size = 0, inflow: F64 = 1.0) -> Results {
  figures = Figures { ..sound_figures, leakage, uplift: Uplift { force, unread } }
  Results.new(Balance { inflow, outflow: 1.0 }, figures)
}

fn winners(measure: Measure, all: [Results]) -> List<Bool> {
  all.map(found => measure.is_best(found, all))
}

test "the least wins each measure, and ties share it" {
  all = [made(5.0, 700.0), made(9.0, 400.0), made(5.0000001, 900.0)]
  expect winners(:leakage, all) == [true, false, true]
  expect winners(:uplift, all) == [false, true, false]
}

test "a tie is within 0.01%, and no more" {
  expect winners(:leakage, [made(5.0, 1.0), made(5.0004, 1.0), made(5.0006, 1.0)])
    == [true, true, false]
}

test "a figure that isn't final, or leaves out some of the base, neither wins nor beats another" {
  all = [made(5.0, 700.0), made(6.0, 10.0, unread: 3), made(1.0, 1.0, inflow: 2.0)]
  expect winners(each(Measure.leakage, Measure.uplift), all) == [true, false, false]
  expect Measure.all.all(measure => measure.text_for(all[2]) == "not final")
}

// Results whose heave and sliding both have this factor.
fn with_factor(ratio: F64) -> Results {
  Results.new(
    Balance { inflow: 1.0, outflow: 1.0 },
    Figures {
      ..sound_figures,
      heave: Heave { ..sound_figures.heave, factor: Factor.of(ratio, 1.0) },
      sliding: Sliding { ..sound_figures.sliding, factor: Factor.of(ratio, 1.0) },
    },
  )
}

test "the greatest factor wins, with ties within 0.01% and among all that are over 100" {
  measure = each(Measure.heave, Measure.sliding)
  expect winners(measure, [5.0, 4.9996, 4.9994].map(with_factor)) == [true, true, false]
  expect winners(measure, [100.0, 100.001, 5000.0].map(with_factor)) == [false, true, true]
}

test "no reading and no safe level get no mark, even with nothing to beat them" {
  balance = Balance { inflow: 1.0, outflow: 1.0 }
  sliding = Sliding { ..sound_figures.sliding, factor: none }
  unread = Results.new(balance, Figures { ..sound_figures, sliding, safe_level: none })
  lowest = Results.new(balance, Figures { ..sound_figures, safe_level: 0 })
  measure = each(Measure.sliding, Measure.safe_level)
  expect winners(measure, [unread, unread]) == [false, false]
  expect winners(measure, [unread, lowest]) == [false, true]
}
