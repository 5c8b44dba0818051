import ./checks/factor { Factor }
import ./checks/heave { Heave }
import ./checks/sliding { Sliding }
import ./grid { Spot }
import ./results { Balance, Gradient }
import ./sketches { sound_figures }

fn verdict_for(slope: F64, heave: F64, sliding: F64?) -> (Grade, Text) {
  figures = Figures {
    ..sound_figures,
    exit: Gradient { slope, spot: Spot.at(48, 0) },
    heave: Heave { ..sound_figures.heave, factor: Factor.of(heave, 1.0) },
    sliding: Sliding {
      ..sound_figures.sliding,
      factor: sliding.map(ratio => Factor.of(ratio, 1.0)),
    },
  }

  given = of(Results.new(Balance { inflow: 1.0, outflow: 1.0 }, figures)) else panic("it has none")
  (given.grade, given.checks.map(check => check.name).join(" "))
}

test verdict_for {
  0.3, 1.5, 1.5     => (:safe, "")
  0.3, 200.0, 200.0 => (:safe, "")
  0.4, 2.0, 2.0     => (:marginal, "exit")
  0.3, 1.4, 2.0     => (:marginal, "heave")
  0.3, 2.0, 1.0     => (:marginal, "sliding")
  0.4, 1.4, 1.4     => (:marginal, "exit heave sliding")
  0.4, 1.4, none    => (:unknown, "sliding")
  1.0, 1.4, none    => (:failing, "exit")
  0.4, 0.9, 0.9     => (:failing, "heave sliding")
}

expect of(Results.new(Balance { inflow: 2.0, outflow: 1.0 }, sound_figures)) is none
