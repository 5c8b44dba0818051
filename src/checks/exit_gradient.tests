import ../design { Design, Soil }
import ../field
import ../grid { Spot }
import ../sketches { channel }

fn risk_at(slope: F64) -> Risk { risk(Gradient { slope, spot: Spot.at(48, 0) }) }

test risk_at {
  0.0    => :safe
  0.3333 => :safe
  0.3334 => :marginal
  0.9999 => :marginal
  1.0    => :boiling
  20.0   => :boiling
}

expect risk(none) is :safe

fn risk_of(plan: Design) -> Risk { risk(results.measure(field.settle(plan)).final?.exit) }

test "a design that is exactly on a limit is judged by the limit, and not by rounding" {
  for soil in Soil.all {
    for toe in 28..=40 by 3 {
      // The water sinks 1 m and rises 1 m, and each meter along the 2 m deep channel counts as
      // half.
      critical_cm = 200 + 50 * (toe + 1 - 27)
      plan = Design { ..channel(soil, toe), tailwater: 0 }
      expect risk_of(Design { ..plan, reservoir: critical_cm }) is :boiling
      expect risk_of(Design { ..plan, reservoir: critical_cm / 3 }) is :safe
    }
  }
}
