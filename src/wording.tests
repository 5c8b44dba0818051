import ./design { Design, Soil }
import ./field
import ./grid { Spot }
import ./sketches { channel, walled }

fn risk_at(slope: F64) -> Risk { risk(Gradient { slope, spot: Spot.at(48, 0) }) }

test risk_at {
  0.0    => :safe
  0.3333 => :safe
  0.3334 => :marginal
  0.9999 => :marginal
  1.0    => :boiling
  20.0   => :boiling
}

expect risk(none) is :safe
expect Risk.all.map(level => Text(level.note)) == ["safe", "marginal", "soil boils!"]

type Millionths = Int where -2000 <= it <= 2000

test "the printed gradient is good to its last digit, and earns the same verdict" (
  offset: Millionths,
) {
  slope = each(1.0 / 3.0, 0.5, 1.0) + F64(offset) / 1e6
  printed = gradient(Gradient { slope, spot: Spot.at(48, 0) }).to_float() else panic("no number")
  expect risk_at(printed) == risk_at(slope) and (printed - slope).abs() < 0.001
}

fn risk_of(plan: Design) -> Risk { risk(results.measure(field.settle(plan)).final?.exit) }

test "a design that is exactly on a limit is judged by the limit, and not by rounding" {
  for soil in Soil.all {
    for toe in 28..=40 by 3 {
      // The water sinks 1 m and rises 1 m, and each meter along the 2 m deep channel counts as
      // half.
      critical_cm = 200 + 50 * (toe + 1 - 27)
      plan = Design { ..channel(soil, toe), tailwater: 0 }
      expect risk_of(Design { ..plan, reservoir: critical_cm }) is :boiling
      expect risk_of(Design { ..plan, reservoir: critical_cm / 3 }) is :safe
    }
  }
}

test "a leakage just under a power of ten is rounded up to it" {
  plan = walled(Design { ..Design.on(:clay), reservoir: 150 }, (31, 0), (31, 9))
  expect amount(results.measure(field.settle(plan)).balance.outflow) == "0.000100"
}

type Power = Int where -20 <= it <= 2

test "an amount under 1,000 has three digits, and is the nearest that does" (
  power: Power,
  offset: Millionths,
) {
  value = each(1.0, 3.0) * 10.0.powi(power) * (1.0 + F64(offset) / 1e6)
  text = amount(value)
  digits = text.cut('e').0.replace(".", "")
  expect digits.size - digits.skip(0, "0") == 3

  printed = text.to_float() else panic("no number")
  expect (printed - value).abs() <= 0.00501 * 10.0.pow(value.log10().floor())
}
