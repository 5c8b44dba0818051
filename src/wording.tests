import ./design { Design }
import ./field
import ./grid { Spot }
import ./sketches { walled }

expect Risk.all.map(level => Text(risk_note(level))) == ["safe", "marginal", "soil boils!"]

type Millionths = Int where -2000 <= it <= 2000

test "the printed gradient is good to its last digit, and earns the same verdict" (
  offset: Millionths,
) {
  slope = each(1.0 / 3.0, 0.5, 1.0) + F64(offset) / 1e6
  exit = Gradient { slope, spot: Spot.at(48, 0) }
  printed = gradient(exit).to_float() else panic("no number")
  expect risk(Gradient { ..exit, slope: printed }) == risk(exit) and (printed - slope).abs() < 0.001
}

test "a leakage just under a power of ten is rounded up to it" {
  plan = walled(Design { ..Design.on(:clay), reservoir: 150 }, (31, 0), (31, 9))
  expect amount(results.measure(field.settle(plan)).balance.outflow) == "0.000100"
}

type Power = Int where -20 <= it <= 2

test "an amount under 1,000 has three digits, and is the nearest that does" (
  power: Power,
  offset: Millionths,
) {
  value = each(1.0, 3.0) * 10.0.powi(power) * (1.0 + F64(offset) / 1e6)
  text = amount(value)
  digits = text.cut('e').0.replace(".", "")
  expect digits.size - digits.skip(0, "0") == 3

  printed = text.to_float() else panic("no number")
  expect (printed - value).abs() <= 0.00501 * 10.0.pow(value.log10().floor())
}
