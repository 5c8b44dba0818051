// Puts results and failures into words and numbers for the screen.
import io
import extra/tui { Color }
import ./checks/exit_gradient { Risk, risk }
import ./checks/grade { Grade }
import ./checks/sliding { Sliding }
import ./design { Level }
import ./results { Balance, Gradient, Uplift }
import ./verdict { Check }

// Leakage runs from thousands down to millionths, so it's given to three digits, wherever they are.
pub fn amount(value: F64) -> Text {
  if value == 0.0 { return "0" }
  if not value.is_finite() { return "{value}" }

  // From 9.995, and a hair under it in binary, the digits round up to the next power of ten.
  magnitude = (value.abs() / 0.999_499_999).log10().floor().to_int()
    else panic("a finite number has a magnitude")
  if magnitude >= -4 { return value.to_fixed(max(2 - magnitude, 0)) }
  "{(value / 10.0.powi(magnitude)).to_fixed(2)}e{magnitude}"
}

// In meters, with a second decimal place only if it takes that to be exact.
pub fn level(cm: Level) -> Text {
  (F64(cm) / 100.0).to_fixed(if cm % 10 == 0 { 1 } else { 2 })
}

// A plus marks a force that leaves out some of the base.
pub fn uplift(push: Uplift) -> Text {
  force = push.force else return "no reading"
  "{force.to_fixed(0)}{if push.unread > 0 { "+" } else { "" }}"
}

// What follows `uplift`'s text in a sentence. "no reading" takes no unit.
pub fn uplift_unit(push: Uplift) -> Str {
  if push.force is none { "" } else { " kN/m" }
}

pub fn sliding(found: Sliding) -> Text { (found.factor else return "no reading").text() }

pub fn safe_level(highest: Level?) -> Text { level(highest else return "none") }

// A marginal gradient is never rounded to a number that would be safe or boiling.
pub fn gradient(steepest: Gradient?) -> Text {
  slope = steepest?.slope else return "none"
  (if risk(steepest) is :marginal { slope.clamp(0.334, 0.999) } else { slope }).to_fixed(3)
}

pub table word(grade: Grade) -> Str {
  :failing  => "fails"
  :unknown  => "unknown"
  :marginal => "marginal"
  :safe     => "safe"
}

pub table color(grade: Grade) -> Color {
  :failing  => :red
  :unknown  => :magenta
  :marginal => :yellow
  :safe     => :green
}

pub table risk_note(given: Risk) -> Str {
  :safe     => "safe"
  :marginal => "marginal"
  :boiling  => "soil boils!"
}

pub table check_name(check: Check) -> Str {
  :exit    => "exit gradient"
  :heave   => "heave"
  :sliding => "sliding"
}

pub fn flows(balance: Balance) -> Text {
  "inflow {amount(balance.inflow)}, outflow {amount(balance.outflow)}"
}

// The reason comes first, since a long path runs off the screen.
pub fn file_error(problem: io.Error) -> Text { "{problem.reason} ({problem.path})" }

pub fn tolerance() -> Text { "{(results.tolerance * 100.0).to_fixed(2)}%" }

expect [0.0, 1234.5, 31.416, 0.00031416, 3.1416e-9].map(amount)
  == ["0", "1235", "31.4", "0.000314", "3.14e-9"]

expect uplift(Uplift { force: 98.1, unread: 8 }) == "98+"
expect uplift(Uplift { force: none, unread: 8 }) == "no reading"
expect tolerance() == "0.01%"
