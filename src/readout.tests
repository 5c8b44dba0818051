import system { FakeDisk }
import ./driver { Driver, screen_after }
import ./grid { Spot }
import ./results { Balance, Gradient, Uplift }
import ./sketches { sound_figures }

with Fs, Disk, FileInfo, FileControl = FakeDisk.new()

// The lines for these results, in 80 columns. They're drawn by themselves, since no keys lead a
// Driver to results that are made up.
fn lines_for(found: Results) -> Text {
  var session = ui.Session.new((80, 2))
  session.render((edit provider) => with ui.View = edit provider { show(found) }).text()
}

const figures = Figures {
  ..sound_figures,
  leakage: 12.5,
  uplift: Uplift { force: 700.0, unread: 0 },
  exit: Gradient { slope: 1.25, spot: Spot.at(48, 0) },
  drain: Gradient { slope: 0.5, spot: Spot.at(40, 0) },
}

test "results that balance are shown as final" {
  lines = lines_for(Results.new(Balance { inflow: 12.5, outflow: 12.5 }, figures))
  expect lines.contains("Leakage 12.5 m³/day/m  Uplift 700 kN/m  Exit gradient 1.250 soil boils!")
  expect lines.contains("\nFINAL: inflow 12.5, outflow 12.5 agree within 0.01%  Into drains 0.500")
}

test "results that don't balance are not, and give no figures" {
  lines = lines_for(Results.new(Balance { inflow: 12.6, outflow: 12.5 }, figures))
  expect lines.contains("NOT FINAL: inflow 12.6, outflow 12.5 differ by over 0.01%")
  expect not lines.contains("Leakage") and not lines.contains("700")
}

test "nor do they get a verdict" {
  found = Results.new(Balance { inflow: 12.6, outflow: 12.5 }, sound_figures)
  var session = ui.Session.new((80, 1))
  frame = session.render((edit provider) => with ui.View = edit provider { banner(found) })
  expect frame.text().trim() == "No verdict"
}

test "the longest results fit in 80 columns" {
  leakage = each(0.000314, 0.0000314, 3.14e-12, 31416.0)
  steep = Gradient { slope: 20.0, spot: Spot.at(48, 0) }
  uplift = each(Uplift { force: none, unread: 9 }, Uplift { force: 7000.0, unread: 1 })
  longest = Figures { ..figures, leakage, uplift, exit: steep, drain: steep }
  expect not lines_for(Results.new(Balance { inflow: leakage, outflow: leakage }, longest))
    .contains("…")
}

test "the exit gradient is called safe, marginal or boiling" {
  expect screen_after("pJJp").contains("Exit gradient 0.092 safe")
  expect screen_after("").contains("Exit gradient 0.471 marginal")
  expect screen_after("4r").contains("soil boils!")
}

test "a gradient just inside marginal isn't printed as one that boils or is safe" {
  expect screen_after("nl>hhhhhh<-").contains("Exit gradient 0.999 marginal")     // 0.99994
  expect screen_after("nHHHll<pJjjp--").contains("Exit gradient 0.334 marginal")  // 0.33345
}

// The bar under the picture.
fn verdict_after(keys: Str, columns: Int = 80) -> Text {
  var run = Driver.start((columns, 24))
  _ = run.press(keys)
  frame = run.frame()
  bar = frame.runs()[18][0]
  expect bar.style.bold and bar.style.reverse
  expect not frame.runs()[19].any(piece => piece.style.reverse)
  bar.text.trim()
}

test verdict_after {
  ""                              => "MARGINAL: exit gradient"
  "pJJp"                          => "SAFE"
  "j4r"                           => "MARGINAL: heave"
  "j4r-"                          => "SAFE"
  "nlbLl "                        => "FAILS: heave"
  "nlbLl Hh6 "                    => "SAFE"
  "nlbLLLL "                      => "FAILS: heave"
  "npJJJJp"                       => "SAFE"
  "npJJJJp++++"                   => "FAILS: sliding"
  "nbHj lkxlx"                    => "UNKNOWN: sliding"
  "jj5r"                          => "UNKNOWN: sliding"
  "n--------------"               => "SAFE"
  "n--------------]]]]]]]]]]]]]]" => "MARGINAL: exit gradient"
}

test "the longest verdict is whole at 60 columns, and so is each hint beside it" {
  (keys, columns) = ("nHh<Lll ", each(60..=80))
  expect verdict_after(keys, columns) == "MARGINAL: exit gradient, heave, sliding"
  expect not screen_after(keys, (columns, 24)).lines()[18].contains("…")
}
