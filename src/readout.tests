import ./grid { Spot }
import ./results { Balance, Gradient, Uplift }
import ./sketches { sound_figures }

// The lines for these results, on a screen of 80 columns.
fn lines_for(found: Results) -> Text {
  var session = ui.Session.new((80, 2))
  session.render((edit provider) => with ui.View = edit provider { show(found) }).text()
}

const figures = Figures {
  ..sound_figures,
  leakage: 12.5,
  uplift: Uplift { force: 700.0, unread: 0 },
  exit: Gradient { slope: 1.25, spot: Spot.at(48, 0) },
  drain: Gradient { slope: 0.5, spot: Spot.at(40, 0) },
}

test "results that balance are shown as final" {
  lines = lines_for(Results.new(Balance { inflow: 12.5, outflow: 12.5 }, figures))
  expect lines.contains("Leakage 12.5 m³/day/m  Uplift 700 kN/m  Exit gradient 1.250 soil boils!")
  expect lines.contains("\nFINAL: inflow 12.5, outflow 12.5 agree within 0.01%  Into drains 0.500")
}

test "results that don't balance are not, and give no figures" {
  lines = lines_for(Results.new(Balance { inflow: 12.6, outflow: 12.5 }, figures))
  expect lines.contains("NOT FINAL: inflow 12.6, outflow 12.5 differ by over 0.01%")
  expect not lines.contains("Leakage") and not lines.contains("700")
}

test "nor do they get a verdict" {
  found = Results.new(Balance { inflow: 12.6, outflow: 12.5 }, sound_figures)
  var session = ui.Session.new((80, 1))
  frame = session.render((edit provider) => with ui.View = edit provider { banner(found) })
  expect frame.text().trim() == "No verdict"
}

test "the longest results fit in 80 columns" {
  leakage = each(0.000314, 0.0000314, 3.14e-12, 31416.0)
  steep = Gradient { slope: 20.0, spot: Spot.at(48, 0) }
  uplift = each(Uplift { force: none, unread: 9 }, Uplift { force: 7000.0, unread: 1 })
  longest = Figures { ..figures, leakage, uplift, exit: steep, drain: steep }
  expect not lines_for(Results.new(Balance { inflow: leakage, outflow: leakage }, longest))
    .contains("…")
}
