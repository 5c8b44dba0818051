// A Session runs the view with no terminal.

// Returns the text on the screen after these keys are typed.
fn screen_after(keys: Str) -> Text {
  var state = App.new(), session = ui.Session.new((80, 24))
  session.send_keys(keys)
  frame = session.render((edit provider) => with ui.View = edit provider { show(edit state) })
  frame.text()
}

test "the first screen shows the dam, its waters and the ground" {
  lines = screen_after("").lines().map(line => Text(line))
  expect lines[0].contains("reservoir 8.0 m  tailwater 1.0 m")
  expect lines[5].contains("~".repeat(28) + "█".repeat(20) + "▄".repeat(28))
  expect lines[17].contains("-".repeat(76))
}

test "it shows the water's lines, and the figures as final" {
  screen = screen_after("")
  expect screen.char_list().count(char => char is '⠁'..='⣿') > 150
  expect screen.contains("FINAL: inflow") and screen.contains("agree within 0.01%")
}
