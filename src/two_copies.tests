// Two copies of the real program work on one file, on a simulated machine.
import extra/tui
import server/scenarios { HostProcess, becomes_true, start_command }
import ./main as program

pub fn screen_of(running: HostProcess) -> Text {
  var pane = tui.Pane.new(80, 24, 0)
  _ = pane.push(running.terminal_output().bytes)
  pane.frame(0).text()
}

// Types the keys, and waits for the screen to show the text.
pub fn press(running: HostProcess, keys: Str, expected: Str) {
  running.type_text(keys)
  expect becomes_true(1s, () => screen_of(running).contains(expected))
}

test "two copies share a file, and what one saved outlives its being killed" with scenarios {
  scenarios.run(program.main, autostart: false, () => {
    first = start_command("dams.json", has_terminal: true)
    second = start_command("dams.json", has_terminal: true)
    press(second, "-", "reservoir 7.5 m")
    press(first, "+shigh\r", "Saved as high.")
    first.signal(:kill)

    press(second, "shigh\r", "Replace?")
    press(second, "nslow\r", "Saved as low.")
    press(second, "cj\r", "reservoir 8.5 m")
    second.type_text("q")
    expect second.wait_for_exit(1s) == 0
  })
}
