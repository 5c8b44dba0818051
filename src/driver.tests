// How the tests type keys and read the screen.
import extra/term_ui as ui
import extra/tui { Frame }
import server/scenarios { HostProcess, becomes_true }
import ./app { App }
import ./shelf_file
import ./view

// The file of designs. A test that reaches it provides a FakeDisk.
pub const path: Path = "seepage.json"

const usual_size: (Int, Int) = (80, 24)

// One run of the whole view, with no terminal. The session keeps the size, the focus and the
// scrolling from one key to the next.
pub data Driver { state: App, session: ui.Session, file: Path = path }

// A run that's in this state, whatever the file holds.
pub fn Driver.new(take state: App, size: (Int, Int) = usual_size) -> Driver {
  Driver { state, session: ui.Session.new(size) }
}

// A run that has just started, and read the file.
pub fn Driver.start(size: (Int, Int) = usual_size) -> Driver {
  Driver.new(App.new(shelf_file.load(path)), size)
}

// Types the keys, and returns the text on the screen.
pub fn Driver.press(edit self, keys: Str) -> Text {
  @session.send_keys(keys, uses_alt: false)
  @frame().text()
}

// The screen as it is now, with its styles.
pub fn Driver.frame(edit self) -> Frame {
  @session.render((edit provider) => with ui.View = edit provider { view.show(edit @state, @file) })
}

// Starts a run, types the keys, and returns the text on the screen.
pub fn screen_after(keys: Str, size: (Int, Int) = usual_size) -> Text {
  var run = Driver.start(size)
  run.press(keys)
}

// A scenario test runs the real main instead, which draws in its own time. So this types the keys,
// waits for the screen to show `expected`, and returns the text that's then on it.
pub fn press_and_wait(running: HostProcess, keys: Str, expected: Str) -> Text {
  running.type_text(keys)
  expect becomes_true(1s, () => screen_of(running).contains(expected))
  screen_of(running)
}

fn screen_of(running: HostProcess) -> Text {
  var pane = tui.Pane.new(80, 24, 0)
  _ = pane.push(running.terminal_output().bytes)
  pane.frame(0).text()
}
