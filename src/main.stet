// seepage [FILE]
//
// Shows the water that creeps under a dam, until the user quits.
import cli
import io
import printf
import screen_io { ScreenIo }
import system
import terminal
import extra/term_ui as ui
import ./app { App }
import ./export_file
import ./shelf
import ./shelf_file
import ./view

// The only way to change a file is through the view, whose claim says when it may, or by an export.
claim never uses files except [files.read, shelf_file.set, export_file.write]
claim never uses shelf_file.set except [view.show]
claim never uses export_file.write except [App.export]

// Shows the water that creeps under a dam. Designs are saved in FILE, or else in seepage.json.
data Options { file: cli.File? }

Options is cli.Cli { file as "FILE" }

// How long the program has to finish after a signal such as SIGTERM.
const time_to_stop = 5s

// Only single keys are read, so Esc and a quick second key are two keys. Sixteen colors would make
// sand and silt alike and hide their patterns, so such a terminal gets the patterns alone.
fn screen_options() -> ui.Options {
  has_few_colors = terminal.palette(:output) is :ansi16
  ui.Options {
    uses_mouse: false,
    uses_alt: false,
    palette: if has_few_colors { :no_color } else { none },
  }
}

// Takes over the terminal, runs the view until it ends, and then puts the terminal back.
fn run_on_screen(edit app: App, path: Path) -> ui.Ending {
  (ending, received) = terminal.full_screen(time_to_stop, screen => with ScreenIo = screen.io() {
    ui.run(edit app, screen_options(), (edit draft, edit provider) => with ui.View = edit provider {
      view.show(edit draft, path)
    })
  })

  // If a signal stopped the program, it exits by that signal once main has returned.
  if received is some(signal) { Signals.exit_with_signal(signal) }
  ending
}

pub fn main() -> u8 {
  options = cli.read<Options>("seepage") catch e { return cli.report(e) }
  path: Path = options.file?.path() else "seepage.json"
  saved = shelf_file.load(path) catch e {
    message: Text = match e {
      shelf.Damaged(damage) => "{path} isn't a file of designs: {damage.reason}"
      io.Error(problem) => "can't read the saved designs: \"{problem.path}\": {problem.reason}"
    }

    // `unquoted_line` leaves quotes as they are, but by itself it would let a tab through.
    return io.report(1, "seepage: {system.unquoted_line(printf.replace_control_chars(message))}")
  }

  var app = App.new(saved)
  ending = run_on_screen(edit app, path) catch e {
    return io.report(1, "seepage: can't use the terminal: {e}")
  }

  match ending {
    :quit => 0
    :interrupted => 130  // as a shell reports Ctrl-C
  }
}
