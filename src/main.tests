// These tests run the real main on a fake terminal. Time is simulated, so waiting takes no time.
import json
import sockets { FakeSignals }
import system { FakeDisk, FakeEnv, FakeLog, FakeStdin, FakeStdout }
import unix { FakeTerminal }
import ./design { Design }

with Env = FakeEnv.new(),
  Fs, Disk, FileInfo, FileControl = FakeDisk.new(),
  Log = FakeLog.new(),
  Signals = FakeSignals.new(),
  Stdin = FakeStdin { input: [], stays_open: true },
  Stdout, Console = FakeStdout.new(),
  Terminal = FakeTerminal.new()

test "q quits, and the terminal is put back" {
  // If the q were lost, the program would rightly keep running.
  run_as_written()
  Stdin.after(2s, "q")
  expect main() == 0 and Terminal.mode is :normal
  expect Stdout.out.contains("Seepage")
}

test "Ctrl-C isn't a success" {
  run_as_written()
  Stdin.after(1s, "\x03")
  expect main() == 130
}

test "the terminal is put back after SIGTERM" {
  run_as_written()  // If the signal were lost, the program would rightly keep running.
  Signals.after(1s, :term)
  _ = main()
  expect Terminal.mode is :normal and Signals.exit_signal == :term
}

test "it says so if there's no terminal" {
  Terminal.attached = false
  expect main() == 1 and Log.lines.any(line => line.contains("can't use the terminal"))
}

test "a file that can't be read isn't taken for an empty one" {
  Fs.files["seepage.json/inside"] = []
  Stdin.after(1s, "q")
  expect main() == 1 and Log.lines.any(line => line.contains("can't read the saved designs"))
}

test "a file that isn't a shelf of designs is left alone" {
  Fs.files["seepage.json"] = copy "shopping list".bytes
  Stdin.after(1s, "s\rq")
  expect main() == 1 and Fs.files["seepage.json"] == "shopping list"
  expect Log.lines.any(line => line.contains("isn't a file of designs"))
}

test "the refusal of a damaged file names it, and gives the reason in plain quotes" {
  run_as_written()  // A damaged copy of the file or its name would have another reason.
  _ = shelf_file.set("seepage.json", "design 1", Design.sample(), none)
  too_high = io.read_text("seepage.json").replace("800", "1200")
  (name, had, reason) = each(
    ("seepage.json", too_high, `"designs[0].reservoir_cm": must be 0 to 1000`),
    ("dams.json", Text(`{}`), `"designs": is needed`),
  )

  Fs.files[name] = copy had.bytes
  if name != "seepage.json" { Env.arguments = [name] }
  expect main() == 1 and Fs.files[name] == had
  expect Log.lines == ["seepage: {name} isn't a file of designs: {reason}"]
}

test "whatever a file's name and its damage hold, quotes are printed and control characters aren't" (
  drawn: Text,
) {
  run_as_written()  // As above.
  odd = "a \"b\" \x1b[2J\t\r\n\x7f\u{9b}\u{2028}\u{202e}"
  _ = shelf_file.set("seepage.json", "twin", Design.sample(), none)
  _ = shelf_file.set("seepage.json", "other", Design.sample(), none)
  quoted = json.encode(Text("{odd}{drawn}"))
  twins = io.read_text("seepage.json").replace(`"other"`, `"twin"`).replace(`"twin"`, quoted)

  (file, said) = each((odd, `two designs are named a "b" `), ("{odd}/inside", "it's a folder"))
  Fs.files[file] = copy twins.bytes
  Env.arguments = [odd]
  expect main() == 1
  [line] = Log.lines else panic("there isn't one line")
  expect line.contains(said) and line.replace(said, "").contains(`a "b" `)
  expect not line.chars.any(char => char.is_unsafe_to_print())
}
