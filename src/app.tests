// These tests save, open, delete and quit by the keys, as a user does. export.tests has exporting.
import system { FakeDisk }
import ./driver { Driver, path, screen_after }

with Fs, Disk, FileInfo, FileControl = FakeDisk.new()

fn saved_names() -> List<Text> { shelf_file.load(path).designs.keys() }

fn saved_reservoir(name: Str) -> Int? { shelf_file.load(path).designs.get(name)?.reservoir }

test "a design is saved under the name that's typed, or a suggested one" {
  expect screen_after("+").contains("Seepage (not saved)")
  expect screen_after("+s quay 1 \r").contains("Seepage: quay 1")
  expect screen_after("s\r+sx\x1b").contains("Seepage: quay 1")
  expect saved_names() == ["quay 1", "design 2"]
}

test "a saved design is replaced only after a yes" {
  expect screen_after("sa\r+sa\r").contains("Replace?")
  _ = screen_after("+sa\rn")
  expect saved_reservoir("a") == 800
  expect screen_after("+sa\ry").contains("Saved as a.") and saved_reservoir("a") == 850
}

test "the same design is saved again without a question, and a name's case matters" {
  var run = Driver.start()
  again = run.press("sa\rsa\r")
  expect again.lines().has("Saved as a.") and not again.contains("Replace?")

  upper = run.press("sA\r")
  expect upper.starts_with("Seepage: A ") and not upper.contains("Replace?")

  _ = run.press("+sa\ry")
  expect saved_names() == ["a", "A"] and saved_reservoir("a") == 850 and saved_reservoir("A") == 800
}

test "a save that fails says so, and the design still counts as unsaved" {
  Fs.free_bytes = 0
  screen = screen_after("+s\r")
  expect screen.contains("Not saved: ") and screen.contains("Seepage (not saved)")
}

test "a suggested name is never one that's taken" {
  _ = screen_after("s\r+s\rcjdy")
  expect screen_after("-s\r").contains("Saved as design 3.")
  expect saved_names() == ["design 2", "design 3"]
}

test "a design that another run changes during the question isn't replaced unseen" {
  _ = screen_after("sa\r")
  var run = Driver.start()
  _ = run.press("+sa\r")
  _ = screen_after("-sa\ry")

  expect run.press("y").contains("Replace?") and saved_reservoir("a") == 750
  expect run.press("y").contains("Saved as a.") and saved_reservoir("a") == 850
}

test "a saved design is opened, and undo brings back the one before" {
  _ = screen_after("++shigh\r")
  opened = screen_after("-cj\r")
  expect opened.contains("Seepage: high") and opened.contains("reservoir 9.0 m")
  expect opened.contains("Press u to bring it back")
  expect screen_after("-cj\ru").contains("reservoir 7.5 m")
}

test "n starts again on plain sand, and can be undone" {
  expect screen_after("+n").contains("Uplift 883 kN/m") and screen_after("+nu") == screen_after("+")
}

test "the pen is lifted when a design is opened, so moving doesn't draw on it" {
  expect screen_after("pnj") == screen_after("nj")
}

test "a saved design is deleted only after a yes" {
  _ = screen_after("sa\r+sb\rcdyjjdn")
  expect saved_names() == ["a", "b"]
  expect screen_after("cjjdy").contains("Deleted b.") and saved_names() == ["a"]
  expect screen_after("cjdyc").contains("FINAL")
    and screen_after("c").contains("No design is saved")
}

test "a design that another run has changed isn't deleted unseen" {
  _ = screen_after("sa\r")
  var run = Driver.start()
  seen = run.state.compared()[1]
  _ = screen_after("+sa\ry")

  run.state.delete(path, seen)
  expect run.state.notice.starts_with("Not deleted") and saved_reservoir("a") == 850
  expect run.state.compared()[1].plan().reservoir == 850
}

// Puts a folder where the file should be, and tries each thing that uses the file.
fn check_failures_say_why(file: Path) {
  _ = screen_after("sa\r")
  io.make_folders(file)

  (keys, message) = each(("+s\r", "Not saved: "), ("c", "Can't read"), ("cjdy", "Not deleted"))
  var run = Driver { ..Driver.start(), file }
  screen = run.press(keys)
  expect screen.lines().any(line => line.starts_with(message) and line.contains("it's a folder"))
}

test "however long the path, each failure to use the file says why" (length: u8) {
  name = "x".repeat(1 + length % 200)
  check_failures_say_why("courses/{name}/dams.json")
}

test "they do for a path of many folders too" {
  check_failures_say_why(
    "courses/embankment-dams/spring-2027/week-3/group-b/second-attempt/dams.json"
  )
}

test "a file that's damaged while the program runs is reported, and left alone" {
  _ = screen_after("sa\r")
  var run = Driver.start()
  Fs.files["seepage.json"] = copy "notes".bytes
  (keys, message) = each(
    ("+sb\r", "Not saved, as the file is damaged"),
    ("c", "The file is damaged"),
    ("cjdy", "Not deleted, as the file is damaged"),
  )

  expect run.press(keys).contains(message) and Fs.files["seepage.json"] == "notes"
}

fn quits_after(keys: Str) -> Bool {
  var run = Driver.start()
  _ = run.press(keys)
  run.session.has_quit()
}

test quits_after {
  "q"      => true
  "+q"     => false
  "+qy"    => true
  "+qn"    => false
  "+q\r"   => false
  "+cq"    => false
  "+s\rq"  => true
  "+s\r+q" => false
}

test "quitting asks only about unsaved work" {
  expect screen_after("+q").contains("This design isn't saved.")
  expect not screen_after(each("q", "+uq", "+s\rq", "+qn")).contains("Quit?")
}

test "q asks if the saved copy has gone since this run saved it" {
  var run = Driver.start()
  _ = run.press("pJJpsa\r")
  _ = screen_after(each("+sa\ry", "cjdy"))
  screen = run.press("q")
  expect screen.contains("This design isn't saved.") and not screen.contains("Saved as a.")
}

test "q asks if the file has been damaged since this run saved to it" {
  var run = Driver.start()
  _ = run.press("pJJpsa\r")
  Fs.files["seepage.json"] = copy "notes".bytes
  expect run.press(each("q", "cq")).contains("This design isn't saved.")
}

// What can happen to a design and its file while a run is open.
type Happening = draw | undo | save | compare | other_replaces | other_deletes | damage | removal

fn go_through(edit run: Driver, happening: Happening) {
  match happening {
    :draw => _ = run.press("l ")
    :undo => _ = run.press("u")
    :save => _ = run.press("sa\ry")
    :compare => _ = run.press("cc")
    :other_replaces => _ = screen_after("+sa\ry") catch _ { "" }
    :other_deletes => _ = screen_after("cjdy") catch _ { "" }
    :damage => Fs.files["seepage.json"] = copy "notes".bytes
    :removal => _ = Fs.files.swap_remove("seepage.json")
  }
}

// Whether a new run could get to this design without drawing it again.
fn can_be_had_again(plan: Design) -> Bool {
  if plan == Design.sample() { return true }
  saved = shelf_file.load(path) catch _ { return false }
  saved.designs.values().has(plan)
}

test "whatever happens to the file, I'm warned just when I drop a design that it doesn't hold" (
  happenings: [Happening; 4],
) {
  var run = Driver.start()
  _ = run.press(" sa\r")
  for happening in happenings { go_through(edit run, happening) }

  is_at_risk = not can_be_had_again(run.state.editor.plan())
  for (keys, warning) in [("q", "Quit?"), ("cq", "Quit?"), ("n", "wasn't saved")] {
    var trial = copy run
    expect trial.press(keys).contains(warning) == is_at_risk
  }
}
