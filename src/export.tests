import io
import system { FakeDisk }
import ./design { Design }
import ./driver { Driver, path, screen_after }
import ./shelf_file
import ./sketches { first_line }
import ./study { Study }

with Fs, Disk, FileInfo, FileControl = FakeDisk.new()

// The fields after the name, for the design that the program opens with.
const sample = "8.0,1.0,marginal,23.5,678,0.471,none,3.11,3.00,5.5"

fn entry_for(name: Str, plan: Design = Design.sample()) -> Entry {
  Entry { name, study: Frozen.of(Study.of(plan)) }
}

test "the first line names the fields, and each design has a line, in order" {
  expect to_csv([entry_for("b"), entry_for("a")]) == "{first_line}\nb,{sample}\na,{sample}\n"
}

// How a design's name is written.
fn field_for(name: Str) -> Text {
  to_csv([entry_for(name)]).trim_prefix("{first_line}\n").trim_suffix(",{sample}\n")
}

test field_for {
  "apron, 10 m"                => `"apron, 10 m"`
  `a "toe" drain`              => `"a ""toe"" drain"`
  "two\nlines"                 => "\"two\nlines\""
  "two\rlines"                 => "\"two\rlines\""
  "quay é; *best*"             => "quay é; *best*"
  "-2 m wall"                  => "-2 m wall"
  "abcdefghijklmnopqrstuvwxyz" => "abcdefghijklmnopqrstuvwxyz"
  ""                           => ""
}

test "any name reads back whole, and shifts no field" (name: Text) {
  rows = csv.rows(to_csv([entry_for(name), entry_for("next")]), ',')
  expect rows.map(row => row[0]) == ["design", name, "next"]
  expect rows.all(row => row.size == 11)
}

test "a level that a file gives to the centimeter isn't rounded" {
  plan = Design { ..Design.sample(), reservoir: 804, tailwater: 96 }
  expect to_csv([entry_for("a", plan)]).contains("\na,8.04,0.96,")
}

// The rest of these tests export the comparison by its keys, as a user does.

// The file's lines after its first.
fn exported(file: Path = "comparison.csv") -> List<Text> {
  text = io.read_text(file)
  text.lines()[1..].map(line => Text(line))
}

// The only line that's exported after these keys.
fn line_after(keys: Str) -> Text {
  expect screen_after("{keys}ce\r").lines().has("Exported 1 row to comparison.csv.")
  [line] = exported() else panic("there isn't one line")
  line
}

test line_after {
  ""           => "(being drawn),8.0,1.0,marginal,23.5,678,0.471,none,3.11,3.00,5.5"
  "nbHj lkxlx" => "(being drawn),8.0,1.0,unknown,28.4,926+,0.253,none,3.43,no reading,none"
  "npJJJJp"    => "(being drawn),8.0,1.0,safe,0,1491,none,none,>100,1.95,8.5"
  "jj5r"       => "(being drawn),8.0,1.0,unknown,0,255+,none,none,>100,no reading,none"
}

test "a name that looks like a formula is exported as it is, as is water that runs backward" {
  _ = screen_after("n{"-".repeat(16)}{"]".repeat(18)}s=1+1\rce\r")
  expect exported().last() == "=1+1,0.0,10.0,marginal,48.3,981,0.930,none,1.58,1.64,10.0"
}

test "an export leaves the comparison as it was, saves nothing, and is replaced by the next" {
  var run = Driver.start()
  screen = run.press("s\rpJJpcfje toe wall.txt \r")
  walled = "(being drawn),8.0,1.0,safe,14.6,1084,0.092,none,7.06,2.48,9.5"
  expect exported("toe wall.txt") == [walled, "design 1,{sample}"]
  expect screen.lines().has("Exported 2 rows to toe wall.txt.")
  expect screen.contains("Heave") and run.state.selected == 1
  expect run.press("q").contains("This design isn't saved.")

  expect run.press("ndyetoe wall.txt\r").lines().has("Exported 1 row to toe wall.txt.")
  expect exported("toe wall.txt") == [walled]
}

test "a long name is whole, and in quotes if it needs them" {
  _ = screen_after("nlbLl Hh6 sapron, 10 m, with a \"toe\" drain\rce\r")
  expect exported() == [
    "(being drawn),8.0,1.0,safe,34.2,850,0.173,0.848,2.44,2.78,10.0",
    `"apron, 10 m, with a ""toe"" drain",8.0,1.0,safe,34.2,850,0.173,0.848,2.44,2.78,10.0`,
  ]
}

test "rows that are scrolled out of sight are exported" {
  expect screen_after("s\r".repeat(12) + "ce\r").contains("Exported 13 rows to comparison.csv.")
  expect exported()
    == ["(being drawn),{sample}"] + List.filled_by(12, at => "design {at + 1},{sample}")
}

test "Esc writes nothing, and no folder is made" {
  var run = Driver.start()
  expect run.press("ce\x1b") == screen_after("c")
  expect run.press("ereports/dams.csv\r")
    .contains("Not exported: no such file or folder (reports/dams.csv)")
  expect io.list_names(".").is_empty()
}

test "the question shows the usual name, and neither takes the last name nor its message" {
  screen = screen_after(each("ce", "sa\rce", "cea.csv\re", "cea.csv\x1be"))
  expect screen.contains("comparison.csv") and not screen.contains("Exported")
  expect screen_after("cea.csv\re  \r").contains("to comparison.csv.")
}

test "the question takes every key, and afterward the table has them again" {
  _ = screen_after("sa\r+sb\r")
  var run = Driver.start()
  expect run.press("cjejkdfvcqe?\x1b[B\r\x1b[A").contains("Exported 3 rows to jkdfvcqe?.")
  expect run.state.selected == 0 and run.state.group is :figures
}

test "e does nothing on the board" { expect screen_after("e") == screen_after("") }

test "an export to the file of designs is refused, and the program carries on" {
  var run = Driver.start()
  expect run.press("sa\rceseepage.json\r")
    .contains("Not exported: that file is for saved designs (seepage.json)")
  expect run.press("e\r").contains("Exported 2 rows")
  expect shelf_file.load(path).designs.keys() == ["a"]
}

test "a damaged copy of the designs, or a file of notes, is left as it is" {
  _ = screen_after("pJJps\r")
  good = io.read(path)
  io.remove(path)

  (name, had) = each(
    ("old.json", concat(["// toe wall trials\n", good])),
    ("old.json", concat(["<<<<<<< HEAD\n", good])),
    ("old.json", concat([[0xff, 0xfe], good.flat_map(byte => [byte, 0])])),  // UTF-16
    ("old.json", copy good[1..]),
    ("old.json", copy good[good.size / 2..]),
    ("notes.txt", copy "ask about the clay".bytes),
  )

  Fs.files[name] = had
  screen = screen_after("ce{name}\r")
  expect Fs.files[name] == had
  expect screen.lines().has("Not exported: that file isn't an earlier export ({name})")
}

test "an empty file is replaced without a question, and so is the export that it then holds" {
  io.save("comparison.csv", "")
  var run = Driver.start()
  expect run.press("ce\r").lines().has("Exported 1 row to comparison.csv.")
  expect run.press("\x1bs\rpJJpce\r").lines().has("Exported 2 rows to comparison.csv.")
  expect exported()
    == ["(being drawn),8.0,1.0,safe,14.6,1084,0.092,none,7.06,2.48,9.5", "design 1,{sample}"]
}

test "the export has the rows that are shown, whatever another run has done since" {
  var run = Driver.start()
  _ = run.press("sa\rc")
  _ = screen_after("+sb\rcjdy")
  _ = run.press("e\r")
  expect exported() == ["(being drawn),{sample}", "a,{sample}"]
}

test "whichever change to the disk fails, it says Exported only if the whole file is there" {
  var run = Driver.start()
  _ = run.press("ce\rcsa\rc")
  Fs.failing_changes = [each(0..12)]
  screen = run.press("e\r")
  expect screen.contains("Exported 2 rows") != screen.contains("Not exported: ")

  Disk.restart(each(0..4))
  whole: List<Text> = ["(being drawn),{sample}", "a,{sample}"]
  expect exported() == whole or (exported() == whole[..1] and screen.contains("Not exported: "))
}
