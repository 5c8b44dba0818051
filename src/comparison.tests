import io
import system { FakeDisk }
import extra/tui { Frame }
import ./design { Design, Level }
import ./driver { Driver, path, screen_after }
import ./editor { Editor }
import ./shelf_file
import ./sketches { engineered, full_cutoff, pocket, walled }
import ./study { Study }
import ./tiles { Coloring }
import ./wording

with Fs, Disk, FileInfo, FileControl = FakeDisk.new()

// Starts with the first design on the board, and the others saved as "row 1", "row 2" and so on.
fn run_with(plans: [Design], size: (Int, Int) = (80, 30)) -> Driver {
  for row in 1..plans.size { _ = shelf_file.set(path, "row {row}", plans[row], none) }
  Driver.new(App { ..App.new(shelf_file.load(path)), editor: Editor.new(plans[0]) }, size)
}

// Under a line of text and the table, and above two more lines, is the picture of this design.
fn shows_picture(screen: Str, table_rows: Size, plan: Design, coloring: Coloring) -> Bool {
  lines = screen.lines()
  shown = lines[2 + table_rows..lines.size - 2]
  var alone = Frame.new((80, shown.size))
  picture.draw_study(edit alone, Study.of(plan), coloring)
  shown.join("\n").trim_end() == alone.text().trim_end()
}

const four: List<Design> = [Design.sample(), full_cutoff(), pocket(), Design.on(:clay)]

test "the picture is of the row that's selected, and Enter opens that design" {
  (keys, row) = each(("", 0), ("j", 1), ("\x1b[B\x1b[B", 2), ("jjjjj", 3), ("jjk", 1), ("jkk", 0))
  var run = run_with(four)
  screen = run.press("c{keys}")
  for at, plan in four { expect shows_picture(screen, 4, plan, :soils) == (at == row) }

  expect shows_picture(run.press("v"), 4, four[row], :heads)
  _ = run.press("\r")
  expect run.state.editor.plan() == four[row]
}

test "after a delete, the picture is of the row that's then selected" {
  (keys, shown) = each(("cjdy", 2), ("cjjjdy", 2), ("cjjdy", 3))
  var run = run_with(four)
  expect shows_picture(run.press(keys), 3, four[shown], :soils)
}

test "the picture follows the selection down a table that scrolls" {
  plans = List.filled_by(13, seed => engineered(u64(seed)))
  var run = run_with(plans)
  expect shows_picture(run.press("c" + "j".repeat(11)), 10, plans[11], :soils)
}

// The words of the table's row for a design.
fn row_for(screen: Str, name: Str) -> List<Text> {
  line = screen.lines().first_where(line => line.starts_with(name)) else return []
  line.words().map(word => Text(word))
}

test "saved designs are compared, and the best of each column is marked" {
  _ = screen_after("splain\rpJJpswalled\ruuuKKH6pllpsdrained\r")
  screen = screen_after("c")
  expect row_for(screen, "plain")
    == ["plain", "8.0/1.0", "marginal", "23.5", "678", "0.471", "*none"]
  expect row_for(screen, "walled").map(word => word.starts_with("*"))
    == [false, false, false, true, false, true, true]
  expect row_for(screen, "drained")[3..] == ["29.3", "*404", "0.141", "0.426"]
  expect not screen.contains("levels differ") and screen_after("+c").contains("levels differ")
}

test "with nothing saved there's one row, which isn't marked, and a line that says how to save" {
  lines = screen_after("c").lines()
  expect lines[2].starts_with("(being drawn) ") and not lines[2].contains("*")
  expect lines.count(line => line.contains("8.0/1.0")) == 1
  expect lines.has("No design is saved yet. Go back, and press s to save one.")
}

fn verdict_word(plan: Design) -> Text {
  wording.word(verdict.of(Study.of(plan).results)?.grade else panic("it isn't final"))
}

// A design's four figures: the number that is compared, if it can be, and the text for it.
fn figures_of(plan: Design) -> [(F64?, Text); 4] {
  found = Study.of(plan).results.final else panic("it isn't final")
  [
    (found.leakage, wording.amount(found.leakage)),
    (if found.uplift.unread > 0 { none } else { found.uplift.force }, wording.uplift(found.uplift)),
    (found.exit?.slope else 0.0, wording.gradient(found.exit)),
    (found.drain?.slope else 0.0, wording.gradient(found.drain)),
  ]
}

test "each row has its own design's figures, and the least in each column is marked" (seed: u64) {
  plans = List.filled_by(4, row => engineered(seed +% u64(row)))
  var run = run_with(plans)
  (lines, table) = (run.press("c").lines(), plans.map(plan => figures_of(plan)))
  expect lines[1].words().list().join(" ")
    == "Design Levels Verdict Leakage Uplift Exit grad Into drains"
  for row, plan in plans {
    var expected = if row == 0 { "(being drawn)" } else { "row {row}" }
    expected += " {(F64(plan.reservoir) / 100.0).to_fixed(1)}"
    expected += "/{(F64(plan.tailwater) / 100.0).to_fixed(1)}"
    expected += " {verdict_word(plan)}"
    for column, (value, text) in table[row] {
      least = table.filter_map(figures => figures[column].0).min() else 0.0
      is_best = value is some(own) and own <= least * 1.0001
      expected += if is_best { " *{text}" } else { " {text}" }
    }

    expect lines[2 + row].words().list().join(" ") == expected
  }
}

// The words of each saved design's row, after its levels.
fn saved_rows(screen: Str, count: Size) -> List<Text> {
  screen.lines()[3..3 + count].map(line => line.words().list()[2..].join(" "))
}

test "each row shows its verdict, and f swaps the figures for the checks and back" {
  for (name, keys) in [("a", ""), ("b", "nlbLl "), ("c", "npJJJJp"), ("d", "nbHj lkxlx")] {
    _ = screen_after("{keys}s{name}\r")
  }

  var run = Driver.new(App {}, (80, 30))
  before = run.press("c")
  expect saved_rows(before, 4).map(row => Text(row.cut(' ').0))
    == ["marginal", "fails", "safe", "unknown"]

  after = run.press("f")
  expect after.lines()[1].words().list().join(" ")
    == "Design Levels Verdict Heave Sliding Highest safe level"
  expect saved_rows(after, 4) == [
    "marginal 3.11 *3.00 5.5",
    "fails 0.89 2.44 5.0",
    "safe *>100 1.95 *8.5",
    "unknown 3.43 no reading none",
  ]

  expect run.press("f") == before and run.press("fcc") == before
}

test "each line of an export reads as its row does, on both sides of f" (seed: u64) {
  var run = run_with(List.filled_by(4, row => engineered(seed +% u64(row))))
  (flows, safety) = (run.press("c"), run.press("f"))
  _ = run.press(if seed % 2 == 0 { "e\r" } else { "fe\r" })

  text = io.read_text("comparison.csv")
  expect text.lines().size == 5
  for row, line in text.lines()[1..] {
    fields = line.split(',').list()
    leading = "{fields[0]} {fields[1]}/{fields[2]} {fields[3]}"
    for (screen, figures) in [(flows, fields[4..8]), (safety, fields[8..])] {
      shown = screen.lines()[2 + row].replace("*", "")
      expect shown.words().list().join(" ") == "{leading} {figures.join(" ")}"
    }
  }
}

test "a long name keeps 16 characters, and no figure is cut" {
  tight = Design { ..Design.on(:clay), reservoir: 999, tailwater: 985 }
  boxed = walled(walled(Design.on(:sand), (28, 0), (28, 11)), (47, 0), (47, 11))
  _ = shelf_file.set(path, "abcdefghijklmnopqrstuvwxyz", tight, none)

  // There are enough rows for the table to scroll.
  var run = run_with([Design.sample(), boxed] + List.filled(10, Design.on(:clay)))
  lines = run.press(each("c", "cf")).lines()
  expect lines[3].starts_with("abcdefghijklmnop…") and lines[4].contains(" no reading ")
  expect lines[..12].join("").count("…") == 1
}

test "it warns if either level differs" {
  other = Design { ..Design.on(:clay), reservoir: each(800, 850), tailwater: each(100, 150) }
  var run = run_with([Design.sample(), Design.on(:silt), other])
  expect is_warned(run.press("c").lines()) == (other.reservoir != 800 or other.tailwater != 100)
}

fn is_warned(lines: [Str]) -> Bool { lines.any(line => line.contains("levels differ")) }

test "the warning stays after a delete" {
  var run = run_with([Design.sample(), pocket(), Design { ..Design.on(:sand), reservoir: 300 }])
  lines = run.press("cjdy").lines()
  expect is_warned(lines) and lines.has("Deleted row 1.")
}

test "levels that a file gives to the centimeter are told apart" {
  var run = run_with([804, 796].map(cm => Design { ..Design.sample(), reservoir: cm }))
  expect run.press("").lines()[0].contains("reservoir 8.04 m")

  lines = run.press("c").lines()
  expect is_warned(lines) and lines[2].contains(" 8.04/1.0 ") and lines[3].contains(" 7.96/1.0 ")
}

type Nudge = Int where -6 <= it <= 6

test "whatever else it says, the table gives each row's exact levels, and warns if they differ" (
  levels: (Level, Level),
  nudges: (Nudge, Nudge),
) {
  own = Design { ..Design.sample(), reservoir: levels.0, tailwater: levels.1 }
  other = Design {
    ..own,
    reservoir: (levels.0 + nudges.0).clamp(0, 1000),
    tailwater: (levels.1 + nudges.1).clamp(0, 1000),
  }

  var run = run_with([own, other, other])
  for keys in ["c", "jdy", "k"] {
    lines = run.press(keys).lines()
    expect is_warned(lines) == (other != own)
    for row, plan in [own, other] {
      shown = lines[2 + row].words().list()[2].split('/').map(meters => meters.to_float())
      expect shown == [plan.reservoir, plan.tailwater].map(cm => some(F64(cm) / 100.0))
    }
  }
}

const warning = "The water levels differ, so these figures aren't like for like."

test "a short terminal shows the warning, and how an export went" {
  var run = Driver.new(App {}, (80, each(12, 8)))
  expect run.press("s\r".repeat(9) + "+c").lines().has(warning)
  for (keys, message) in [
    ("eno/x.csv\r", "Not exported: no such file or folder (no/x.csv)"),
    ("e\r", "Exported 10 rows to comparison.csv."),
  ] {
    lines = run.press(keys).lines()
    expect lines.has(warning) and lines.has(message)
  }

  lines = run.press("j".repeat(9)).lines()
  expect lines.any(line => line.starts_with("design 9 "))
}

type Height = Int where 8 <= it <= 26
type SavedCount = Int where 0 <= it <= 14

// What a user can do without leaving the comparison.
type Step = down | up | to_end | swap | export | fail_to_export | delete | resize(Height)
type Steps = List<Step> where it.size <= 8

fn take_step(edit run: Driver, columns: Int, step: Step) -> Text {
  if step is :resize(rows) { run.session.resize((columns, rows)) }
  run.press(match step {
    :down => "j"
    :up => "k"
    :to_end => "\x1b[F"
    :swap => "f"
    :export => "e\r"
    :fail_to_export => "eno/x.csv\r"
    :delete => "dy"
    :resize(_) => ""
  })
}

test "from 8 rows up, it shows its warning, its last message and the selected row" (
  rows: Height,
  count: SavedCount,
  reservoir_is_raised: Bool,
  steps: Steps,
) {
  var run = run_with(List.filled(1 + count, Design.sample()), (80, rows))
  _ = run.press(if reservoir_is_raised { "+c" } else { "c" })
  for step in [Step.up] + steps {
    lines = take_step(edit run, 80, step).lines()
    entries = run.state.compared()
    expect lines.has(warning) == (reservoir_is_raised and entries.size > 1)
    expect run.state.notice.is_empty() or lines.has(run.state.notice)
    expect lines.any(line => line.starts_with("{entries[run.state.selected].name} "))
  }
}

test "names that the table shortens alike are told apart once they're selected" {
  names: List<Text> = ["sheet pile at the toe, 10 m", "sheet pile at the toe, 14 m"]
  var run = Driver.new(App {}, each((80, 24), (60, 24), (60, 8)))
  _ = run.press("pJjps{names[0]}\rpjjps{names[1]}\r{each("c", "cf")}")
  for name in names {
    lines = run.press("j").lines()
    expect names.filter(other => lines.has(other)) == [name]
  }

  expect run.press("f").lines().has(names[1])
}

type Width = Int where 20 <= it <= 110

// A name repeats one of these, which take from one to eight columns each.
table Letter | text: Str {
  plain      | "x"
  accented   | "e\u{301}"
  wide       | "坝"
  spaced     | " x"
  tabbed     | "\tx"
  control    | "\x1b"
}

type Repeats = Int where 0 <= it <= 60
type Names = List<(Letter, Repeats)> where 1 <= it.size <= 6

// How a name reads with all the room that it needs.
fn written_out(name: Str) -> Text {
  var frame = Frame.new((600, 1))
  frame.put(0, 0, name, Style {})
  frame.text().trim_end()
}

test "from 8 rows up, any selected name that fits the terminal is whole, and hides nothing" (
  size: (Width, Height),
  names: Names,
  steps: Steps,
) {
  // Each row has its own level, by which it's known even where the table has no room for a name.
  for row, (letter, repeats) in names {
    plan = Design { ..Design.sample(), reservoir: 100 * row }
    _ = shelf_file.set(path, "{row}{letter.text.repeat(repeats)}.", plan, none)
  }

  var run = Driver.new(App {}, (size.0, size.1))
  _ = run.press("c")
  for step in [Step.down] + steps {
    lines = take_step(edit run, size.0, step).lines()
    entries = run.state.compared()
    chosen = entries[run.state.selected]
    name = written_out(chosen.name)
    if tui.display_width(name) <= size.0 { expect lines.any(line => line.starts_with(name)) }

    expect lines.any(line => line.contains(" {levels(chosen)} "))
    expect lines.has(tui.truncate(warning, size.0)) == (entries.size > 1)
    expect run.state.notice.is_empty()
      or lines.has(written_out(tui.truncate(run.state.notice, size.0)))
  }
}

test "a name gets a line of its own just when the table has no room for it" {
  (columns, room) = each((70, 7), (80, 17), (100, 37))
  name = "x".repeat(each(room, room + 1, columns))
  _ = shelf_file.set(path, name, Design.sample(), none)
  var run = Driver.new(App {}, (columns, 24))
  lines = run.press(each("cj", "cjf")).lines()
  expect lines[3].starts_with(name) == (name.size == room)
  expect lines.has(name) == (name.size > room)
}
