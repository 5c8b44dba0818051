// The board as a whole, and the lines that view.stet draws itself.
import io
import system { FakeDisk }
import ./driver { Driver, path, screen_after }
import ./shelf_file
import ./sketches { engineered }

with Fs, Disk, FileInfo, FileControl = FakeDisk.new()

test "the first screen shows the dam, its waters and the ground" {
  lines = screen_after("").lines()
  expect lines[0].contains("reservoir 8.0 m  tailwater 1.0 m")
  expect lines[5].contains("~".repeat(28) + "▇")
  expect lines[5].contains("▂" + "▄".repeat(28))
  expect lines[17].contains("-".repeat(76))
  expect not lines.any(line => line.contains("…"))
}

test "it shows the water's lines, and the figures as final" {
  screen = screen_after("")
  expect screen.char_list().count(char => char is '⠁'..='⣿') > 150
  expect screen.contains("FINAL: inflow") and screen.contains("agree within 0.01%")
}

test "the lines and figures shift with each change" {
  before = screen_after("").lines()
  after = screen_after(each(" ", "pjj", "4jjr", "6H ", "L>")).lines()
  expect after[9..15] != before[9..15] and after[19] != before[19]
}

test "a wall down to the bedrock stops the water" {
  screen = screen_after("pJJJJ")
  expect screen.contains("Leakage 0 m³") and screen.contains("FINAL: inflow 0, outflow 0")
  expect screen.lines()[19].ends_with("kN/m  No exit gradient")
  expect not screen.chars.any(char => char is '⠁'..='⣿')
}

test "a drain under the toe reads the tailwater's level, and makes the design safe" {
  lines = screen_after("6 ").lines()
  expect lines[18].starts_with(" SAFE ")
  expect lines[19] == "Leakage 25.0 m³/day/m  Uplift 597 kN/m  Exit gradient 0.096 safe"
  expect lines[22] == "At 47 m, 1 m deep: drain, head 1.00 m, pressure 19.6 kPa"
}

test "the cursor reads the head and the pressure" {
  expect screen_after("pJJJJpl")
    .contains("At 48 m, 23 m deep: silt, head 1.00 m, pressure 235.4 kPa")
  expect screen_after("\x1b[B\x1b[1;2D").contains("At 39 m, 3 m deep")
}

test "in any design, the cursor reads its own cell" (seed: u64) {
  var drawing = Editor.new(engineered(seed))
  for row in 0..grid.rows {
    depth = 2 * row + 1
    text = cursor_text(drawing)
    expect text.starts_with("At {47 - row} m, {depth} m deep: ")
    if drawing.study.settled.head(grid.Spot.at(47 - row, row)) is some(head) {
      pressure = 9.81 * (head + F64(depth))
      expect text.ends_with(", head {head.to_fixed(2)} m, pressure {pressure.to_fixed(1)} kPa")
    } else {
      expect text.ends_with(
        if drawing.plan().is_wall(drawing.cursor) { "wall, sealed" } else { "no reading" }
      )
    }

    drawing.apply(:move(:bottom))
    drawing.apply(:move(:left))
  }
}

test "a box says how large it is" { expect screen_after("bHj").contains("BOX 9×4 m") }

test "the line of soils ends in the tool, and the title's line has a legend for the heads" {
  var run = Driver.start()
  expect run.press("p").lines()[21].ends_with("6 drain  PEN DOWN")
  expect run.press("b").lines()[21].ends_with("6 drain  BOX 1×2 m")
  expect run.press("\x1b").lines()[21].ends_with("6 drain")
  expect run.press("v").lines()[0].contains("head 0123456789 m")
}

// The line above the last.
fn status_after(keys: Str) -> Text { screen_after(keys).lines()[22] }

test status_after {
  "u"     => "There's nothing to undo."
  "U"     => "There's nothing to redo."
  "l<"    => "The dam's heel has to be upstream of its toe."
  "LLLL>" => "Each water needs a bed, so the dam can't reach the end of the section."
  "+++++" => "The water can't be higher than the dam."
}

test "a key that means nothing leaves the message, and a move replaces it" {
  var run = Driver.start()
  refused = run.press("u")
  expect run.press("7") == refused and run.press("0") == refused
  expect run.press("j").lines()[22] == "At 47 m, 3 m deep: sand, head 1.98 m, pressure 48.9 kPa"
}

test "any size can be drawn" (columns: u8, rows: u8) {
  _ = screen_after("bHJ", (columns, rows / 2))
}

test "README.md's example runs as shown" {
  var run = Driver.start()
  first = run.press("").lines()
  expect first[18].starts_with(" MARGINAL: exit gradient ")
  expect first[19] == "Leakage 23.5 m³/day/m  Uplift 678 kN/m  Exit gradient 0.471 marginal"

  walled = run.press("s\rpJJp").lines()
  expect walled[18].starts_with(" SAFE ")
  expect walled[19] == "Leakage 14.6 m³/day/m  Uplift 1084 kN/m  Exit gradient 0.092 safe"

  levels = run.press("cf").lines()
  expect levels[2].ends_with("*9.5") and levels[3].ends_with(" 5.5")

  _ = run.press("e\rqy")
  expect run.session.has_quit()
  expect io.read_text("comparison.csv").lines()[1..] == [
    "(being drawn),8.0,1.0,safe,14.6,1084,0.092,none,7.06,2.48,9.5",
    "design 1,8.0,1.0,marginal,23.5,678,0.471,none,3.11,3.00,5.5",
  ]
}

const every_key = "hjklHJKL123456 xpbr+-[]<>uUnvfscde?qy\r\x1b\t"

test "no keys make it panic, or drop a saved design without a yes" (choices: List<u8>) {
  set_time_limit(120s)
  _ = screen_after("+skept\r")
  typed = choices.map(choice => every_key[choice % every_key.size]).into_text()
    else panic("they're ASCII")
  expect not screen_after(typed).contains("NOT FINAL")
  if not typed.contains("y") {
    expect shelf_file.load(path).designs.get("kept")?.reservoir == 850
  }
}
