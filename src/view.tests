import system { FakeDisk }
import ./driver { Driver, path, screen_after }
import ./shelf_file
import ./sketches { engineered }

with Fs, Disk, FileInfo, FileControl = FakeDisk.new()

test "the first screen shows the dam, its waters and the ground" {
  lines = screen_after("").lines()
  expect lines[0].contains("reservoir 8.0 m  tailwater 1.0 m")
  expect lines[5].contains("~".repeat(28) + "▇")
  expect lines[5].contains("▂" + "▄".repeat(28))
  expect lines[17].contains("-".repeat(76))
  expect not lines.any(line => line.contains("…"))
}

test "it shows the water's lines, and the figures as final" {
  screen = screen_after("")
  expect screen.char_list().count(char => char is '⠁'..='⣿') > 150
  expect screen.contains("FINAL: inflow") and screen.contains("agree within 0.01%")
}

test "the lines and figures shift with each change" {
  before = screen_after("").lines()
  after = screen_after(each(" ", "pjj", "4jjr", "6H ", "L>")).lines()
  expect after[9..15] != before[9..15] and after[19] != before[19]
}

test "the exit gradient is called safe, marginal or boiling" {
  expect screen_after("pJJp").contains("Exit gradient 0.092 safe")
  expect screen_after("").contains("Exit gradient 0.471 marginal")
  expect screen_after("4r").contains("soil boils!")
}

// The bar under the picture.
fn verdict_after(keys: Str, columns: Int = 80) -> Text {
  var run = Driver.start((columns, 24))
  _ = run.press(keys)
  frame = run.frame()
  bar = frame.runs()[18][0]
  expect bar.style.bold and bar.style.reverse
  expect not frame.runs()[19].any(piece => piece.style.reverse)
  bar.text.trim()
}

test verdict_after {
  ""                              => "MARGINAL: exit gradient"
  "pJJp"                          => "SAFE"
  "j4r"                           => "MARGINAL: heave"
  "j4r-"                          => "SAFE"
  "nlbLl "                        => "FAILS: heave"
  "nlbLl Hh6 "                    => "SAFE"
  "nlbLLLL "                      => "FAILS: heave"
  "npJJJJp"                       => "SAFE"
  "npJJJJp++++"                   => "FAILS: sliding"
  "nbHj lkxlx"                    => "UNKNOWN: sliding"
  "n--------------"               => "SAFE"
  "n--------------]]]]]]]]]]]]]]" => "MARGINAL: exit gradient"
}

test "the longest verdict is whole at 60 columns, and so is each hint beside it" {
  (keys, columns) = ("nHh<Lll ", each(60..=80))
  expect verdict_after(keys, columns) == "MARGINAL: exit gradient, heave, sliding"
  expect not screen_after(keys, (columns, 24)).lines()[18].contains("…")
}

test "a gradient just inside marginal isn't printed as one that boils or is safe" {
  expect screen_after("nl>hhhhhh<-").contains("Exit gradient 0.999 marginal")     // 0.99994
  expect screen_after("nHHHll<pJjjp--").contains("Exit gradient 0.334 marginal")  // 0.33345
}

test "a wall down to the bedrock stops the water" {
  screen = screen_after("pJJJJ")
  expect screen.contains("Leakage 0 m³") and screen.contains("FINAL: inflow 0, outflow 0")
  expect screen.lines()[19].ends_with("kN/m  No exit gradient")
  expect not screen.chars.any(char => char is '⠁'..='⣿')
}

test "ground that's walled in is crossed out, and has no reading" {
  screen = screen_after("bHJ lkbllllllkx")
  expect screen.count("╳") == 7 * 2 - 1  // The cursor covers one.
  expect screen.contains("At 46 m, 3 m deep: sand, cut off from all water, no reading")
}

test "the cursor reads the head and the pressure" {
  expect screen_after("pJJJJpl")
    .contains("At 48 m, 23 m deep: silt, head 1.00 m, pressure 235.4 kPa")
  expect screen_after("\x1b[B\x1b[1;2D").contains("At 39 m, 3 m deep")
}

test "in any design, the cursor reads its own cell" (seed: u64) {
  var drawing = Editor.new(engineered(seed))
  for row in 0..grid.rows {
    depth = 2 * row + 1
    text = cursor_text(drawing)
    expect text.starts_with("At {47 - row} m, {depth} m deep: ")
    if drawing.study.settled.head(grid.Spot.at(47 - row, row)) is some(head) {
      pressure = 9.81 * (head + F64(depth))
      expect text.ends_with(", head {head.to_fixed(2)} m, pressure {pressure.to_fixed(1)} kPa")
    } else {
      expect text.ends_with(
        if drawing.plan().is_wall(drawing.cursor) { "wall, sealed" } else { "no reading" }
      )
    }

    drawing.apply(:move(:bottom))
    drawing.apply(:move(:left))
  }
}

test "each number paints what README.md says, and is marked in the palette" {
  (key, name) =
    each((1, "gravel"), (2, "sand"), (3, "silt"), (4, "clay"), (5, "wall"), (6, "drain"))
  var run = Driver.start()
  expect run.press("{key} ").contains("At 47 m, 1 m deep: {name},")
  marked = run.frame().runs()[21].filter(piece => piece.style.reverse)
  expect marked.map(piece => piece.text) == ["{key} {name}"]
}

test "< moves the heel and > the toe" {
  var run = Driver.start()
  _ = run.press("H<LL>")
  expect run.state.editor.plan().dam == design.Dam { heel: 39, toe: 55 }
}

test "a box says how large it is" { expect screen_after("bHj").contains("BOX 9×4 m") }

test "the levels are set by keys, and a refusal is explained until the next key" {
  expect screen_after("+]]").contains("reservoir 8.5 m  tailwater 2.0 m")
  expect screen_after("-[[[").contains("can't be lower than the ground")
  expect not screen_after("-[[[j").contains("can't be lower than the ground")
}

test "a key does the same as its twin" {
  (key, twin) = each(
    ("\x1b[A", "k"),
    ("\x1b[B", "j"),
    ("\x1b[C", "l"),
    ("\x1b[D", "h"),
    ("\r", " "),
    ("=", "+"),
    (" \x7f", " x"),
    (" \x1b[3~", " x"),
    ("b\x1b", "bb"),
  )

  expect screen_after("j{key}") == screen_after("j{twin}")
}

test "u undoes, and U redoes" {
  expect screen_after(" +uu") == screen_after("") and screen_after(" +uuU") == screen_after(" ")
}

test "v shows the head in each cell, and none where there's no reading" {
  screen = screen_after("pJJJJpHHHv")
  expect screen.lines()[10].contains("8".repeat(47) + "█" + "1".repeat(28))
  expect screen_after("bHJ lkbllllllkxv").count("╳") == 7 * 2 - 1
  expect screen_after("vv") == screen_after("")
}

test "a large terminal gets a larger picture" {
  lines = screen_after("", (160, 41)).lines()
  expect lines[9].contains("~".repeat(56) + "█") and lines[34].contains("-".repeat(152))
}

test "a small terminal keeps the cursor in view" {
  screen = screen_after(each("", "HHHHHH", "LLLLJJJJ"), (40, 14))
  expect screen.lines()[1..8].any(line => line.contains("+"))
}

test "any size can be drawn" (columns: u8, rows: u8) {
  _ = screen_after("bHJ", (columns, rows / 2))
}

test "arrows show which way the water goes, and a mark where it comes out most steeply" {
  surface = Text(screen_after("j").lines()[6])
  (upstream, some(downstream)) = surface.cut_text("█") else panic("there's no wall")
  expect upstream.count("↓") == 8 and downstream.contains("↑")
  expect surface.char_list()[4 + 48] == '▲'

  swapped = Text(screen_after("j" + "-".repeat(15)).lines()[6])
  expect swapped.char_list()[4 + 27] == '▲' and swapped.char_list()[4 + 48] == '↓'
}

test "clay under a skin of sand is marked for heave, until the reservoir is lowered" {
  expect screen_after("j4r").lines()[5].char_list().find('!') == 4 + 48
  expect not screen_after("j4r-").contains("!")
}

test "the base shows where its uplift has no reading" {
  screen = screen_after("pJJJJpHpKKKK")
  expect screen.lines()[5].contains("?".repeat(7)) and screen.contains("+ kN/m")
}

// The words of the table's row for a design.
fn row_for(screen: Str, name: Str) -> List<Text> {
  line = screen.lines().first_where(line => line.starts_with(name)) else return []
  line.words().map(word => Text(word))
}

test "saved designs are compared, and the best of each column is marked" {
  _ = screen_after("splain\rpJJpswalled\ruuuKKH6pllpsdrained\r")
  screen = screen_after("c")
  expect row_for(screen, "plain")
    == ["plain", "8.0/1.0", "marginal", "23.5", "678", "0.471", "*none"]
  expect row_for(screen, "walled").map(word => word.starts_with("*"))
    == [false, false, false, true, false, true, true]
  expect row_for(screen, "drained")[3..] == ["29.3", "*404", "0.141", "0.426"]
  expect not screen.contains("levels differ") and screen_after("+c").contains("levels differ")
}

test "the help fits on the screen, and takes the keys until it's closed" {
  screen = screen_after("?")
  expect screen.contains("Move the cursor")
    and screen.contains("close")
    and not screen.contains("…")
  expect screen_after("? +\x1b") == screen_after("")
}

test "the hints and the help tell of f, the verdict and the mark" {
  expect screen_after("nHh<Lll ", (60, 24)).contains("f working")
  expect screen_after("c").contains("f safety") and screen_after("cf").contains("f figures")
  expect screen_after("?").contains(each("the working", "verdict", "safe level", "heave is worst"))
}

test "the help tells of e, and so do the comparison's hints, which are whole at 80 columns" {
  (keys, other) = each(("c", "safety"), ("cf", "figures"))
  expect screen_after(keys).lines()[23]
    == "↑↓ select  Enter open  d delete  e export  f {other}  v view  Esc back  q quit"
  expect screen_after("?").contains("In the comparison, export it.")
}

const every_key = "hjklHJKL123456 xpbr+-[]<>uUnvfscde?qy\r\x1b\t"

test "no keys make it panic, or drop a saved design without a yes" (choices: List<u8>) {
  set_time_limit(120s)
  _ = screen_after("+skept\r")
  typed = choices.map(choice => every_key[choice % every_key.size]).into_text()
    else panic("they're ASCII")
  expect not screen_after(typed).contains("NOT FINAL")
  if not typed.contains("y") {
    expect shelf_file.load(path).designs.get("kept")?.reservoir == 850
  }
}
