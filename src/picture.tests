// These tests read drawn designs back off the screen, and take no position from the Layout.
import system { FakeDisk }
import ./app { App }
import ./darcy
import ./driver { Driver, screen_after }
import ./sketches { channel, engineered }

with Fs, Disk, FileInfo, FileControl = FakeDisk.new()

// The characters of the picture, and where the ground's top left corner is among them.
data Sighting { glyphs: List<List<Char>>, zoom: Int, left: Int, top: Int }

// It's none off the screen, and in the four columns that the scale takes.
fn Sighting.glyph(self, x: Int, y: Int) -> Char? {
  if @left + x < 4 { return none }
  (try @glyphs.get(@top + y)).get(@left + x)
}

// What can be seen of a cell.
fn Sighting.cell(self, spot: Spot) -> List<Char> {
  var seen = List<Char>()
  for y in spot.row * @zoom..(spot.row + 1) * @zoom {
    for x in spot.column * @zoom..(spot.column + 1) * @zoom {
      if @glyph(x, y) is some(glyph) { seen.push(glyph) }
    }
  }

  seen
}

// Finds the ground on the board by its cursor.
fn Sighting.of(take state: App, size: (Int, Int), zoom: Int) -> Sighting {
  var run = Driver.new(state, size)
  screen = run.frame()

  // The title is above the picture, and six lines are below it.
  glyphs = screen.text().lines()[1..size.1 - 6].map(line => line.pad_end(size.0).char_list())
  expect glyphs.sum(line => line.count(glyph => glyph == '+')) == zoom * zoom
  y = glyphs.find_where(line => line.has('+')) else panic("there's no cursor")
  x = glyphs[y].find('+') else panic("there's no cursor")
  cursor = run.state.editor.cursor
  Sighting { glyphs, zoom, left: x - cursor.column * zoom, top: y - cursor.row * zoom }
}

fn drawing_of(plan: Design, cursor: Spot) -> Editor {
  var drawing = Editor.new(plan)
  while drawing.cursor.column < cursor.column { drawing.apply(:move(:right)) }
  while drawing.cursor.column > cursor.column { drawing.apply(:move(:left)) }
  while drawing.cursor.row < cursor.row { drawing.apply(:move(:bottom)) }
  drawing
}

fn is_line(glyph: Char) -> Bool { glyph is '⠁'..='⣿' | '↑' | '↓' }

// What a cell looks like where nothing is drawn over it.
fn bare_glyph(settled: Field, spot: Spot, coloring: Coloring) -> Char {
  cell = settled.plan.cells.at(spot)
  if cell.work is :wall { return '█' }
  if cell.work is :drain { return '◎' }
  head = settled.head(spot) else return '╳'
  if coloring is :soils { return ['o', ' ', '-', '='][Int(cell.soil)] }

  // The first digit of the cursor's reading. There's no band above 9.
  if head >= 9.0 { '9' } else { Char(head.to_fixed(2)[0]) }
}

fn check_ground(seen: Sighting, drawing: Editor, coloring: Coloring) {
  settled = drawing.study.settled
  on_lines = Set.of(drawing.study.lines.flat_map(line => line.steps.map(step => step.spot)))
  for spot in grid.all_spots {
    if spot == drawing.cursor { continue }
    bare = bare_glyph(settled, spot, coloring)
    is_steepest = drawing.study.results.final?.exit?.spot == spot
    for at, glyph in seen.cell(spot) {
      if bare is '█' | '◎' | '╳' {
        expect glyph == bare
      } else {
        expect glyph == bare
          or (is_line(glyph) and on_lines.has(spot))
          or (is_steepest and glyph == '▲')
        if is_steepest and at == 0 { expect glyph == '▲' }
        if glyph is '↑' | '↓' {
          expect spot.row == 0 and (glyph == '↓') == (darcy.bed_inflow(settled, spot.column) > 0.0)
        }
      }
    }
  }
}

// A terminal's columns and rows, and the characters that a cell takes each way.
const sizes = [
  ((80, 24), 1),
  ((155, 60), 1),
  ((200, 40), 1),
  ((156, 41), 2),
  ((241, 63), 3),
  ((308, 75), 4),
]

test "at each size, no line is on a wall, and just the ground with no reading is crossed out" (
  seed: u64,
  cursor: Spot,
  coloring: Coloring,
) {
  drawing = drawing_of(engineered(seed), cursor)
  for (size, zoom) in sizes {
    seen = Sighting.of(App { editor: drawing, coloring }, size, zoom)
    expect grid.all_spots.all(spot => seen.cell(spot).size == zoom * zoom)
    check_ground(seen, drawing, coloring)
  }
}

type SmallWidth = Int where 5 <= it <= 90
type SmallHeight = Int where 8 <= it <= 30

test "the same holds of the part that a small terminal shows" (
  seed: u64,
  cursor: Spot,
  coloring: Coloring,
  size: (SmallWidth, SmallHeight),
) {
  drawing = drawing_of(engineered(seed), cursor)
  seen = Sighting.of(App { editor: drawing, coloring }, (size.0, size.1), 1)
  expect seen.cell(cursor) == ['+']
  check_ground(seen, drawing, coloring)
}

test "in a narrow terminal the scale has its columns to itself" (
  cursor: Spot,
  columns: SmallWidth,
) {
  seen =
    Sighting.of(App { editor: drawing_of(Design.on(:clay), cursor) }, (min(columns, 80), 24), 1)
  for y, line in seen.glyphs {
    label = if y % 2 == 0 { "{8 - 2 * y}_" } else { "" }
    expect line[..4] == label.pad_start(4).char_list()
  }
}

// It's none if it has no reading. A wall that stands on the bedrock passes on nothing.
fn head_on_base(settled: Field, column: grid.Column) -> F64? {
  settled.head(darcy.foot(settled.plan, column) else return 0.0)
}

fn bar_height(glyph: Char) -> Int {
  " ▁▂▃▄▅▆▇█".char_list().find(glyph) else panic("it isn't a bar")
}

test "the bars in the base show the head under each column, or that it has no reading" (seed: u64) {
  drawing = Editor.new(engineered(seed))
  (settled, (size, zoom)) = (drawing.study.settled, sizes[each(0, 3)])
  seen = Sighting.of(App { editor: drawing }, size, zoom)
  for x in settled.plan.dam.heel * zoom..(settled.plan.dam.toe + 1) * zoom {
    glyph = seen.glyph(x, -1) else panic("the base is off the screen")
    if head_on_base(settled, x / zoom) is some(head) {
      // A bar has eight steps for the dam's 10 m, and is rounded up.
      steps = bar_height(glyph)
      expect F64(steps - 1) * 1.25 < head <= F64(steps) * 1.25 + 0.005
    } else {
      expect glyph == '?'
    }
  }
}

test "with or without colors, a taller bar never stands for less push" (seeds: [u64; 3]) {
  var bars = List<(Int, F64)>(), styles = List<tui.Style>()
  for seed in seeds {
    drawing = Editor.new(engineered(seed))
    var frame = Frame.new((80, 17))
    draw(edit frame, drawing, :soils)
    line = frame.runs()[4].flat_map(run => run.text.char_list().map(glyph => (glyph, run.style)))
    for column in drawing.plan().dam.heel..=drawing.plan().dam.toe {
      head = head_on_base(drawing.study.settled, column) else continue
      (glyph, style) = line[4 + column]
      bars.push((bar_height(glyph), head))
      styles.push(style)
    }
  }

  for (height, head) in bars {
    expect bars.all(other => height <= other.0 or head > other.1)
  }

  // Every bar is in the same colors, on concrete, so it's as tall with them as without.
  expect styles.all(style => style == styles[0] and style.background == tiles.concrete.paper)
}

test "the column of the worst heave is marked just above the ground, unless that's safe" (
  seed: u64,
) {
  drawing = Editor.new(engineered(seed))
  ((size, zoom), found) = (sizes[each(0, 3)], drawing.study.results.final?.heave)
  seen = Sighting.of(App { editor: drawing }, size, zoom)
  marked = if darcy.heave_factor(drawing.study.settled) < 1.5 - 1e-12 {
    found?.place?.column
  } else {
    none
  }

  for x in 0..76 * zoom { expect (seen.glyph(x, -1) == '!') == (marked == x / zoom) }
}

// A place in the ground, in dots from its top left corner. A character has two by four.
fn in_dots(spot: Spot, point: Point, zoom: Int) -> (F64, F64) {
  ((F64(spot.column) + point.x) * F64(2 * zoom), (F64(spot.row) + point.y) * F64(4 * zoom))
}

// Braille numbers its dots 1 to 3 down the left and 4 to 6 down the right, with 7 and 8 below them.
const braille_dots = [(0, 0), (0, 1), (0, 2), (1, 0), (1, 1), (1, 2), (0, 3), (1, 3)]

// The middle of each dot that is set in a cell.
fn Sighting.dots(self, spot: Spot) -> List<(F64, F64)> {
  var found = List<(F64, F64)>()
  for at, glyph in @cell(spot) {
    if glyph is not '⠁'..='⣿' { continue }
    (x, y) = (spot.column * @zoom + at % @zoom, spot.row * @zoom + at / @zoom)
    for bit, (across, down) in braille_dots {
      if ((Int(glyph) >> bit) & 1) == 1 {
        found.push((F64(2 * x + across) + 0.5, F64(4 * y + down) + 0.5))
      }
    }
  }

  found
}

// Places along a step, at most a quarter of a dot apart each way.
fn places_along(step: flow_lines.Step, zoom: Int) -> List<(F64, F64)> {
  (from, to) = (in_dots(step.spot, step.from, zoom), in_dots(step.spot, step.to, zoom))
  List.filled_by(16 * zoom + 1, at => {
    part = F64(at) / F64(16 * zoom)
    (from.0 + (to.0 - from.0) * part, from.1 + (to.1 - from.1) * part)
  })
}

fn gap(a: (F64, F64), b: (F64, F64)) -> F64 { max((a.0 - b.0).abs(), (a.1 - b.1).abs()) }

test "at each zoom, every dot is on a line, and the lines have no gaps" (seed: u64) {
  drawing = Editor.new(each(Design.sample(), engineered(seed)))
  steps = drawing.study.lines.flat_map(line => line.steps)
  for (size, zoom) in [sizes[0]] + sizes[3..] {
    seen = Sighting.of(App { editor: drawing }, size, zoom)
    for spot, crossings in steps.group_by(step => step.spot) {
      (dots, paths) = (seen.dots(spot), crossings.map(step => places_along(step, zoom)))

      // A dot covers half a dot each way from its middle, and the nearest place adds an eighth.
      expect dots.all(dot => paths.any(path => path.any(place => gap(dot, place) <= 0.63)))

      // A line can be hidden by a mark, and can cut a corner between two dots.
      if seen.cell(spot).any(glyph => glyph is '◎' | '+' | '↑' | '↓' | '▲') { continue }
      for path in paths {
        if gap(path[0], path[path.size - 1]) <= 1.0 { continue }
        expect path.all(place => dots.any(dot => gap(dot, place) <= 1.5))
      }
    }
  }
}

test "each line has an arrow where it meets the surface, unless a mark hides it" (seed: u64) {
  drawing = Editor.new(each(Design.sample(), engineered(seed)))
  for (size, zoom) in [sizes[0], sizes[4]] {
    seen = Sighting.of(App { editor: drawing }, size, zoom)
    for line in drawing.study.lines {
      (first, last) = (line.steps[0], line.steps[line.steps.size - 1])
      for (spot, point) in [(first.spot, first.from), (last.spot, last.to)] {
        if drawing.plan().is_drain(spot) { continue }
        inside = (point.x * F64(zoom)).floor().to_int_clamped(0, zoom - 1)
        expect seen.cell(spot)[inside] is '↑' | '↓' | '▲' | '+'
      }
    }
  }
}

test "at each size, the scale marks true heights, and each water stands at its level" (
  reservoir: design.Level,
  tailwater: design.Level,
) {
  drawing = Editor.new(Design { ..Design.sample(), reservoir, tailwater })
  for (size, zoom) in [sizes[0], sizes[4]] {
    seen = Sighting.of(App { editor: drawing }, size, zoom)

    // A mark underlines the row above its height.
    for meters in -24..=8 by 4 {
      line = seen.glyphs[seen.top - meters / 2 * zoom - 1]
      expect line[seen.left - 4..seen.left] == "{meters}_".pad_start(4).char_list()
    }

    // An eighth of a character is 25 cm at the smallest zoom, and a full one is a wave.
    for (x, level) in [(0, reservoir), (76 * zoom - 1, tailwater)] {
      var eighths = 0
      for y in -5 * zoom..0 {
        glyph = seen.glyph(x, y) else panic("the sky is off the screen")
        eighths += " ▁▂▃▄▅▆▇~".char_list().find(glyph) else panic("it isn't water")
      }

      expect eighths == level * zoom / 25
    }
  }
}

fn runs_of(drawing: Editor) -> List<tui.Run> {
  var frame = Frame.new((80, 17))
  draw(edit frame, drawing, :soils)
  frame.runs().flat_map(row => row)
}

test "the steepest exit is green, yellow or red, by its risk" {
  choices: [(Int, tui.Color); 3] = [(200, :green), (500, :yellow), (1000, :red)]
  (reservoir, color) = choices[each(0..3)]

  // These give gradients of 1/4, 5/8 and 5/4.
  plan = Design { ..channel(:sand, 38), reservoir, tailwater: 0 }
  marks = runs_of(Editor.new(plan)).filter(run => run.text.contains("▲"))
  expect marks.map(run => run.style.background) == [color]
}

test "a box is shaded from its corner to the cursor" {
  var drawing = drawing_of(Design.on(:clay), Spot.at(10, 4))
  for action in [editor.Action.toggle_box, :leap(:right), :leap(:bottom)] { drawing.apply(action) }
  shaded = runs_of(drawing).filter(run => run.style.background == tiles.selection_color)
  expect shaded.sum(run => run.text.char_count()) == 9 * 4 - 2  // Two corners have a cursor.
}

// The rest of these tests draw particular designs by their keys.

test "ground that's walled in is crossed out, and has no reading" {
  screen = screen_after("bHJ lkbllllllkx")
  expect screen.count("╳") == 7 * 2 - 1  // The cursor covers one.
  expect screen.contains("At 46 m, 3 m deep: sand, cut off from all water, no reading")
}

test "v shows the head in each cell, and none where there's no reading" {
  screen = screen_after("pJJJJpHHHv")
  expect screen.lines()[10].contains("8".repeat(47) + "█" + "1".repeat(28))
  expect screen_after("bHJ lkbllllllkxv").count("╳") == 7 * 2 - 1
  expect screen_after("vv") == screen_after("")
}

test "a large terminal gets a larger picture" {
  lines = screen_after("", (160, 41)).lines()
  expect lines[9].contains("~".repeat(56) + "█") and lines[34].contains("-".repeat(152))
}

test "a small terminal keeps the cursor in view" {
  screen = screen_after(each("", "HHHHHH", "LLLLJJJJ"), (40, 14))
  expect screen.lines()[1..8].any(line => line.contains("+"))
}

test "arrows show which way the water goes, and a mark where it comes out most steeply" {
  surface = Text(screen_after("j").lines()[6])
  (upstream, some(downstream)) = surface.cut_text("█") else panic("there's no wall")
  expect upstream.count("↓") == 8 and downstream.contains("↑")
  expect surface.char_list()[4 + 48] == '▲'

  swapped = Text(screen_after("j" + "-".repeat(15)).lines()[6])
  expect swapped.char_list()[4 + 27] == '▲' and swapped.char_list()[4 + 48] == '↓'
}

test "clay under a skin of sand is marked for heave, until the reservoir is lowered" {
  expect screen_after("j4r").lines()[5].char_list().find('!') == 4 + 48
  expect not screen_after("j4r-").contains("!")
}

test "the base shows where its uplift has no reading" {
  screen = screen_after("pJJJJpHpKKKK")
  expect screen.lines()[5].contains("?".repeat(7)) and screen.contains("+ kN/m")
}
