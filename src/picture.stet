// Draws the cross section, with a character for each cell.
import extra/tui { Color, Frame, Style }
import ./braille
import ./design { Cell, Dam, Design, Level }
import ./editor { Editor }
import ./grid { Column, Grid, Spot }
import ./study { Study }

// The columns that the scale on the left takes.
const margin = 4

const row_cm = grid.cell_height * 100
const sky_rows = design.dam_height_cm / row_cm

pub const width = margin + grid.columns
pub const height = sky_rows + grid.rows

const sky_color: Color = :rgb(18, 22, 30)
const water_color: Color = :rgb(38, 104, 176)
const concrete_color: Color = :rgb(176, 178, 182)
const line_color: Color = :rgb(150, 226, 255)
const selection_color: Color = :rgb(132, 64, 150)

const eighths = [' ', '▁', '▂', '▃', '▄', '▅', '▆', '▇', '█']

// One character of the picture.
pub data Tile { glyph: Char, ink: Color, paper: Color }

pub fn Tile.style(self) -> Style { Style { color: @ink, background: @paper } }

// Each material has a faint pattern as well as a color, for terminals that show no colors.
pub fn material_tile(cell: Cell) -> Tile {
  match (cell.work, cell.soil) {
    (:wall, _) => Tile { glyph: '█', ink: :rgb(226, 228, 232), paper: :rgb(226, 228, 232) }
    (:drain, _) => Tile { glyph: '◎', ink: :rgb(220, 255, 235), paper: :rgb(16, 132, 96) }
    (:nothing, :gravel) => Tile { glyph: 'o', ink: :rgb(104, 104, 100), paper: :rgb(82, 82, 80) }
    (:nothing, :sand) => Tile { glyph: ' ', ink: :rgb(130, 104, 56), paper: :rgb(112, 88, 44) }
    (:nothing, :silt) => Tile { glyph: '-', ink: :rgb(92, 90, 54), paper: :rgb(66, 66, 36) }
    (:nothing, :clay) => Tile { glyph: '=', ink: :rgb(122, 62, 48), paper: :rgb(92, 42, 32) }
  }
}

const cursor_tile = Tile { glyph: '+', ink: :rgb(0, 0, 0), paper: :rgb(255, 214, 64) }

// Ground that is cut off from all water.
const unread_tile = Tile { glyph: '╳', ink: :rgb(10, 10, 12), paper: :rgb(34, 34, 40) }

pub fn draw(edit frame: Frame, drawing: Editor) {
  shown = drawing.study.value
  plan = shown.settled.plan
  draw_scale(edit frame)
  for column in 0..grid.columns {
    for story in 0..sky_rows {
      put(edit frame, column, -1 - story, sky_tile(plan, column, story))
    }
  }

  selection = Set.of(grid.box(drawing.anchor(), drawing.cursor))
  dots = line_dots(shown)
  for spot in grid.all_spots {
    var tile = ground_tile(shown, spot)
    if dots.at(spot) != 0 and not plan.is_drain(spot) {
      tile = Tile { ..tile, glyph: braille.glyph(dots.at(spot)), ink: line_color }
    }

    if selection.has(spot) { tile = Tile { ..tile, paper: selection_color } }
    if spot == drawing.cursor { tile = cursor_tile }
    put(edit frame, spot.column, spot.row, tile)
  }
}

fn ground_tile(shown: Study, spot: Spot) -> Tile {
  plan = shown.settled.plan
  tile = material_tile(plan.cells.at(spot))
  if plan.is_wall(spot) or shown.settled.head(spot) is not none { return tile }
  Tile { ..unread_tile, paper: tile.paper }
}

fn line_dots(shown: Study) -> Grid<u8> {
  var dots = Grid.filled(u8(0))
  for line in shown.lines {
    for step in line.steps {
      dots.set(step.spot, dots.at(step.spot) | braille.stroke(step.from, step.to))
    }
  }

  dots
}

// The rows above the ground are negative.
fn put(edit frame: Frame, column: Column, row: Int, tile: Tile) {
  frame.put(margin + column, sky_rows + row, "{tile.glyph}", tile.style())
}

// Labels every other row with the height of its bottom edge.
fn draw_scale(edit frame: Frame) {
  for row in 0..height by 2 {
    meters = (sky_rows - row - 1) * grid.cell_height
    frame.put(0, row, "{meters}_".pad_start(margin), Style { dim: true })
  }
}

// What is above the ground. Story 0 rests on it.
fn sky_tile(shown: Design, column: Column, story: Int) -> Tile {
  if is_in_dam(shown.dam, column, story) {
    return Tile { glyph: '█', ink: concrete_color, paper: concrete_color }
  }

  water_tile(if column < shown.dam.heel { shown.reservoir } else { shown.tailwater }, story)
}

// The dam's upstream face is upright, and its downstream face steps back toward the crest.
fn is_in_dam(dam: Dam, column: Column, story: Int) -> Bool {
  setback = (dam.toe - dam.heel) * story / sky_rows
  dam.heel <= column <= dam.toe - setback
}

fn water_tile(level: Level, story: Int) -> Tile {
  filled = ((level - story * row_cm) * 8 / row_cm).clamp(0, 8)
  if filled == 8 {
    return Tile { glyph: '~', ink: :rgb(52, 120, 192), paper: water_color }
  }

  Tile { glyph: eighths[filled], ink: water_color, paper: sky_color }
}
