// Draws the cross section, with a character for each cell.
import extra/tui { Frame, Style }
import ./braille
import ./design { Dam, Design }
import ./editor { Editor }
import ./grid { Column, Grid, Spot }
import ./study { Study }
import ./tiles { Coloring, Tile }

// The columns that the scale on the left takes.
const margin = 4

const row_cm = grid.cell_height * 100
const sky_rows = design.dam_height_cm / row_cm

pub const width = margin + grid.columns
pub const height = sky_rows + grid.rows

pub fn draw(edit frame: Frame, drawing: Editor, coloring: Coloring) {
  shown = drawing.study.value
  plan = shown.settled.plan
  draw_scale(edit frame)
  for column in 0..grid.columns {
    for story in 0..sky_rows {
      put(edit frame, column, -1 - story, sky_tile(plan, column, story))
    }
  }

  selection = Set.of(grid.box(drawing.anchor(), drawing.cursor))
  dots = line_dots(shown)
  for spot in grid.all_spots {
    var tile = tiles.ground(shown.settled, spot, coloring)
    if dots.at(spot) != 0 and not plan.is_drain(spot) {
      tile = Tile { ..tile, glyph: braille.glyph(dots.at(spot)), ink: tiles.line_color }
    }

    if selection.has(spot) { tile = Tile { ..tile, paper: tiles.selection_color } }
    if spot == drawing.cursor { tile = tiles.cursor }
    put(edit frame, spot.column, spot.row, tile)
  }
}

fn line_dots(shown: Study) -> Grid<u8> {
  var dots = Grid.filled(u8(0))
  for line in shown.lines {
    for step in line.steps {
      dots.set(step.spot, dots.at(step.spot) | braille.stroke(step.from, step.to))
    }
  }

  dots
}

// The rows above the ground are negative.
fn put(edit frame: Frame, column: Column, row: Int, tile: Tile) {
  frame.put(margin + column, sky_rows + row, "{tile.glyph}", tile.style())
}

// Labels every other row with the height of its bottom edge.
fn draw_scale(edit frame: Frame) {
  for row in 0..height by 2 {
    meters = (sky_rows - row - 1) * grid.cell_height
    frame.put(0, row, "{meters}_".pad_start(margin), Style { dim: true })
  }
}

// What is above the ground. Story 0 rests on it.
fn sky_tile(shown: Design, column: Column, story: Int) -> Tile {
  if is_in_dam(shown.dam, column, story) { return tiles.concrete }
  level = if column < shown.dam.heel { shown.reservoir } else { shown.tailwater }
  tiles.water(level, story * row_cm, row_cm)
}

// The dam's upstream face is upright, and its downstream face steps back toward the crest.
fn is_in_dam(dam: Dam, column: Column, story: Int) -> Bool {
  setback = (dam.toe - dam.heel) * story / sky_rows
  dam.heel <= column <= dam.toe - setback
}
