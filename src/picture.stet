// Draws the cross section. It grows to fill a large terminal, and follows the cursor in a small
// one.
import extra/tui { Frame, Style }
import ./braille
import ./checks/exit_gradient
import ./design { Dam, Design }
import ./editor { Editor }
import ./field { Field }
import ./flow_lines { Point }
import ./grid { Spot }
import ./results
import ./study { Study }
import ./tiles { Coloring, Tile }

// The columns that the scale on the left takes.
const margin = 4

const sky_rows = design.dam_height_cm / tiles.row_cm

// A character's (x, y), counted from the upstream end of the ground's surface. The sky's y is
// negative.
type Place = (Int, Int)

// A cell takes `zoom` characters each way, and (0, 0) is at this column and row of the frame.
data Layout { zoom: Zoom, column: Int, row: Int }

type Zoom = Int where it >= 1

spec fn Layout.is_in(self, place: Place, spot: Spot) -> Bool {
  place.0 >= 0 and place.1 >= 0 and place.0 / @zoom == spot.column and place.1 / @zoom == spot.row
}

// Whichever cell this character belongs to, the tile tells the truth about it.
spec fn Layout.may_show(self, settled: Field, place: Place, tile: Tile) -> Bool {
  every spot: Spot {
    if @is_in(place, spot) { tiles.is_true_to(settled, spot, tile.glyph) }
  }
}

fn Layout.of(frame: Frame, cursor: Spot) -> Layout {
  (wide, tall) = (frame.columns - margin, frame.rows)
  rows = sky_rows + grid.rows
  zoom = max(min(wide / grid.columns, tall / rows), 1)
  Layout {
    zoom,
    column: margin + offset(wide, grid.columns * zoom, cursor.column * zoom),
    row: sky_rows * zoom + offset(tall, rows * zoom, (sky_rows + cursor.row) * zoom),
  }
}

// Where something starts so that it's centered, or if it doesn't fit, so that its focus is in view.
fn offset(room: Int, size: Int, focus: Int) -> Int {
  if size <= room { (room - size) / 2 } else { (room / 2 - focus).clamp(room - size, 0) }
}

// The characters that a cell takes.
fn Layout.places(self, spot: Spot) -> List<Place> {
  claim every place in result { @is_in(place, spot) }

  List.filled_by(
    @zoom * @zoom,
    at => (spot.column * @zoom + at % @zoom, spot.row * @zoom + at / @zoom),
  )
}

// What has scrolled into the scale's columns is left out.
fn Layout.put(self, edit frame: Frame, place: Place, tile: Tile) {
  if @column + place.0 < margin { return }
  frame.put(@column + place.0, @row + place.1, "{tile.glyph}", tile.style())
}

// Draws the editor's design, with its cursor and its box.
pub fn draw(edit frame: Frame, drawing: Editor, coloring: Coloring) {
  layout = Layout.of(frame, drawing.cursor)
  selection = Set.of(grid.box(drawing.anchor(), drawing.cursor))
  draw_section(edit frame, layout, drawing.study.value, coloring, selection)
  for corner in [drawing.anchor(), drawing.cursor] {
    for place in layout.places(corner) { layout.put(edit frame, place, tiles.cursor) }
  }
}

// The row of ground that's kept in the middle when there's no cursor to follow. It's 6 to 8 m deep,
// so a picture that's cut short shows the shallow ground, and loses the sky and the deep ground.
const focus_row = 3

// Draws a design by itself. If it doesn't all fit, this shows the ground under the dam.
pub fn draw_study(edit frame: Frame, shown: Study, coloring: Coloring) {
  dam = shown.settled.plan.dam
  layout = Layout.of(frame, Spot.at((dam.heel + dam.toe) / 2, focus_row))
  draw_section(edit frame, layout, shown, coloring, Set())
}

fn draw_section(
  edit frame: Frame,
  layout: Layout,
  shown: Study,
  coloring: Coloring,
  selection: Set<Spot>,
) {
  // Nothing is drawn over a wall or over cut-off ground, and no other ground is crossed out.
  claim before Layout.put(used, _, place, tile) {
    used == layout and layout.may_show(shown.settled, place, tile)
  }

  claim never uses Frame.put except [Layout.put, draw_scale]

  draw_sky(edit frame, layout, shown.settled.plan)
  draw_ground(edit frame, layout, shown, coloring, selection)
  draw_uplift(edit frame, layout, shown.settled)
  draw_arrows(edit frame, layout, shown, coloring)
  draw_heave(edit frame, layout, shown)
  draw_scale(edit frame, layout)
}

fn draw_sky(edit frame: Frame, layout: Layout, plan: Design) {
  for x in 0..grid.columns * layout.zoom {
    level = if x / layout.zoom < plan.dam.heel { plan.reservoir } else { plan.tailwater }
    for story in 0..sky_rows * layout.zoom {
      water = tiles.water(level, story, layout.zoom)
      is_dam = is_in_dam(plan.dam, layout.zoom, x, story)
      layout.put(edit frame, (x, -1 - story), if is_dam { tiles.concrete } else { water })
    }
  }
}

// The dam's upstream face is upright, and its downstream face steps back toward the crest. Story 0
// rests on the ground.
fn is_in_dam(dam: Dam, zoom: Int, x: Int, story: Int) -> Bool {
  setback = (dam.toe - dam.heel) * story / sky_rows
  dam.heel * zoom <= x < (dam.toe + 1) * zoom - setback
}

fn draw_ground(
  edit frame: Frame,
  layout: Layout,
  shown: Study,
  coloring: Coloring,
  selection: Set<Spot>,
) {
  dots = line_dots(layout, shown)
  for spot in grid.all_spots {
    var plain = tiles.ground(shown.settled, spot, coloring)
    if selection.has(spot) { plain.paper = tiles.selection_color }
    for place in layout.places(spot) {
      var tile = copy plain
      if dots.get(place) is some(found) and not shown.settled.plan.is_drain(spot) {
        (tile.glyph, tile.ink) = (braille.glyph(found), tiles.line_color)
      }

      layout.put(edit frame, place, tile)
    }
  }
}

spec fn Layout.is_wet(self, settled: Field, place: Place) -> Bool {
  every spot: Spot {
    if @is_in(place, spot) { settled.head(spot) is not none }
  }
}

// A step is drawn only on its own cell's characters, so a line never spills onto a wall.
fn line_dots(layout: Layout, shown: Study) -> Map<Place, u8> {
  claim every place, _ in result { layout.is_wet(shown.settled, place) }

  var dots = Map<Place, u8>()
  for line in shown.lines {
    for step in line.steps {
      for place in layout.places(step.spot) {
        found = braille.stroke(layout.within(place, step.from), layout.within(place, step.to))
        if found != 0 { dots.get_or_insert(place, 0) |= found }
      }
    }
  }

  dots
}

// Takes a point from its cell's coordinates to those of one of that cell's characters.
fn Layout.within(self, place: Place, point: Point) -> Point {
  Point {
    x: point.x * F64(@zoom) - F64(place.0 % @zoom),
    y: point.y * F64(@zoom) - F64(place.1 % @zoom),
  }
}

// A bar chart of the push, along the dam's base. A wall on the bedrock gets an empty bar, since
// without colors the concrete would look like a full one.
fn draw_uplift(edit frame: Frame, layout: Layout, settled: Field) {
  for column in settled.plan.dam.heel..=settled.plan.dam.toe {
    under = results.cell_under_base(settled.plan, column)
    bar = tiles.uplift(if under is some(spot) { settled.head(spot) } else { 0.0 })
    for x in column * layout.zoom..(column + 1) * layout.zoom {
      layout.put(edit frame, (x, -1), bar)
    }
  }
}

// Shows which way each line goes through the surface, and where the water comes out most steeply.
fn draw_arrows(edit frame: Frame, layout: Layout, shown: Study, coloring: Coloring) {
  settled = shown.settled
  for line in shown.lines {
    for step in line.steps {
      if step.spot.row != 0 or settled.plan.is_drain(step.spot) { continue }
      leaving = settled.flow(step.spot, :top)
      for point in [step.from, step.to] {
        if point.y != 0.0 or leaving == 0.0 { continue }
        inside = (point.x * F64(layout.zoom)).floor().to_int_clamped(0, layout.zoom - 1)
        arrow = Tile {
          ..tiles.ground(settled, step.spot, coloring),
          glyph: if leaving > 0.0 { '↑' } else { '↓' },
          ink: tiles.line_color,
        }

        layout.put(edit frame, (step.spot.column * layout.zoom + inside, 0), arrow)
      }
    }
  }

  steepest = shown.results.final?.exit else return
  for (x, y) in layout.places(steepest.spot) {
    if y == 0 {
      layout.put(edit frame, (x, y), tiles.steepest_exit(exit_gradient.risk(steepest)))
    }
  }
}

// Marks the column where heave is worst, unless it's safe.
fn draw_heave(edit frame: Frame, layout: Layout, shown: Study) {
  found = shown.results.final?.heave else return
  grade = found.factor.grade()
  if grade is :safe { return }
  place = found.place else panic("only an ample factor has no place")
  for x in place.column * layout.zoom..(place.column + 1) * layout.zoom {
    layout.put(edit frame, (x, -1), tiles.heave_mark(grade))
  }
}

// Marks every other edge between rows with its height in meters.
fn draw_scale(edit frame: Frame, layout: Layout) {
  for edge in 1 - sky_rows..=grid.rows by 2 {
    label = "{-edge * grid.cell_height}_".pad_start(margin)
    frame.put(max(layout.column - margin, 0), layout.row + edge * layout.zoom - 1, label, Style {
      dim: true,
    })
  }
}
