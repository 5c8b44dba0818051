// The screen on which a design is drawn, and the way to the others.
import extra/term_ui as ui
import extra/tui { Run, Style }
import ./app { App }
import ./comparison
import ./design { Cell, Design }
import ./dialogs
import ./editor { Editor }
import ./grid
import ./hints
import ./keys
import ./picture
import ./readout
import ./shelf_file
import ./tiles
import ./wording

// This runs again after every key, so it changes the state only inside a handler.
pub fn show(edit state: App, path: Path) {
  // A saved design is given up only after a yes.
  claim before shelf_file.set(_, _, _, expendable) {
    expendable is none or last dialogs.confirm returned true
  }

  if state.is_comparing {
    comparison.show(edit state, path)
  } else {
    drawing_board(edit state, path)
  }

  if ui.is_pressed(:char('v')) { state.switch_coloring() }
  if ui.is_pressed(:char('?')) { state.question = :help }
  if ui.is_pressed(:char('q')) {
    if state.would_lose_work(path) { state.question = :quit } else { ui.quit() }
  }

  dialogs.show(edit state, path)
}

fn drawing_board(edit state: App, path: Path) {
  title_line(state)
  ui.canvas((edit frame) => picture.draw(edit frame, state.editor, state.coloring))
  verdict_line(state.editor)
  readout.show(state.editor.study.results)
  palette(state.editor)
  status_line(state)
  hints.line([
    ("Space", "paint"),
    ("x", "remove"),
    ("p", "pen"),
    ("b", "box"),
    ("r", "layer"),
    ("<>", "dam"),
    ("+-[]", "water"),
    ("u", "undo"),
    ("?", "help"),
  ])

  if ui.is_pressed(:char('f')) { state.question = :working }
  if ui.is_pressed(:char('s')) { state.ask_name_to_save() }
  if ui.is_pressed(:char('c')) { state.start_comparing(path) }
  if ui.is_pressed(:char('n')) { state.open(path, Design.on(:sand)) }
  ui.on_event(event => {
    state.act(keys.action_for(event) else return false)
    true
  })
}

fn title_line(state: App) {
  plan = state.editor.plan()
  ui.row(gap: 2, () => {
    ui.label(title(state), style: Style { bold: true }, width: :fill)
    if state.coloring is :heads { head_legend() }
    ui.label("reservoir {wording.level(plan.reservoir)} m")
    ui.label("tailwater {wording.level(plan.tailwater)} m")
  })
}

fn title(state: App) -> Text {
  if state.looks_unsaved() { return "Seepage (not saved)" }
  plan = state.editor.plan()
  matches = state.saved.value.filter(entry => entry.plan() == plan)
  if matches.last() is some(entry) { "Seepage: {entry.name}" } else { "Seepage" }
}

fn head_legend() {
  var runs: List<Run> = [Run { text: "head " }]
  for band in 0..10 {
    tile = tiles.head_band(band)
    runs.push(Run { text: "{tile.glyph}", style: Style { ..tile.style(), color: :white } })
  }

  runs.push(Run { text: " m" })
  ui.styled_text(runs, wraps: false)
}

// The picture leaves no row for a second line of hints, so they share the verdict's.
fn verdict_line(drawing: Editor) {
  ui.row(gap: 1, () => {
    readout.banner(drawing.study.results)
    hints.in_spare_room([
      ("f", "working"),
      ("s", "save"),
      ("c", "compare"),
      ("q", "quit"),
      ("v", "view"),
      ("n", "new"),
      ("arrows", "move"),
    ])
  })
}

fn palette(drawing: Editor) {
  var runs = List<Run>()
  for at, brush in keys.brushes {
    sample = Cell { soil: :sand }.painted(brush)
    tile = tiles.material(sample)
    runs.push(Run { text: "{tile.glyph}{tile.glyph}", style: tile.style() })
    runs.push(Run {
      text: "{at + 1} {sample.name()}",
      style: Style { reverse: brush == drawing.brush },
    })

    runs.push(Run { text: "  " })
  }

  runs.push(Run { text: tool_text(drawing), style: Style { color: :yellow, bold: true } })
  ui.styled_text(runs, wraps: false)
}

fn tool_text(drawing: Editor) -> Text {
  match drawing.tool {
    :single => ""
    :pen => "PEN DOWN"
    :box(corner) => {
      wide = ((corner.column - drawing.cursor.column).abs() + 1) * grid.cell_width
      deep = ((corner.row - drawing.cursor.row).abs() + 1) * grid.cell_height
      "BOX {wide}×{deep} m"
    }
  }
}

fn status_line(state: App) {
  if state.notice.is_empty() { return ui.label(cursor_text(state.editor)) }
  ui.label(state.notice, style: Style { color: :yellow })
}

// What a standpipe at the cursor would show.
fn cursor_text(drawing: Editor) -> Text {
  spot = drawing.cursor
  cell = drawing.plan().cells.at(spot)
  depth = spot.row * grid.cell_height + grid.cell_height / 2
  place = "At {spot.column * grid.cell_width} m, {depth} m deep: {cell.name()}"
  if cell.work is :wall { return "{place}, sealed" }
  head = drawing.study.settled.head(spot) else return "{place}, cut off from all water, no reading"
  pressure = design.water_weight * (head + F64(depth))
  "{place}, head {head.to_fixed(2)} m, pressure {pressure.to_fixed(1)} kPa"
}
