// The screen that sets the saved designs side by side, over a picture of the one that's selected.
import extra/term_ui as ui
import extra/tui { Style }
import ./app { App }
import ./entry { Entry }
import ./hints
import ./picture
import ./ranking { Group, Measure }
import ./verdict
import ./wording

const leading_columns: List<ui.TableColumn> = [
  ui.TableColumn { title: "Design" },
  ui.TableColumn { title: "Levels", width: :fixed(9), align: :right },
  ui.TableColumn { title: "Verdict", width: :fixed(8) },
]

const most_rows = 10

table units(group: Group) -> Str {
  :figures => "Leakage is in m³/day/m, uplift in kN/m and levels in m."
  :safety  => "Heave and sliding are factors of safety. Levels are in m."
}

pub fn show(edit state: App, path: Path) {
  entries = state.compared()
  ui.with_size((width, _) => lay_out(edit state, entries, width))
  take_keys(edit state, path, entries)
}

// The table takes the arrow keys itself, so this may move the selection.
fn lay_out(edit state: App, entries: [Entry], width: Size) {
  measures = state.group.measures
  ui.label("{units(state.group)} * marks the best.", style: Style { dim: true })

  // The table and the picture get only the rows that the lines around them leave.
  ui.with_size((_, rows) => {
    state.selected = select_in_table(entries, measures, state.selected, rows)
    shown = entries[state.selected]
    ui.canvas((edit frame) => picture.draw_study(edit frame, shown.study.value, state.coloring))
  })

  name = entries[state.selected].name
  is_cut = tui.display_width(name) > room_for_name(measures, width)
  lines_under_picture(if is_cut { name } else { none }, remarks(state.notice, entries))
  hints.line([
    ("↑↓", "select"),
    ("Enter", "open"),
    ("d", "delete"),
    ("e", "export"),
    ("f", state.group.other().title),
    ("v", "view"),
    ("Esc", "back"),
    ("q", "quit"),
  ])
}

fn take_keys(edit state: App, path: Path, entries: [Entry]) {
  chosen = entries[state.selected]
  if ui.is_pressed(:char('j')) { state.selected = min(state.selected + 1, entries.size - 1) }
  if ui.is_pressed(:char('k')) { state.selected = max(state.selected - 1, 0) }
  if ui.is_pressed(:char('f')) { state.group = state.group.other() }
  if ui.is_pressed(:char('e')) { state.ask_name_to_export() }
  if ui.is_pressed(:enter) { state.open(path, chosen.plan()) }
  if state.selected > 0 and ui.is_pressed(:char('d')) { state.question = :delete(chosen) }
  if ui.is_pressed(:escape) or ui.is_pressed(:char('c')) { state.stop_comparing() }
}

fn columns_for(measures: [Measure]) -> List<ui.TableColumn> {
  leading_columns + measures.map(measure => ui.TableColumn {
    title: measure.title,
    width: :fixed(measure.width),
    align: :right,
  })
}

// The name's column fills what the others leave, with a gap before each of those, and a scroll bar
// after the last.
fn room_for_name(measures: [Measure], table_width: Size) -> Int {
  taken = columns_for(measures)[1..].sum(column => {
    :fixed(width) = column.width else panic("only the name's column has no fixed width")
    1 + width
  })

  table_width - taken - 1
}

// Draws the table in at most `room` rows, and returns the row that's now selected.
fn select_in_table(entries: [Entry], measures: [Measure], selected: Size, room: Size) -> Size {
  columns = columns_for(measures)
  all_results = entries.map(entry => entry.study.results)
  height: ui.Length = :fixed(min(1 + min(entries.size, most_rows), room))
  ui.table_list("designs", columns, entries.size, selected, height: height, (row, column) => {
    entry = entries[row]
    match column {
      0 => ui.label(entry.name)
      1 => ui.label(levels(entry), align: :right)
      2 => verdict_cell(entry)
      else => {
        measure = measures[column - leading_columns.size]
        is_best = entries.size > 1 and measure.is_best(entry.study.results, all_results)
        text = "{if is_best { "*" } else { "" }}{measure.text_for(entry.study.results)}"
        ui.label(text, style: Style { color: if is_best { :green } else { :usual } }, align: :right)
      }
    }
  })
}

fn verdict_cell(entry: Entry) {
  given = verdict.of(entry.study.results) else return ui.label("")
  ui.label(wording.word(given.grade), style: Style { color: wording.color(given.grade) })
}

fn levels(entry: Entry) -> Text {
  "{wording.level(entry.plan().reservoir)}/{wording.level(entry.plan().tailwater)}"
}

// The name has no caption, so that it can be as wide as the terminal. With nothing to say there's a
// blank line, so that the picture doesn't jump when there is.
fn lines_under_picture(whole_name: Str?, said: [Str]) {
  if whole_name is not none or said.is_empty() {
    ui.label(whole_name else "", style: Style { bold: true })
  }

  for remark in said { ui.label(remark, style: Style { color: :yellow }) }
}

// A notice never hides the warning.
fn remarks(notice: Str, entries: [Entry]) -> List<Str> {
  if levels_differ(entries) {
    warning = "The water levels differ, so these figures aren't like for like."
    return if notice.is_empty() { [warning] } else { [warning, notice] }
  }

  if not notice.is_empty() { return [notice] }
  if entries.size == 1 {
    return ["No design is saved yet. Go back, and press s to save one."]
  }

  []
}

fn levels_differ(entries: [Entry]) -> Bool {
  first = entries[0].plan()
  entries.any(entry => {
    entry.plan().reservoir != first.reservoir or entry.plan().tailwater != first.tailwater
  })
}
