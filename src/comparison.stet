// The screen that sets the saved designs side by side, over a picture of the one that's selected.
import extra/term_ui as ui
import extra/tui { Style }
import ./app { App, Entry }
import ./hints
import ./picture
import ./ranking { Measure }
import ./verdict
import ./wording

const levels_width = 9
const verdict_width = 8

const leading_columns: List<ui.TableColumn> = [
  ui.TableColumn { title: "Design" },
  ui.TableColumn { title: "Levels", width: :fixed(levels_width), align: :right },
  ui.TableColumn { title: "Verdict", width: :fixed(verdict_width) },
]

const most_rows = 10

pub fn show(edit state: App, path: Path) {
  entries = state.compared()
  (measures, units, other_measures) = if state.is_comparing_safety {
    (
      ranking.safety_measures,
      "Heave and sliding are factors of safety. Levels are in m.",
      "figures",
    )
  } else {
    (ranking.flow_measures, "Leakage is in m³/day/m, uplift in kN/m and levels in m.", "safety")
  }

  ui.label("{units} * marks the best.", style: Style { dim: true })

  // The table and the picture get only the rows that the lines around them leave.
  var is_name_cut = false
  ui.with_size((columns, rows) => {
    state.selected = table_of(entries, measures, state.selected, rows)
    shown = entries[state.selected]
    is_name_cut = tui.display_width(shown.name) > room_for_name(measures, columns)
    ui.canvas((edit frame) => picture.draw_study(edit frame, shown.study.value, state.coloring))
  })

  chosen = entries[state.selected]
  lines_under_picture(if is_name_cut { chosen.name } else { "" }, remarks(state.notice, entries))
  hints.line([
    ("↑↓", "select"),
    ("Enter", "open"),
    ("d", "delete"),
    ("e", "export"),
    ("f", other_measures),
    ("v", "view"),
    ("Esc", "back"),
    ("q", "quit"),
  ])

  if ui.is_pressed(:char('j')) { state.selected = min(state.selected + 1, entries.size - 1) }
  if ui.is_pressed(:char('k')) { state.selected = max(state.selected - 1, 0) }
  if ui.is_pressed(:char('f')) { state.is_comparing_safety = not state.is_comparing_safety }
  if ui.is_pressed(:char('e')) { state.ask_where_to_export() }
  if ui.is_pressed(:enter) { state.open(path, chosen.plan()) }
  if state.selected > 0 and ui.is_pressed(:char('d')) { state.question = :delete(chosen) }
  if ui.is_pressed(:escape) or ui.is_pressed(:char('c')) { state.stop_comparing() }
}

fn table_of(entries: [Entry], measures: [Measure], selected: Size, room: Size) -> Size {
  columns = leading_columns + measures.map(measure => ui.TableColumn {
    title: measure.title,
    width: :fixed(measure.width),
    align: :right,
  })

  all_results = entries.map(entry => entry.study.results)
  height: ui.Length = :fixed(min(1 + min(entries.size, most_rows), room))
  ui.table_list("designs", columns, entries.size, selected, height: height, (row, column) => {
    entry = entries[row]
    match column {
      0 => ui.label(entry.name)
      1 => ui.label(levels(entry), align: :right)
      2 => verdict_cell(entry)
      else => {
        measure = measures[column - leading_columns.size]
        is_best = entries.size > 1 and measure.is_best(entry.study.results, all_results)
        text = "{if is_best { "*" } else { "" }}{measure.text_for(entry.study.results)}"
        ui.label(text, style: Style { color: if is_best { :green } else { :usual } }, align: :right)
      }
    }
  })
}

// What the other columns leave, with a gap before each, and a scroll bar after the last.
fn room_for_name(measures: [Measure], columns: Size) -> Int {
  widths = [levels_width, verdict_width] + measures.map(measure => Int(measure.width))
  columns - widths.sum(width => 1 + width) - 1
}

fn verdict_cell(entry: Entry) {
  given = verdict.of(entry.study.results) else return ui.label("")
  ui.label(wording.word(given.grade), style: Style { color: wording.color(given.grade) })
}

fn levels(entry: Entry) -> Text {
  "{wording.level(entry.plan().reservoir)}/{wording.level(entry.plan().tailwater)}"
}

// The name has no caption, so that it can be as wide as the terminal. With nothing to say there's a
// blank line, so that the picture doesn't jump when there is.
fn lines_under_picture(name: Str, said: [Str]) {
  if not name.is_empty() or said.is_empty() { ui.label(name, style: Style { bold: true }) }
  for remark in said { ui.label(remark, style: Style { color: :yellow }) }
}

// A notice never hides the warning.
fn remarks(notice: Str, entries: [Entry]) -> List<Str> {
  if entries.any(entry => levels(entry) != levels(entries[0])) {
    warning = "The water levels differ, so these figures aren't like for like."
    return if notice.is_empty() { [warning] } else { [warning, notice] }
  }

  if not notice.is_empty() { return [notice] }
  if entries.size == 1 {
    return ["No design is saved yet. Go back, and press s to save one."]
  }

  []
}
