// A line that says what some keys do.
import extra/term_ui as ui
import extra/tui { Run, Style }

pub fn line(keys: [(Str, Str)]) {
  var runs = List<Run>()
  for (key, purpose) in keys {
    runs.push(Run { text: key, style: Style { color: :cyan } })
    runs.push(Run { text: " {purpose}  ", style: Style { dim: true } })
  }

  tui.trim_row_end(edit runs)
  ui.styled_text(runs, wraps: false)
}
