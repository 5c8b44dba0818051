// A line that says what some keys do.
import extra/term_ui as ui
import extra/tui { Run, Style }

pub fn line(keys: [(Str, Str)]) { ui.styled_text(runs_for(keys), wraps: false) }

// Fills the rest of a row with as many of the first keys as fit whole.
pub fn in_spare_room(keys: [(Str, Str)]) {
  ui.with_size(height: :fixed(1), (columns, _) => {
    var shown = keys.size
    while runs_for(keys[..shown]).sum(run => run.text.char_count()) > columns { shown -= 1 }
    ui.styled_text(runs_for(keys[..shown]), wraps: false, align: :right)
  })
}

fn runs_for(keys: [(Str, Str)]) -> List<Run> {
  var runs = List<Run>()
  for (key, purpose) in keys {
    runs.push(Run { text: key, style: Style { color: :cyan } })
    runs.push(Run { text: " {purpose}  ", style: Style { dim: true } })
  }

  tui.trim_row_end(edit runs)
  runs
}
