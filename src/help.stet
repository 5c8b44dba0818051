// The page that explains the keys and the picture.
import extra/term_ui as ui
import extra/tui { Run, Style }

const topics: List<(Text, Text)> = [
  ("arrows hjkl", "Move the cursor. With Shift, it leaps."),
  ("1 to 6", "Choose a soil, a sealed wall, or a drain to the tailwater."),
  ("Space  x", "Paint at the cursor. Remove a wall or a drain."),
  ("p", "Put the pen down, to paint as you move, or lift it."),
  ("b", "Mark a corner. Move, then Space, x or r. Esc lets go."),
  ("r", "Paint a layer from end to end."),
  ("+ -  ] [", "Raise or lower the reservoir, and the tailwater."),
  ("< >", "Bring the dam's heel or toe to the cursor."),
  ("u U  n  q", "Undo, redo. Start again on plain sand. Quit."),
  ("v", "Color the ground by its soil, or by its head."),
  ("f", "Show the working. In the comparison, swap the figures."),
  ("s  c  e", "Save. Compare and open designs. In the comparison, export it."),
  ("verdict", "The worst of three checks: exit gradient, heave and sliding."),
  ("safe level", "The highest that the reservoir can be with a safe verdict."),
  ("⠉⠒⠤⣀", "Each line stands for an eighth of the leakage."),
  ("▆▅▃▂", "The bars in the dam's base show the push on it."),
  ("▲", "The steepest exit. Water lifts soil at a gradient of 1."),
  ("!", "The column where heave is worst, if it isn't safe."),
  ("╳  ?", "Cut off from all water. A + after the uplift means that"),
  ("", "it leaves out the part of the base marked with ?."),
  ("head", "How far above the ground water would rise in a pipe."),
]

// Returns true when the user closes it.
pub fn show() -> Bool {
  var is_closed = false
  ui.dialog("help", "Help", width: :fixed(78), () => {
    for (key, meaning) in topics {
      ui.styled_text(
        [Run { text: key.pad_end(13), style: Style { color: :cyan } }, Run { text: meaning }],
        wraps: false,
      )
    }

    is_closed = ui.is_pressed(:escape, help: "close")
      or ui.is_pressed(:char('?'))
      or ui.is_pressed(:char('q'))
    ui.key_help()
  })

  is_closed
}
