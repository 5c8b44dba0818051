// The verdict and the two lines of results under the picture.
import extra/term_ui as ui
import extra/tui { Run, Style }
import ./checks/exit_gradient
import ./results { Figures, Gradient, Results }
import ./verdict
import ./wording

// It's a solid bar, so that it stands out even in a terminal with no colors.
pub fn banner(found: Results) {
  given = verdict.of(found) else return ui.label("No verdict", width: :fit)
  var text = wording.word(given.grade).upper_ascii()
  if not given.checks.is_empty() {
    text += ": " + given.checks.map(wording.check_name).join(", ")
  }

  style = Style { color: wording.color(given.grade), bold: true, reverse: true }
  ui.label(" {text} ", style: style, width: :fit)
}

pub fn show(found: Results) {
  flows = wording.flows(found.balance)
  figures = found.final else {
    ui.label("No figures can be given for this design.")
    ui.label("NOT FINAL: {flows} differ by over {wording.tolerance()}", style: Style {
      color: :red,
    })

    return
  }

  ui.styled_text(figure_runs(figures), wraps: false)
  ui.styled_text(
    runs: [
      Run { text: "FINAL", style: Style { color: :green } },
      Run { text: ": {flows} agree within {wording.tolerance()}" },
      Run { text: if figures.drain is none { "" } else { "  Into drains " } },
      strong(if figures.drain is none { "" } else { wording.gradient(figures.drain) }),
    ],
    wraps: false,
  )
}

fn figure_runs(figures: Figures) -> List<Run> {
  [
    Run { text: "Leakage " },
    strong(wording.amount(figures.leakage)),
    Run { text: " m³/day/m  Uplift " },
    strong(wording.uplift(figures.uplift)),
    Run { text: wording.uplift_unit(figures.uplift) },
  ] + exit_runs(figures.exit)
}

fn exit_runs(exit: Gradient?) -> List<Run> {
  if exit is none { return [Run { text: "  No exit gradient" }] }
  risk = exit_gradient.risk(exit)
  [
    Run { text: "  Exit gradient " },
    strong(wording.gradient(exit)),
    Run { text: " {wording.risk_note(risk)}", style: Style { color: wording.color(risk.grade) } },
  ]
}

fn strong(text: Str) -> Run { Run { text, style: Style { bold: true } } }
