// What the screen shows, and what each key does.
import extra/term_ui as ui
import extra/tui { Style }
import ./app { App }
import ./picture
import ./readout

// This runs again after every key, so it changes the state only inside a handler.
pub fn show(edit state: App) {
  title_line(state)
  ui.canvas(
    height: :fixed(picture.height),
    (edit frame) => picture.draw(edit frame, state.study.value),
  )
  readout.show(state.study.results)
  ui.spacer()
  if ui.is_pressed(:char('q'), help: "quit") { ui.quit() }
  ui.key_help()
}

fn title_line(state: App) {
  reservoir = state.plan().level_of(:reservoir).to_fixed(1)
  tailwater = state.plan().level_of(:tailwater).to_fixed(1)
  ui.row(gap: 2, () => {
    ui.label("Seepage", style: Style { bold: true }, width: :fill)
    ui.label("reservoir {reservoir} m")
    ui.label("tailwater {tailwater} m")
  })
}
