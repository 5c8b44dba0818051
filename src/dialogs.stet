// The questions that are asked in a box over the screen.
import extra/term_ui as ui
import ./app { App }
import ./export_file
import ./help
import ./shelf_file
import ./working

pub fn show(edit state: App, path: Path) {
  // What's given up is the very design that the question was about.
  claim before shelf_file.set(_, name, plan, expendable) {
    match old state.question {
      some(:replace(had)) => expendable == had.value
      some(:delete(entry)) => name == entry.name and plan is none and expendable == entry.plan()
      else => expendable is none
    }
  }

  question = state.question else return
  match question {
    :name_to_save => if ask_name(edit state, "Save the design as", state.suggested_name()) {
      state.save(path, none)
    }
    :name_to_export => if ask_name(edit state, "Export to the file", export_file.default_name) {
      state.export(path)
    }
    :replace(had) => if confirm(
      edit state,
      "Replace",
      "A saved design is named {state.typed_name}.",
    ) {
      state.save(path, had.value)
    }
    :delete(entry) => if confirm(edit state, "Delete", "{entry.name} will be gone for good.") {
      state.delete(path, entry)
    }
    :help => if help.show() { state.question = none }
    :working => if working.show(state.editor.plan(), state.editor.study.results) {
      state.question = none
    }
    :quit => if confirm(edit state, "Quit", "This design isn't saved.") { ui.quit() }
  }
}

// Returns true when the user presses Enter. Esc closes the dialog.
fn ask_name(edit state: App, title: Str, placeholder: Str) -> Bool {
  var is_entered = false
  ui.dialog("name", title, () => {
    is_entered = ui.text_input("name", edit state.typed_name, placeholder: placeholder)
    if ui.is_pressed(:escape, help: "cancel") { state.question = none }
    ui.key_help()
  })

  is_entered
}

// Returns true when the user says yes. Either answer closes the dialog.
fn confirm(edit state: App, verb: Str, message: Str) -> Bool {
  claim if result { ui.is_pressed(key: :char('y')) returned true }

  var is_confirmed = false
  ui.dialog(verb, "{verb}?", () => {
    ui.text(message)
    is_confirmed = ui.is_pressed(:char('y'), help: verb.lower_ascii())
    if is_confirmed or ui.is_pressed(:char('n'), help: "go back") or ui.is_pressed(:escape) {
      state.question = none
    }

    ui.key_help()
  })

  is_confirmed
}
