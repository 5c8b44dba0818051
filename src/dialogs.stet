// The questions that are asked in a box over the screen.
import extra/term_ui as ui
import ./app { App, Question }
import ./export_file
import ./help
import ./shelf_file
import ./working

pub fn show(edit state: App, path: Path) {
  // What's given up is the very design that the question was about.
  claim before shelf_file.set(_, name, plan, expendable) {
    match old state.question {
      some(:replace(had)) => expendable == had.value
      some(:delete(entry)) => name == entry.name and plan is none and expendable == entry.plan()
      else => expendable is none
    }
  }

  question = state.question else return
  match question {
    :name_to_save => {
      suggested = state.suggested_name()
      if ask_name(edit state.question, edit state.design_name, "Save the design as", suggested) {
        state.save(path, none)
      }
    }
    :name_to_export => {
      suggested = export_file.default_name
      if ask_name(edit state.question, edit state.export_name, "Export to the file", suggested) {
        state.export(path)
      }
    }
    :replace(had) => if confirm(
      edit state,
      "Replace",
      "A saved design is named {state.design_name}.",
    ) {
      state.save(path, had.value)
    }
    :delete(entry) => if confirm(edit state, "Delete", "{entry.name} will be gone for good.") {
      state.delete(path, entry)
    }
    :help => if help.show() { state.question = none }
    :working => if working.show(state.editor.plan(), state.editor.study.results) {
      state.question = none
    }
    :quit => if confirm(edit state, "Quit", "This design isn't saved.") { ui.quit() }
  }
}

// Returns true when the user presses Enter. Esc closes the dialog.
fn ask_name(edit question: Question?, edit typed: Text, title: Str, placeholder: Str) -> Bool {
  var is_entered = false
  ui.dialog("name", title, () => {
    is_entered = ui.text_input("name", edit typed, placeholder: placeholder)
    if ui.is_pressed(:escape, help: "cancel") { question = none }
    ui.key_help()
  })

  is_entered
}

// Returns true when the user says yes. Either answer closes the dialog.
fn confirm(edit state: App, verb: Str, message: Str) -> Bool {
  claim if result { ui.is_pressed(key: :char('y')) returned true }

  var is_confirmed = false
  ui.dialog(verb, "{verb}?", () => {
    ui.text(message)
    is_confirmed = ui.is_pressed(:char('y'), help: verb.lower_ascii())
    if is_confirmed or ui.is_pressed(:char('n'), help: "go back") or ui.is_pressed(:escape) {
      state.question = none
    }

    ui.key_help()
  })

  is_confirmed
}
