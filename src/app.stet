// The state of the interface, and its dealings with the file of saved designs.
import io
import unicode
import ./design { Design }
import ./editor { Action, Editor }
import ./field
import ./results { Results }
import ./shelf { Shelf }
import ./shelf_file
import ./tiles { Coloring }

// A saved design, with its results.
pub data Entry { name: Text, plan: Design, results: Results }

// What a dialog is asking.
pub type Question =
  | name_to_save
  | replace(Frozen<Design>)  // this design, which has the name that was typed
  | quit

pub data App {
  editor: Editor = Editor.new(Design.sample()),
  coloring: Coloring = :soils,
  // What the file held when it was last read or written.
  saved: Frozen<List<Entry>> = Frozen.of([]),
  typed_name: Text = "",
  question: Question? = none,
  // A message about the last key, which the next one clears.
  notice: Text = "",
}

pub fn App.new(saved: Shelf) -> App { App { saved: entries_of(saved) } }

fn entries_of(saved: Shelf) -> Frozen<List<Entry>> {
  Frozen.of(saved.designs.map((name, plan) => {
    Entry { name, plan, results: results.measure(field.settle(plan)) }
  }))
}

pub fn App.act(edit self, action: Action) {
  @notice.clear()
  @editor.apply(action) catch refusal { @notice = refusal.message }
}

pub fn App.switch_coloring(edit self) {
  @coloring = if @coloring is :soils { :heads } else { :soils }
}

pub fn App.has_unsaved_work(self) -> Bool {
  plan = @editor.plan()
  plan != Design.sample() and not @saved.value.any(entry => entry.plan == plan)
}

pub fn App.ask_for_name(edit self) {
  @typed_name.clear()
  @question = :name_to_save
}

// What the design is saved as if no name is typed.
pub fn App.suggested_name(self) -> Text {
  var number = @saved.value.size + 1
  while @saved.value.any(entry => entry.name == "design {number}") { number += 1 }
  "design {number}"
}

// `expendable` is the design of the same name that the user has agreed to replace.
pub fn App.save(edit self, path: Path, expendable: Design?) {
  @question = none
  typed = Text(unicode.trim(@typed_name))
  @typed_name = if typed.is_empty() { @suggested_name() } else { typed }
  latest = shelf_file.set(path, @typed_name, @editor.plan(), expendable) catch e {
    match e {
      shelf.Taken(taken) => @question = :replace(taken.by)
      shelf.Damaged(damage) => @notice = "Not saved, as the file is damaged: {damage.reason}"
      io.Error(problem) => @notice = "Not saved: {problem}"
    }

    return
  }

  @saved = entries_of(latest)
  @notice = "Saved as {@typed_name}."
}
