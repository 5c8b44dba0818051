// The state of the interface, and its dealings with the file of saved designs.
import io
import unicode
import ./design { Design }
import ./editor { Action, Editor }
import ./entry { Entry }
import ./export
import ./export_file
import ./ranking { Group }
import ./shelf { Shelf }
import ./shelf_file
import ./study { Study }
import ./tiles { Coloring }
import ./wording

// What a dialog is asking or showing.
pub type Question =
  | name_to_save
  | name_to_export
  | replace(Frozen<Design>)  // this design, which has the name that was typed
  | delete(Entry)
  | help
  | working
  | quit

pub data App {
  editor: Editor = Editor.new(Design.sample()),
  coloring: Coloring = :soils,
  // What the file held when it was last read or written.
  saved: Frozen<List<Entry>> = Frozen.of([]),
  is_comparing: Bool = false,
  group: Group = :figures,  // the measures that are compared
  selected: Size = 0,       // a position in `compared()`
  // What has been typed in answer to each of the two questions that ask for a name.
  design_name: Text = "",
  export_name: Text = "",
  question: Question? = none,
  // A message about the last thing that the user did.
  notice: Text = "",
}

pub fn App.new(saved: Shelf) -> App { App { saved: entries_of(saved) } }

fn entries_of(saved: Shelf) -> Frozen<List<Entry>> {
  Frozen.of(saved.designs.map((name, plan) => Entry { name, study: Frozen.of(Study.of(plan)) }))
}

pub fn App.act(edit self, action: Action) {
  @notice.clear()
  @editor.apply(action) catch refusal { @notice = refusal.message }
}

pub fn App.switch_coloring(edit self) {
  @notice.clear()
  @coloring = if @coloring is :soils { :heads } else { :soils }
}

fn App.is_untouched(self) -> Bool {
  @editor.plan() == Design.sample() or @editor.plan() == Design.on(:sand)
}

// This goes by the file as it was last seen. Before dropping the design, ask `would_lose_work`.
pub fn App.looks_unsaved(self) -> Bool {
  not @is_untouched() and not @saved.value.any(entry => entry.plan() == @editor.plan())
}

// Whether the board has the only copy of its design. It reads the file again to find out.
pub fn App.would_lose_work(edit self, path: Path) -> Bool {
  if @is_untouched() { return false }
  @notice.clear()
  is_readable = @reload(path)
  not is_readable or @looks_unsaved()
}

pub fn App.ask_name_to_save(edit self) {
  @design_name.clear()
  @question = :name_to_save
}

// What the design is saved as if no name is typed.
pub fn App.suggested_name(self) -> Text {
  var number = @saved.value.size + 1
  while @saved.value.any(entry => entry.name == "design {number}") { number += 1 }
  "design {number}"
}

// `expendable` is the design of the same name that the user has agreed to replace.
pub fn App.save(edit self, path: Path, expendable: Design?) {
  @question = none
  typed = Text(unicode.trim(@design_name))
  @design_name = if typed.is_empty() { @suggested_name() } else { typed }
  latest = shelf_file.set(path, @design_name, @editor.plan(), expendable) catch e {
    match e {
      shelf.Taken(taken) => @question = :replace(taken.by)
      shelf.Damaged(damage) => @notice = "Not saved, as the file is damaged: {damage.reason}"
      io.Error(problem) => @notice = "Not saved: {wording.file_error(problem)}"
    }

    return
  }

  @saved = entries_of(latest)
  @notice = "Saved as {@design_name}."
}

// The design that's being drawn, and then those that are saved.
pub fn App.compared(self) -> List<Entry> {
  [Entry { name: "(being drawn)", study: @editor.study }] + @saved.value
}

pub fn App.start_comparing(edit self, path: Path) {
  (@is_comparing, @group, @selected) = (true, :figures, 0)
  @notice.clear()
  _ = @reload(path)
}

pub fn App.stop_comparing(edit self) {
  @is_comparing = false
  @notice.clear()
}

// Another run may have saved or deleted a design. Returns false if the file can't be read.
fn App.reload(edit self, path: Path) -> Bool {
  latest = shelf_file.load(path) catch e {
    @notice = match e {
      shelf.Damaged(damage) => "The file is damaged: {damage.reason}"
      io.Error(problem) => "Can't read the file: {wording.file_error(problem)}"
    }

    return false
  }

  @saved = entries_of(latest)
  true
}

// Puts a design on the drawing board. Undo brings back the one that was there.
pub fn App.open(edit self, path: Path, plan: Design) {
  @stop_comparing()
  if plan != @editor.plan() and @would_lose_work(path) {
    @notice = "The last design wasn't saved. Press u to bring it back."
  }

  @editor.open(plan)
}

pub fn App.delete(edit self, path: Path, entry: Entry) {
  latest = shelf_file.set(path, entry.name, none, entry.plan()) catch e {
    @notice = match e {
      shelf.Taken(_) => "Not deleted, as another run has just changed it."
      shelf.Damaged(damage) => "Not deleted, as the file is damaged: {damage.reason}"
      io.Error(problem) => "Not deleted: {wording.file_error(problem)}"
    }

    if e is shelf.Taken(_) { _ = @reload(path) }
    return
  }

  @saved = entries_of(latest)
  @notice = "Deleted {entry.name}."
}

// The last export's message is cleared, so that it can't be taken for this one's.
pub fn App.ask_name_to_export(edit self) {
  @notice.clear()
  @export_name.clear()
  @question = :name_to_export
}

// It doesn't read the designs again, since the export has to match what's on the screen.
pub fn App.export(edit self, shelf_path: Path) {
  // What's written is the whole comparison, and it says "Exported" just when that succeeded.
  claim before export_file.write(_, contents, _) { contents == export.to_csv(old @compared()) }
  claim @notice.starts_with("Exported") == (export_file.write returned _)

  // Exporting isn't saving, and leaves the comparison as it was.
  claim identical(self, App { ..old self, question: none, notice: @notice })

  @question = none
  typed = unicode.trim(@export_name)
  name = if typed.is_empty() { export_file.default_name } else { typed }
  entries = @compared()
  export_file.write(name, export.to_csv(entries), shelf_path) catch e {
    @notice = match e {
      export_file.OwnShelf(_) => "Not exported: that file is for saved designs ({name})"
      export_file.NotAnExport(_) => "Not exported: that file isn't an earlier export ({name})"
      io.Error(problem) => "Not exported: {wording.file_error(problem)}"
    }

    return
  }

  @notice = "Exported {entries.size} {if entries.size == 1 { "row" } else { "rows" }} to {name}."
}
