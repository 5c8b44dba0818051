// The file that holds the saved designs. Several runs may share it.
import io
import ./design { Design }
import ./shelf { Shelf }

// The screen is frozen while this run waits for another to finish its save.
pub const time_to_wait = 5s

// A missing file is an empty shelf.
pub fn load(path: Path) -> Shelf {
  source = io.read(path) catch io.Error { reason: :missing, .. } { return Shelf.new() }
  Shelf.from_json(source)
}

// Does `Shelf.set` on what the file holds now, and returns what it then holds.
pub fn set(path: Path, name: Str, plan: Design?, expendable: Design?) -> Shelf {
  claim before Shelf.set(_, named, kept, given_up) {
    named == name and kept == plan and given_up == expendable
  }

  var latest = Shelf.new()
  io.update(path, wait: time_to_wait, source => {
    latest = if source is some(saved) { Shelf.from_json(saved) } else { Shelf.new() }
    latest.set(name, plan, expendable)
    latest.to_json().into_bytes()
  })

  latest
}
