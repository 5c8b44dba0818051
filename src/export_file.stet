// The file that the comparison is exported to.
import file_details { resolve_link }
import io
import system
import ./export
import ./shelf_file

pub const default_name = "comparison.csv"

// The file is the one that this run saves its designs in, even if it's missing or empty.
pub data OwnShelf {}

// The file holds something that an export would destroy, such as notes or other designs.
pub data NotAnExport {}

// Replaces the file whole, or fails. `name` is what the user typed, and may lead anywhere.
pub fn write(name: Str, contents: Str, shelf_path: Path) {
  claim if succeeds { io.update returned _ }

  path = system.any_path(system.decode_file_name(name.bytes))

  // This run's own file may be missing or empty now, but it's where the next design is saved.
  // `is_within` wouldn't follow a link to a file that's missing.
  if io.is_within(resolve_link(path), resolve_link(shelf_path)) { fail OwnShelf {} }

  // An update takes turns with other runs' saves, so none can come between the look and the write.
  io.update(path, wait: shelf_file.time_to_wait, had => replacement(had, contents))
}

// What to put in place of a file's bytes, which are none if it's missing.
fn replacement(had: [u8]?, contents: Str) -> List<u8> {
  // Nothing is replaced but an empty file, or one that begins with the export's headings.
  claim if succeeds and had is some(source) and not source.is_empty() {
    source.starts_with(
      "design,reservoir_m,tailwater_m,verdict,leakage_m3_day_m,uplift_kn_m,"
        + "exit_gradient,drain_gradient,heave,sliding,highest_safe_level_m"
    )
  }

  if had is some(source) and not source.is_empty() and not export.has_header(source) {
    fail NotAnExport {}
  }

  copy contents.bytes
}
