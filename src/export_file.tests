import file_details
import sim
import system { FakeDisk }
import tasks
import ./design { Design }
import ./shelf { Shelf }
import ./sketches { first_line }

with Fs, Disk, FileInfo, FileControl = FakeDisk.new()

const own: Path = "designs.json"
const other: Path = "other.json"
const sand = Design.on(:sand)

const old_export: Text = "{first_line}\nold"
const longer_export: Text = "{first_line}\na longer export"

fn try_to_write(name: Str, contents: Str) -> Bool {
  write(name, contents, own) catch _ { return false }
  true
}

fn try_to_save(path: Path) -> Bool {
  _ = shelf_file.set(path, "a", sand, none) catch _ { return false }
  true
}

test "a name is used as typed, from the working folder" {
  io.make_folders("reports")
  (name, place) = each(
    ("toe wall", "/here/toe wall"),
    ("./é.csv", "/here/é.csv"),
    ("designs.json.csv", "/here/designs.json.csv"),
    ("reports/designs.json", "/here/reports/designs.json"),
    ("../a.csv", "/a.csv"),
    ("/tmp/a.csv", "/tmp/a.csv"),
  )

  write(name, "new", own)
  expect io.read_text(system.any_path(place)) == "new"
}

test "an empty file or an earlier export is replaced whole" {
  io.save("a.csv", each("", first_line, longer_export, longer_export.replace("\n", "\r\n")))
  write("a.csv", "new", own)
  expect Fs.files["a.csv"] == "new" and io.list_names(".") == ["a.csv"]
}

test "any other file is left as it is, however much it's like one of those" {
  had = each(
    "\n",
    "a longer export",
    `design,"a ""reservoir_cm"" b"`,
    `{"designs": []}`,
    `{"notes": 1}`,
    first_line.trim_suffix("m"),
    first_line.upper_ascii(),
    "{first_line},my notes\n",
    " {old_export}",
    "\u{feff}{old_export}",
  )

  io.save("a.csv", had)
  expect write("a.csv", "new", own) fails NotAnExport {}
  expect Fs.files["a.csv"] == had and io.list_names(".") == ["a.csv"]
}

// Puts bytes in place of a stretch of a file. Either may be empty.
data Splice { at: u8, removed: u8, added: List<u8> }

fn Splice.applied_to(self, source: [u8]) -> List<u8> {
  from = @at % (source.size + 1)
  concat([source[..from], @added, source[min(from + @removed, source.size)..]])
}

test "however a file was edited, it's replaced just if it's empty or the headings are its first line" (
  splice: Splice,
) {
  expect try_to_save(other)
  original = each("", first_line, "{first_line}\na,1\n", "{first_line}\r\n", io.read_text(other))
  had = splice.applied_to(original)
  Fs.files["a.csv"] = had

  may_go = had.is_empty() or had.cut('\n').0.cut('\r').0 == first_line
  expect try_to_write("a.csv", "new") == may_go
  expect Fs.files["a.csv"] == if may_go { copy "new".bytes } else { had }
}

test "no folder is made, and none is replaced" {
  expect write("reports/a.csv", "new", own) fails io.Error { reason: :missing, .. }
  expect write("reports/", "new", own) fails io.Error { .. }
  expect write(".", "new", own) fails io.Error { reason: :invalid, .. }
  expect io.list_names(".").is_empty()

  io.make_folders("reports")
  expect write("reports", "new", own) fails io.Error { reason: :is_folder, .. }
}

test "a full disk leaves the last export" {
  write("a.csv", old_export, own)
  Fs.free_bytes = 2
  expect write("a.csv", longer_export, own) fails io.Error { reason: :full, .. }
  expect Fs.files["a.csv"] == old_export and io.list_names(".") == ["a.csv"]
}

test "this run's file of designs is refused by any name, whatever it holds" {
  io.make_folders("reports")
  file_details.make_symlink(own, "link")
  had = each(none, some(Shelf.new().to_json()), some("notes"), some(""), some(old_export))
  if had is some(text) { io.save(own, text) }

  name =
    each("designs.json", "./designs.json", "reports/../designs.json", "/here/designs.json", "link")
  expect write(name, "new", own) fails OwnShelf {}
  expect write(name, "new", "link") fails OwnShelf {}
  expect Fs.files.get("designs.json")?.utf8() == had
}

test "another file of designs is refused, even if it's damaged" {
  expect try_to_save(other)
  good = io.read_text(other)
  had = each(good, good.replace("800", "1001"), good[..good.size / 2])
  io.save(other, had)
  expect write("other.json", "new", own) fails NotAnExport {}
  expect io.read_text(other) == had
}

test "a design that another run saves at the same time is never exported over" {
  (is_saved, is_written) =
    simulate(() => tasks.all(() => try_to_save(other), () => try_to_write("other.json", "new")))
  if is_saved { expect shelf_file.load(other).designs.get("a") == sand }
  if is_written { expect Fs.files["other.json"] == "new" }
}

test "runs that export at the same time leave one whole file" {
  exports: List<Text> = [old_export, longer_export]
  expect tasks.map(exports, contents => try_to_write("a.csv", contents)) == [true, true]
  expect exports.has(io.read_text("a.csv"))
}

test "through a crash or a power cut the file is whole, and it's the new one if that was written" {
  write("a.csv", old_export, own)
  is_written = simulate(() => sim.with_crashes(() => try_to_write("a.csv", longer_export)))
  Disk.restart(Sim.below(9))

  kept = io.read_text("a.csv")
  expect kept == longer_export or (kept == old_export and not is_written)
}
