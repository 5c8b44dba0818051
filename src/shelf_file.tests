import sim
import system { FakeDisk }
import tasks

with Fs, Disk, FileInfo, FileControl = FakeDisk.new()

const path: Path = "designs.json"
const sand = Design.on(:sand)
const clay = Design.on(:clay)

fn try_to_save(name: Str, plan: Design) -> Bool {
  _ = set(path, name, plan, none) catch _ { return false }
  true
}

test "runs that save at the same time keep each other's designs" {
  attempts: List<(Text, Design)> = [("a", sand), ("b", sand), ("b", clay)]
  outcomes = simulate(() => tasks.map(attempts, ((name, plan)) => try_to_save(name, plan)))

  saved = load(path)
  for at, (name, plan) in attempts {
    if outcomes[at] { expect saved.designs.get(name) == plan }
  }
}

test "with nothing failing, only the second save to one name is refused" {
  attempts: List<(Text, Design)> = [("a", sand), ("b", sand), ("b", clay)]
  outcomes = tasks.map(attempts, ((name, plan)) => try_to_save(name, plan))
  expect outcomes[0] and outcomes[1] != outcomes[2] and load(path).designs.size == 2
}

test "a crash or a power cut loses no design that was saved" {
  _ = set(path, "first", sand, none)
  is_saved = simulate(() => sim.with_crashes(() => try_to_save("second", clay)))
  Disk.restart(Sim.below(9))

  saved = load(path)
  expect saved.designs.get("first") == sand
  if is_saved { expect saved.designs.get("second") == clay }
}

test "a file that was damaged since it was loaded is left alone" {
  Fs.files["designs.json"] = copy "notes".bytes
  expect set(path, "a", sand, none) fails shelf.Damaged { .. }
  expect Fs.files["designs.json"] == "notes"
}
