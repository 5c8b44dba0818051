import ./sketches { painted, scribble, walled }

const sand = Design.on(:sand)
const clay = Design.on(:clay)

fn shelf_of(entries: [(Str, Design)]) -> Shelf {
  var saved = Shelf.new()
  for (name, plan) in entries { saved.set(name, plan, none) }
  saved
}

test "a design is replaced or deleted only by one who knows what's there" {
  var saved = shelf_of([("a", sand), ("b", sand), ("c", clay)])
  expect saved.set("a", clay, none) fails Taken { .. }
  expect saved.set("a", none, clay) fails Taken { .. }

  saved.set("b", clay, sand)
  saved.set("a", none, sand)
  expect saved.designs.keys() == ["b", "c"] and saved.designs.get("b") == clay
}

test "what is written reads back, in order" (name: Text, first: u64, second: u64) {
  saved = shelf_of([("z{name}", scribble(first)), ("a", scribble(second))])
  read_back = Shelf.from_json(saved.to_json())
  expect read_back.designs.entry_list() == saved.designs.entry_list()
}

// A round trip would pass if the reader and the writer changed together, and so changed the designs
// that people have saved already.
const earlier_file: [u8] = embed "saved_by_an_earlier_run.json"

test "a file that an earlier run saved means the same design, and is written the same" {
  var plan = Design { ..sand, dam: Dam { heel: 20, toe: 44 }, reservoir: 950, tailwater: 50 }
  plan = painted(plan, (0, 0), (2, 0), :soil(:gravel))
  plan = painted(plan, (0, 10), (75, 11), :soil(:silt))
  plan = painted(plan, (70, 11), (75, 11), :soil(:clay))
  plan = painted(walled(plan, (20, 0), (20, 1)), (50, 2), (51, 2), :work(:drain))

  saved = shelf_of([("quay é", plan)])
  expect Shelf.from_json(earlier_file).designs == saved.designs
  expect saved.to_json().bytes == earlier_file
}

test "a damaged file is refused" {
  good = shelf_of([("a", Design.sample()), ("b", clay)]).to_json()
  (from, to) = each(
    (`"b"`, `"a"`),
    ("#", "?"),
    ("#", "##"),
    (".#", "é"),
    ("800", "1001"),
    ("47", "75"),
    ("28", "48"),
    (`"name"`, `"later": 1, "name"`),
    ("]", ""),
  )

  expect Shelf.from_json(good.replace(from, to)) fails Damaged { .. }
}
