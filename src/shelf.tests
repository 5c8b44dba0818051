import ./sketches { scribble }

const sand = Design.on(:sand)
const clay = Design.on(:clay)

fn shelf_of(entries: [(Str, Design)]) -> Shelf {
  var saved = Shelf.new()
  for (name, plan) in entries { saved.set(name, plan, none) }
  saved
}

test "a design is replaced or deleted only by one who knows what's there" {
  var saved = shelf_of([("a", sand), ("b", sand), ("c", clay)])
  expect saved.set("a", clay, none) fails Taken { .. }
  expect saved.set("a", none, clay) fails Taken { .. }

  saved.set("b", clay, sand)
  saved.set("a", none, sand)
  expect saved.designs.keys() == ["b", "c"] and saved.designs.get("b") == clay
}

test "what is written reads back, in order" (name: Text, first: u64, second: u64) {
  saved = shelf_of([("z{name}", scribble(first)), ("a", scribble(second))])
  read_back = Shelf.from_json(saved.to_json())
  expect read_back.designs.entry_list() == saved.designs.entry_list()
}

test "a damaged file is refused" {
  good = shelf_of([("a", Design.sample()), ("b", clay)]).to_json()
  (from, to) = each(
    (`"b"`, `"a"`),
    ("#", "?"),
    ("#", "##"),
    (".#", "é"),
    ("800", "1001"),
    ("47", "75"),
    ("28", "48"),
    (`"name"`, `"later": 1, "name"`),
    ("]", ""),
  )

  expect Shelf.from_json(good.replace(from, to)) fails Damaged { .. }
}
