import ./sketches { painted, walled }

const sand = Design.on(:sand)

// The cursor starts at (47, 0), with the wall's brush.
fn after(actions: [Action]) -> Editor {
  var editor = Editor.new(sand)
  for action in actions { editor.apply(action) }
  editor
}

test "one cell is painted and removed" {
  expect after([:move(:bottom), :paint]).plan() == walled(sand, (47, 1), (47, 1))
  expect after([:move(:bottom), :paint, :remove]).plan() == sand
}

test "the pen paints every cell that the cursor passes, until it's lifted" {
  editor = after([:toggle_pen, :leap(:bottom), :move(:bottom), :toggle_pen, :move(:bottom)])
  expect editor.plan() == walled(sand, (47, 0), (47, 4))
}

test "the pen doesn't bring back a cell that was undone or removed, as it leaves" {
  taken_back: Action = each(:undo, :remove)
  editor = after([:toggle_pen, :move(:bottom), taken_back, :move(:top)])
  expect editor.plan() == walled(sand, (47, 0), (47, 0))
}

test "a drain that's drawn on from a wall's end leaves the wall whole" {
  editor = after([:toggle_pen, :leap(:bottom), :choose(:work(:drain)), :move(:right)])
  expect editor.plan() == painted(walled(sand, (47, 0), (47, 3)), (48, 3), (48, 3), :work(:drain))
}

test "after anything, a move paints just the cells that it enters, and only with the pen down" (
  actions: [Action; 3],
  side: Side,
  brush: Brush,
) {
  var editor = after([:toggle_pen])
  for action in actions {
    editor.apply(action) catch _ {}
  }

  editor.apply(:choose(brush))

  var expected = copy editor.plan()
  start = editor.cursor
  editor.apply(each(Action.move(side), Action.leap(side)))
  for spot in grid.box(start, editor.cursor) {
    if spot != start and editor.tool is :pen { expected.paint(spot, spot, brush) }
  }

  expect editor.plan() == expected
}

test "a box is painted once, unless it's canceled" {
  editor = after([:choose(:soil(:clay)), :toggle_box, :leap(:left), :move(:bottom), :paint])
  expect editor.plan() == painted(sand, (39, 0), (47, 1), :soil(:clay)) and editor.tool is :single
  expect after([:toggle_box, :leap(:left), :cancel, :paint]).plan()
    == walled(sand, (39, 0), (39, 0))
}

test "a layer runs from end to end, around the walls" {
  editor = after([:paint, :choose(:soil(:silt)), :toggle_box, :move(:bottom), :paint_layer])
  expect editor.plan() == walled(painted(sand, (0, 0), (75, 1), :soil(:silt)), (47, 0), (47, 0))
}

test "the cursor stops at the edges" {
  expect after(List.filled(9, Action.leap(:right)) + [:move(:top)]).cursor == Spot.at(75, 0)
}

test "the levels stay between the ground and the crest" {
  var editor =
    after(List.filled(4, Action.raise(:reservoir)) + List.filled(2, Action.lower(:tailwater)))
  expect editor.apply(:raise(:reservoir)) fails Refusal.over_the_crest
  expect editor.apply(:lower(:tailwater)) fails Refusal.under_the_ground
  expect editor.plan() == Design { ..sand, reservoir: 1000, tailwater: 0 }
}

test "the dam's ends follow the cursor, where they can" {
  expect after([:leap(:right), :set_toe, :set_heel]).plan().dam == Dam { heel: 55, toe: 55 }
  expect after([:move(:right), :set_heel]) fails Refusal.toe_before_heel
  expect after(List.filled(6, Action.leap(:left)) + [:set_heel]) fails Refusal.no_bed
  expect after(List.filled(6, Action.leap(:right)) + [:set_toe]) fails Refusal.no_bed
}

test "whatever is done, the results are final and belong to the design" (actions: List<Action>) {
  var editor = Editor.new(Design.sample())
  for action in actions {
    editor.apply(action) catch _ {}
  }

  fresh = Study.of(editor.plan())
  expect editor.study.results.final is not none
  expect editor.study.results.final == fresh.results.final and editor.study.lines == fresh.lines
}

test "painting that changes nothing leaves nothing to undo" {
  expect after([:paint, :paint, :undo]).plan() == sand
  expect after([:remove, :undo]) fails Refusal.nothing_to_undo
}

test "a new change ends what could be redone" {
  expect after([:paint, :undo, :raise(:reservoir), :redo]) fails Refusal.nothing_to_redo
}

test "undo goes back through every design, and redo comes forward again" (actions: List<Action>) {
  var editor = Editor.new(sand), seen: List<Design> = [sand]
  for action in actions {
    if action is :undo | :redo { continue }
    editor.apply(action) catch _ {}
    if seen.last() != editor.plan() { seen.push(editor.plan()) }
  }

  for plan in reverse seen[..seen.size - 1] {
    editor.apply(:undo)
    expect editor.plan() == plan
  }

  for plan in seen[1..] {
    editor.apply(:redo)
    expect editor.plan() == plan
  }
}
