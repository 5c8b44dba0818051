// The design that is being drawn, and all that the user can do to it. It knows nothing about keys
// or the screen.
import ./design { Brush, Dam, Design, Level, Water, level_step_cm }
import ./grid { Side, Spot }
import ./study { Study }

pub type Action =
  | move(Side)
  | leap(Side)  // move several cells
  | choose(Brush)
  | paint   // the cell at the cursor, or the box that's marked
  | remove  // the walls and drains there
  | paint_layer
  | toggle_pen
  | toggle_box
  | cancel
  | raise(Water)
  | lower(Water)
  | set_heel
  | set_toe
  | undo
  | redo

pub type Tool =
  | single
  | pen        // paints wherever the cursor goes
  | box(Spot)  // one corner is marked, and the cursor is the other

// The state is copied for each key, so what's large in it is frozen.
pub type Editor {
  pub readonly study: Frozen<Study>,
  pub readonly cursor: Spot = Spot.at(47, 0),
  pub readonly brush: Brush = :work(:wall),
  pub readonly tool: Tool = :single,
  // The designs that undo and redo lead to, the nearest last.
  past: List<Frozen<Design>> = [],
  future: List<Frozen<Design>> = [],
}

pub fn Editor.new(plan: Design) -> Editor { Editor { study: Frozen.of(Study.of(plan)) } }

pub fn Editor.plan(self) -> read Design { @study.settled.plan }

// The corner of the selection that is opposite the cursor.
pub fn Editor.anchor(self) -> Spot {
  if @tool is :box(corner) { corner } else { @cursor }
}

// Why an action did nothing.
pub table Refusal  | message: Str {
  no_bed           | "Each water needs a bed, so the dam can't reach the end of the section."
  toe_before_heel  | "The dam's heel has to be upstream of its toe."
  over_the_crest   | "The water can't be higher than the dam."
  under_the_ground | "The water can't be lower than the ground."
  nothing_to_undo  | "There's nothing to undo."
  nothing_to_redo  | "There's nothing to redo."
}

pub fn Editor.apply(edit self, action: Action) {
  match action {
    :move(side) => @move(side, 1)
    :leap(side) => @move(side, if side.across == 0 { 3 } else { 8 })
    :choose(brush) => @brush = brush
    :paint => @paint_selection(@brush)
    :remove => @paint_selection(:work(:nothing))
    :paint_layer => @paint_layer()
    :toggle_pen => @toggle_pen()
    :toggle_box => @tool = if @tool is :box(_) { :single } else { :box(@cursor) }
    :cancel => @tool = :single
    :raise(water) => @shift_level(water, level_step_cm)
    :lower(water) => @shift_level(water, -level_step_cm)
    :set_heel => @set_dam(@cursor.column, @plan().dam.toe)
    :set_toe => @set_dam(@plan().dam.heel, @cursor.column)
    :undo => @undo()
    :redo => @redo()
  }
}

// The pen is lifted, so that the next move doesn't draw on the new design.
pub fn Editor.open(edit self, plan: Design) {
  @tool = :single
  @change_to(plan)
}

// Every change to the design comes through here, so any of them can be undone.
fn Editor.change_to(edit self, plan: Design) {
  if plan == @plan() { return }
  @past.push(Frozen.of(@plan()))
  @future.clear()
  @study_anew(plan)
}

fn Editor.study_anew(edit self, plan: Design) { @study = Frozen.of(Study.of(plan)) }

fn Editor.undo(edit self) {
  earlier = @past.pop() else fail Refusal.nothing_to_undo
  @future.push(Frozen.of(@plan()))
  @study_anew(earlier.value)
}

fn Editor.redo(edit self) {
  later = @future.pop() else fail Refusal.nothing_to_redo
  @past.push(Frozen.of(@plan()))
  @study_anew(later.value)
}

// The cursor stops at the edge of the ground. The pen paints only the cells that it enters.
fn Editor.move(edit self, side: Side, cells: Size) {
  first = @cursor.neighbor(side) else return
  for _ in 0..cells { @cursor = @cursor.neighbor(side) else break }
  if @tool is :pen { @paint(first, @cursor, @brush) }
}

fn Editor.toggle_pen(edit self) {
  @tool = if @tool is :pen { :single } else { :pen }
  if @tool is :pen { @paint(@cursor, @cursor, @brush) }
}

fn Editor.paint_selection(edit self, brush: Brush) {
  @paint(@anchor(), @cursor, brush)
  if @tool is :box(_) { @tool = :single }
}

// Paints the selected rows from end to end.
fn Editor.paint_layer(edit self) {
  @paint(Spot.at(0, @anchor().row), Spot.at(grid.columns - 1, @cursor.row), @brush)
  if @tool is :box(_) { @tool = :single }
}

fn Editor.paint(edit self, corner: Spot, opposite: Spot, brush: Brush) {
  var plan = copy @plan()
  plan.paint(corner, opposite, brush)
  @change_to(plan)
}

fn Editor.shift_level(edit self, water: Water, change_cm: Int) {
  var plan = copy @plan()
  edit level = if water is :reservoir { plan.reservoir } else { plan.tailwater }
  level = Level.of(level + change_cm) else {
    fail if change_cm > 0 { Refusal.over_the_crest } else { Refusal.under_the_ground }
  }

  @change_to(plan)
}

fn Editor.set_dam(edit self, heel: grid.Column, toe: grid.Column) {
  if heel == 0 or toe == grid.columns - 1 { fail Refusal.no_bed }
  if toe < heel { fail Refusal.toe_before_heel }
  @change_to(Design { ..@plan(), dam: Dam { heel, toe } })
}
