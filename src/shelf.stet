// The saved designs, by name, and how they're written in a file. Results aren't saved, since they
// follow from the design.
import json { Json }
import ./design { Cell, Dam, Design, Level, Soil, Work }
import ./grid { Grid, Spot }

pub type Shelf { pub readonly designs: Map<Text, Design> = Map() }

pub fn Shelf.new() -> Shelf { Shelf {} }

// The name holds a design that the user hasn't agreed to lose. Another run may have put it there.
pub data Taken { by: Frozen<Design> }

// Saves a design under a name, or with none, deletes what is there. `expendable` is the design that
// the user has agreed to lose.
pub fn Shelf.set(edit self, name: Str, plan: Design?, expendable: Design?) {
  claim fails == ((old @designs).get(name) is some(had) and had != expendable and had != plan)
  claim if succeeds { @designs.get(name) == plan }
  claim every other, _ in @designs { other == name or (old @designs).has(other) }

  // No saved design is lost or changed, but for the one that the user gave up.
  claim every other, had in old @designs {
    @designs.get(other) == had or (other == name and had == expendable)
  }

  if @designs.get(name) is some(had) and had != expendable and had != plan {
    fail Taken { by: Frozen.of(had) }
  }

  if plan is some(kept) {
    @designs[name] = kept
  } else {
    @designs.retain((other, _) => other != name)
  }
}

// The ground is written as two pictures with a letter for each cell, so that a person can read it.
data SavedDesign {
  name: Text,
  reservoir_cm: Level,
  tailwater_cm: Level,
  dam: Dam,
  soils: Picture,
  works: Picture,
}

type PictureRow = Text where it.size == grid.columns, "needs a letter for each column"
type Picture = List<PictureRow> where it.size == grid.rows, "needs a line for each row"

data SavedShelf { designs: List<SavedDesign> }

SavedShelf is Json { is_saved = true }

table soil_letter(soil: Soil) -> u8 {
  :gravel => 'g'
  :sand   => 's'
  :silt   => 'm'
  :clay   => 'c'
}

table work_letter(work: Work) -> u8 {
  :nothing => '.'
  :wall    => '#'
  :drain   => 'd'
}

pub fn Shelf.to_json(self) -> Text {
  designs = @designs.map((name, plan) => SavedDesign {
    name,
    reservoir_cm: plan.reservoir,
    tailwater_cm: plan.tailwater,
    dam: plan.dam,
    soils: picture_of(spot => soil_letter(plan.cells.at(spot).soil)),
    works: picture_of(spot => work_letter(plan.cells.at(spot).work)),
  })

  json.pretty(json.encode(SavedShelf { designs })) + "\n"
}

fn picture_of(letter_at: fn(Spot) -> u8) -> Picture {
  var lines = List<PictureRow>()
  for row in 0..grid.rows {
    var line = ""
    for column in 0..grid.columns { line.push(letter_at(Spot { column, row })) }
    lines.push(line)
  }

  lines
}

pub data Damaged { reason: Text }

pub fn Shelf.from_json(source: [u8]) -> Shelf {
  saved = json.decode_saved<SavedShelf>(source) catch e { fail Damaged { reason: "{e}" } }
  var designs = Map<Text, Design>()
  for entry in saved.designs {
    if designs.has(entry.name) {
      fail Damaged { reason: "two designs are named {entry.name}" }
    }

    designs[entry.name] = entry.design()
      else fail Damaged { reason: "{entry.name} has an unknown letter" }
  }

  Shelf { designs }
}

fn SavedDesign.design(self) -> Design? {
  var cells = Grid.filled(Cell { soil: :sand })
  for spot in grid.all_spots {
    soil = try Soil.all.first_where(soil => soil_letter(soil) == @soils[spot.row][spot.column])
    work = try Work.all.first_where(work => work_letter(work) == @works[spot.row][spot.column])
    cells.set(spot, Cell { soil, work })
  }

  Design { cells, dam: @dam, reservoir: @reservoir_cm, tailwater: @tailwater_cm }
}
