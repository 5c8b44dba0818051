// What the trainee draws: the ground, what is buried in it, the dam and the water on each side.
import ./grid { Column, Grid, Spot }

// Permeability is in meters a second.
pub table Soil | permeability: F64 {
  gravel       | 1e-3
  sand         | 1e-4
  silt         | 1e-6
  clay         | 1e-8
}

// What is buried in a cell.
pub type Work = nothing | wall | drain

// A cell keeps its soil under a wall or a drain, so that taking those out brings the soil back.
pub data Cell { soil: Soil, work: Work = :nothing }

// A drain is a trench of gravel with a pipe along its middle.
pub fn Cell.permeability(self) -> F64 {
  match @work {
    :nothing => @soil.permeability
    :wall => 0.0
    :drain => Soil.gravel.permeability
  }
}

pub type Brush = soil(Soil) | work(Work)

pub fn Cell.painted(self, brush: Brush) -> Cell {
  match brush {
    :soil(soil) => Cell { ..self, soil }
    :work(work) => Cell { ..self, work }
  }
}

pub fn Cell.name(self) -> Str {
  if @work is :nothing { @soil.name } else { @work.name }
}

pub const water_weight = 9.81  // kN for each m³

pub const dam_height_cm = 1000

// The height of a water's surface above the ground, in centimeters.
pub type Level = Int where 0 <= it <= dam_height_cm

// The keys move a water by this much. The highest safe level is sought in the same steps, so that
// the user can set the reservoir to it.
pub const level_step_cm = 50

// The first and last columns that the dam stands on. Each water has at least a column of bed.
pub data Dam { heel: Column, toe: Column } where 0 < heel <= toe < grid.columns - 1

pub type Water = reservoir | tailwater

pub data Design { cells: Grid<Cell>, dam: Dam, reservoir: Level, tailwater: Level }

// A dam on one soil, with nothing buried.
pub fn Design.on(soil: Soil) -> Design {
  Design {
    cells: Grid.filled(Cell { soil }),
    dam: Dam { heel: 28, toe: 47 },
    reservoir: 800,
    tailwater: 100,
  }
}

// What the program opens with: sand over silt, and a short wall under the heel.
pub fn Design.sample() -> Design {
  var design = Design.on(:sand)
  design.paint(Spot.at(0, 10), Spot.at(grid.columns - 1, grid.rows - 1), :soil(:silt))
  design.paint(Spot.at(29, 0), Spot.at(29, 3), :work(:wall))
  design
}

pub fn Design.is_wall(self, spot: Spot) -> Bool { @cells.at(spot).work is :wall }

pub fn Design.is_drain(self, spot: Spot) -> Bool { @cells.at(spot).work is :drain }

// The water that stands on a column of ground, or none under the dam.
pub fn Dam.water_over(self, column: Column) -> Water? {
  if column < @heel { :reservoir } else if column > @toe { :tailwater } else { none }
}

// Paints the rectangle that has these opposite corners.
pub fn Design.paint(edit self, corner: Spot, opposite: Spot, brush: Brush) {
  for spot in grid.box(corner, opposite) { @cells.set(spot, @cells.at(spot).painted(brush)) }
}

// In meters above the ground.
pub fn Design.level_of(self, water: Water) -> F64 {
  F64(if water is :reservoir { @reservoir } else { @tailwater }) / 100.0
}

// How many meters the reservoir is above the tailwater. It's negative if it's below.
pub fn Design.fall(self) -> F64 { F64(@reservoir - @tailwater) / 100.0 }

test "taking a wall out brings back the soil that was painted around it" {
  spot = Spot.at(5, 5)
  var design = Design.on(:sand)
  design.paint(spot, spot, :work(:wall))
  design.paint(Spot.at(0, 5), Spot.at(9, 5), :soil(:clay))
  expect design.is_wall(spot)

  design.paint(spot, spot, :work(:nothing))
  expect design.cells.at(spot) == Cell { soil: :clay }
  expect design.cells.at(Spot.at(10, 5)) == Cell { soil: :sand }
}
