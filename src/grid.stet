// The grid that the ground is cut into. A cell has the shape of a terminal's character, so the
// picture is true to scale.

pub const columns = 76
pub const rows = 12

// In meters.
pub const cell_width = 1
pub const cell_height = 2

// Column 0 is the upstream end, and row 0 is just under the surface.
pub type Column = Int where 0 <= it < columns
pub type Row = Int where 0 <= it < rows

pub data Spot { column: Column, row: Row }

pub fn Spot.at(column: Column, row: Row) -> Spot { Spot { column, row } }

// Cells are numbered a column at a time, so that neighbors' numbers differ by at most `rows`.
pub fn Spot.number(self) -> Size { @column * rows + @row }

pub spec fn Spot.comes_before(self, column: Int, row: Int) -> Bool {
  @column < column or (@column == column and @row < row)
}

// A cell's four faces, clockwise. Water passes only through faces and never through a corner, which
// is why a wall that runs on a slant is as tight as an upright one.
pub table Side | across: Int | down: Int {
  top          | 0           | -1
  right        | 1           | 0
  bottom       | 0           | 1
  left         | -1          | 0
}

// The side that is so many quarter turns further clockwise.
pub fn Side.turned(self, turns: Size) -> Side { Side.all[(Int(self) + turns) % 4] }

// In meters.
pub fn Side.length(self) -> F64 {
  F64(if @across == 0 { cell_width } else { cell_height })
}

pub fn Side.distance_from_middle(self) -> F64 {
  F64(if @across == 0 { cell_height } else { cell_width }) / 2.0
}

// The cell on the other side of a face, or none at the edge of the grid.
pub fn Spot.neighbor(self, side: Side) -> Spot? {
  claim if result is some(next) { share_a_face(self, next) }

  Spot { column: try Column.of(@column + side.across), row: try Row.of(@row + side.down) }
}

pub spec fn share_a_face(a: Spot, b: Spot) -> Bool {
  (a.column - b.column).abs() + (a.row - b.row).abs() == 1
}

// A value for each cell.
pub type Grid<T> { cells: [[T; rows]; columns] }

pub fn Grid.filled<T: Plain>(value: T) -> Grid<T> { Grid { cells: [[value; rows]; columns] } }

pub fn Grid.at<T: Plain>(self, spot: Spot) -> T { @cells[spot.column][spot.row] }

pub fn Grid.set<T: Plain>(edit self, spot: Spot, value: T) { @cells[spot.column][spot.row] = value }

// The cells of the rectangle that has these opposite corners, a column at a time.
pub fn box(a: Spot, b: Spot) -> List<Spot> {
  var spots = List<Spot>()
  for column in min(a.column, b.column)..=max(a.column, b.column) {
    for row in min(a.row, b.row)..=max(a.row, b.row) { spots.push(Spot { column, row }) }
  }

  spots
}

pub const all_spots: List<Spot> = box(Spot.at(0, 0), Spot.at(columns - 1, rows - 1))

expect box(Spot.at(3, 1), Spot.at(2, 1)) == [Spot.at(2, 1), Spot.at(3, 1)]
expect all_spots.size == columns * rows
