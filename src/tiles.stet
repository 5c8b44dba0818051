// How each part of the cross section looks. Everything has a pattern as well as a color, for
// terminals that show no colors.
import extra/tui { Color, Style }
import ./checks/exit_gradient { Risk }
import ./checks/grade { Grade }
import ./design { Cell, Level }
import ./field { Field }
import ./grid { Spot }
import ./wording

// One character of the picture.
pub data Tile { glyph: Char, ink: Color, paper: Color }

pub fn Tile.style(self) -> Style { Style { color: @ink, background: @paper } }

pub const line_color: Color = :rgb(170, 232, 255)
pub const selection_color: Color = :rgb(132, 64, 150)
const sky_color: Color = :rgb(18, 22, 30)
const water_color: Color = :rgb(38, 104, 176)
const concrete_color: Color = :rgb(176, 178, 182)

pub const concrete = Tile { glyph: '█', ink: concrete_color, paper: concrete_color }
pub const cursor = Tile { glyph: '+', ink: :rgb(0, 0, 0), paper: :rgb(255, 135, 235) }

const eighths = [' ', '▁', '▂', '▃', '▄', '▅', '▆', '▇', '█']

pub const row_cm = grid.cell_height * 100

// The character that is `story` rows above the ground, where `zoom` rows make a cell's height.
pub fn water(level: Level, story: Int, zoom: Int) -> Tile {
  filled = (level * zoom * 8 / row_cm - story * 8).clamp(0, 8)
  if filled == 8 {
    return Tile { glyph: '~', ink: :rgb(52, 120, 192), paper: water_color }
  }

  Tile { glyph: eighths[filled], ink: water_color, paper: sky_color }
}

// A bar in the dam's base, which is full for a head as high as the dam.
pub fn uplift(head: F64?) -> Tile {
  meters = head else return Tile { ..concrete, glyph: '?', ink: :rgb(0, 0, 0) }
  filled =
    (meters.round_to(2) * 100.0 * 8.0 / F64(design.dam_height_cm)).ceil().to_int_clamped(0, 8)
  Tile { ..concrete, glyph: eighths[filled], ink: :rgb(214, 96, 40) }
}

pub fn steepest_exit(risk: Risk) -> Tile {
  Tile { glyph: '▲', ink: :black, paper: wording.color(risk.grade) }
}

pub fn heave_mark(grade: Grade) -> Tile {
  Tile { glyph: '!', ink: :black, paper: wording.color(grade) }
}

// The soils' colors stay apart when they're rounded to a terminal's 256.
pub fn material(cell: Cell) -> Tile {
  match (cell.work, cell.soil) {
    (:wall, _) => Tile { glyph: '█', ink: :rgb(226, 228, 232), paper: :rgb(226, 228, 232) }
    (:drain, _) => Tile { glyph: '◎', ink: :rgb(220, 255, 235), paper: :rgb(16, 132, 96) }
    (:nothing, :gravel) => Tile { glyph: 'o', ink: :rgb(104, 104, 100), paper: :rgb(82, 82, 80) }
    (:nothing, :sand) => Tile { glyph: ' ', ink: :rgb(146, 112, 56), paper: :rgb(124, 92, 40) }
    (:nothing, :silt) => Tile { glyph: '-', ink: :rgb(112, 122, 40), paper: :rgb(74, 84, 24) }
    (:nothing, :clay) => Tile { glyph: '=', ink: :rgb(140, 60, 44), paper: :rgb(100, 32, 24) }
  }
}

// A color for each meter of head. Light and dark alternate, so that their edges read as contours.
const band_colors: [(u8, u8, u8); 10] = [
  (12, 20, 90),
  (24, 60, 140),
  (12, 84, 100),
  (20, 124, 124),
  (16, 88, 30),
  (88, 130, 30),
  (96, 84, 16),
  (150, 92, 24),
  (106, 36, 16),
  (166, 40, 40),
]

pub type Band = Int where 0 <= it < 10

// It shows its whole meters as a faint digit.
pub fn head_band(band: Band) -> Tile {
  (red, green, blue) = band_colors[band]
  Tile {
    glyph: Char(u8('0' + band)),
    ink: :rgb(red + 22, green + 22, blue + 22),
    paper: :rgb(red, green, blue),
  }
}

pub type Coloring = soils | heads

// A wall looks like a wall, and soil is crossed out exactly when it has no reading.
pub spec fn is_true_to(settled: Field, spot: Spot, glyph: Char) -> Bool {
  work = settled.plan.cells.at(spot).work
  (glyph == '█') == (work is :wall)
    and (glyph == '╳') == (work is :nothing and settled.head(spot) is none)
}

pub fn ground(settled: Field, spot: Spot, coloring: Coloring) -> Tile {
  claim is_true_to(settled, spot, result.glyph)

  cell = settled.plan.cells.at(spot)
  tile = material(cell)
  if cell.work is not :nothing { return tile }
  match (settled.head(spot), coloring) {
    (none, :soils) => Tile { glyph: '╳', ink: :rgb(10, 10, 12), paper: tile.paper }
    (none, :heads) => Tile { glyph: '╳', ink: :rgb(84, 84, 92), paper: :rgb(24, 24, 28) }
    (some(_), :soils) => tile
    // It's rounded as the cursor's reading is, so that still water is one even color.
    (some(head), :heads) => head_band(head.round_to(2).floor().to_int_clamped(0, 9))
  }
}
