// Fine lines for a terminal, which has braille characters of two dots by four.
import ./flow_lines { Point }

const dots_across = 2
const dots_down = 4
const blank = 0x2800

// Unicode's bit for each dot, by row and then column.
const bits: [[u8; dots_across]; dots_down] = [
  [0x01, 0x08],
  [0x02, 0x10],
  [0x04, 0x20],
  [0x40, 0x80],
]

// The dots of one character that lie on the straight line between two places, where the character
// runs from (0, 0) to (1, 1). The line gets one dot for each row or column of dots that it passes.
pub fn stroke(from: Point, to: Point) -> u8 {
  (wide, tall) = (to.x - from.x, to.y - from.y)
  var dots: u8 = 0
  if wide.abs() * F64(dots_across) > tall.abs() * F64(dots_down) {
    for column in 0..dots_across {
      part = (middle_of(column, dots_across) - from.x) / wide
      if 0.0 <= part <= 1.0 and dot_at(from.y + tall * part, dots_down) is some(row) {
        dots |= bits[row][column]
      }
    }
  } else if tall != 0.0 {
    for row in 0..dots_down {
      part = (middle_of(row, dots_down) - from.y) / tall
      if 0.0 <= part <= 1.0 and dot_at(from.x + wide * part, dots_across) is some(column) {
        dots |= bits[row][column]
      }
    }
  }

  dots
}

fn middle_of(dot: Int, count: Int) -> F64 { (F64(dot) + 0.5) / F64(count) }

// It's none outside the character.
fn dot_at(place: F64, count: Int) -> Int? {
  if place == 1.0 { count - 1 } else { (place * F64(count)).floor().to_int(0, count - 1) }
}

pub fn glyph(dots: u8) -> Char {
  claim result is '\u{2800}'..='⣿'

  Char.of(blank + u32(dots)) else panic("braille is a whole block")
}

expect glyph(stroke(Point { x: 0.0, y: 0.0 }, Point { x: 0.0, y: 1.0 })) == '⡇'
expect glyph(stroke(Point { x: 0.0, y: 1.0 }, Point { x: 1.0, y: 1.0 })) == '⣀'
expect glyph(stroke(Point { x: 0.0, y: 0.0 }, Point { x: 1.0, y: 1.0 })) == '⢣'
expect stroke(Point { x: 1.5, y: 0.0 }, Point { x: 1.5, y: 1.0 }) == 0
