// What each key does to the design.
import extra/tui { Event }
import ./design { Brush }
import ./editor { Action }
import ./grid { Side }

// Each brush is chosen by its number, counting from 1.
pub const brushes: [Brush; 6] = [
  :soil(:gravel),
  :soil(:sand),
  :soil(:silt),
  :soil(:clay),
  :work(:wall),
  :work(:drain),
]

pub fn action_for(event: Event) -> Action? {
  match event {
    :key(:char(letter), :plain) => letter_action(letter)
    :key(:enter, :plain) => :paint
    :key(:delete | :backspace, :plain) => :remove
    :key(:escape, :plain) => :cancel
    :key(arrow, :plain) => :move(try arrow_side(arrow))
    :key(arrow, :shift) => :leap(try arrow_side(arrow))
    else => none
  }
}

table arrow_side(key: tui.Key) -> Side? {
  :left  => :left
  :down  => :bottom
  :up    => :top
  :right => :right
  else   => none
}

fn letter_action(letter: Char) -> Action? {
  match letter {
    'h' => :move(:left)
    'j' => :move(:bottom)
    'k' => :move(:top)
    'l' => :move(:right)
    'H' => :leap(:left)
    'J' => :leap(:bottom)
    'K' => :leap(:top)
    'L' => :leap(:right)
    '1'..='9' => :choose(try brushes.get(Int(letter) - Int('1')))
    ' ' => :paint
    'x' => :remove
    'r' => :paint_layer
    'p' => :toggle_pen
    'b' => :toggle_box
    'u' => :undo
    'U' => :redo
    '+' | '=' => :raise(:reservoir)
    '-' => :lower(:reservoir)
    ']' => :raise(:tailwater)
    '[' => :lower(:tailwater)
    '<' => :set_heel
    '>' => :set_toe
    else => none
  }
}
