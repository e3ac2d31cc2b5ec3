// Who sits in each seat.
import extra/tui { Color }
import ./computer { Temperament }
import ./seats { Seat }

pub const human: Seat = 0

// A name has three letters, so that it fits under the narrowest piece.
pub data Player { name: Str, color: Color, temperament: Temperament? }

pub table player(seat: Seat) -> Player {
  0 => Player { name: "You", color: :cyan, temperament: none }
  1 => Player { name: "Ada", color: :yellow, temperament: :careful }
  2 => Player { name: "Max", color: :magenta, temperament: :brash }
  3 => Player { name: "Zed", color: :green, temperament: :jumpy }
}
