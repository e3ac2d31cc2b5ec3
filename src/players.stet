// Who sits in each seat.
import extra/tui { Color }
import ./computer { Temperament }
import ./seats { Seat, seat_count }

pub const human: Seat = 0

// Only a computer has a temperament.
pub data Player { name: Text, temperament: Temperament? = none }

pub type Players = [Player; seat_count]

const you = Player { name: "You" }

const computers = [
  Player { name: "Ada", temperament: :careful },
  Player { name: "Max", temperament: :brash },
  Player { name: "Zed", temperament: :jumpy },
]

pub const solo: Players = [you, computers[0], computers[1], computers[2]]

pub fn Player.is_you(self) -> Bool { self == you }

pub table color(seat: Seat) -> Color {
  0 => :cyan
  1 => :yellow
  2 => :magenta
  3 => :green
}
