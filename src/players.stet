// Who sits in each seat.
import extra/tui { Color }
import ./computer { Temperament }
import ./seats { Seat, Tokens, seat_count }

// Only a computer has a temperament.
pub data Player { name: Text, temperament: Temperament? = none }

pub type Players = [Player; seat_count]

const you = Player { name: "You" }

const computers = [
  Player { name: "Ada", temperament: :careful },
  Player { name: "Max", temperament: :brash },
  Player { name: "Zed", temperament: :jumpy },
]

pub const solo: Players = [you, computers[0], computers[1], computers[2]]

pub fn Player.is_you(self) -> Bool { self == you }

pub fn Player.is_person(self) -> Bool { @temperament is none }

// Returns the seats of the people who still have tokens.
pub fn people_in(players: Players, tokens: Tokens) -> List<Seat> {
  var found = List<Seat>()
  for seat in 0..seat_count {
    if players[seat].is_person() and tokens[seat] > 0 { found.push(seat) }
  }

  found
}

pub table color(seat: Seat) -> Color {
  0 => :cyan
  1 => :yellow
  2 => :magenta
  3 => :green
}

const longest_name = 8

// A name may be cut this short on the screen, so these letters have to tell the players apart.
const shortest_cut = 3

pub table Refusal | reason: LogLine {
  not_four        | "--seats needs exactly four names, with commas between them"
  empty           | "--seats has an empty name"
  not_letters     | "--seats has a name that isn't all English letters"
  too_long        | "--seats has a name of more than eight letters"
  you             | "--seats can't have the name \"You\""
  alike           | "--seats has two names with the same first three letters"
}

// Returns as much of the name as fits in this many columns.
pub fn Player.name_within(self, columns: Size) -> Str {
  require columns >= shortest_cut

  @name.first_bytes(columns)
}

// Reads names in playing order, such as "Ann,Ada,Bob,Zed".
pub fn parse(names: Str) -> Players {
  [first, second, third, fourth] = names.split(',').list() else fail Refusal.not_four
  seated: Players = [named(first), named(second), named(third), named(fourth)]
  starts = Set.of(seated.map(player => player.name.first_bytes(shortest_cut).lower_ascii()))
  if starts.size < seat_count { fail Refusal.alike }
  seated
}

fn named(name: Str) -> Player {
  if name.is_empty() { fail Refusal.empty }
  if not name.bytes.all(byte => byte.is_letter()) { fail Refusal.not_letters }
  if name.size > longest_name { fail Refusal.too_long }
  if name.equals_no_case_ascii(you.name) { fail Refusal.you }
  computers.first_where(known => known.name.equals_no_case_ascii(name)) else Player { name }
}
