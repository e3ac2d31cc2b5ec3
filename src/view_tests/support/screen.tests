// Reads the parts of a screen of 80 by 24.

// These aren't taken from board.stet, so that a test notices if a row moves.
const seats_row = 2
const bluffs_row = 3
pub const energy_row = 12
const label_row = 13
const forecast_row = 15
pub const consequence_row = 17
const card_row = 20
const keys_row = 23

// Leaves out the picture of the track, the cards' borders and the spacing.
pub fn wording(screen: Str) -> List<Text> {
  screen.lines().filter_map(line => {
    var row = ""
    for char in line.chars {
      is_drawing = char is '⠁'..='⣿' | '┊' | '●' | '╭' | '─' | '╮' | '│' | '╰' | '╯'
      row.push_char(if is_drawing { ' ' } else { char })
    }

    if row.is_blank() { none } else { row.words().list().join(" ") }
  })
}

fn wording_of_row(screen: Str, row: Size) -> Text { wording(screen.lines()[row]).join("") }

pub fn seats_on(screen: Str) -> Text { wording_of_row(screen, seats_row) }

pub fn bluffs_on(screen: Str) -> Text { wording_of_row(screen, bluffs_row) }

// Returns the energy at each joint, such as "energy 6 3 0".
pub fn energies_on(screen: Str) -> Text { wording_of_row(screen, energy_row) }

// Returns the labels under the track, such as "hill 6 brake ?".
pub fn track_on(screen: Str) -> Text { wording_of_row(screen, label_row) }

pub fn forecast_on(screen: Str) -> Text { screen.lines()[forecast_row].trim() }

// Returns the second line of the commentary.
pub fn consequence_on(screen: Str) -> Text { screen.lines()[consequence_row].trim() }

// Returns the cards that are on show, such as "hill 6 brake 2".
pub fn hand_on(screen: Str) -> Text { wording_of_row(screen, card_row) }

pub fn marble_column(screen: Str) -> Int {
  [column] = screen.lines().filter_map(line => line.char_list().find('●'))
    else panic("there isn't just one marble")
  column
}

pub fn is_covered_for(screen: Str, name: Str) -> Bool {
  screen.contains("{name}'s turn. Everyone else look away, then {name} presses s.")
    and hand_on(screen) == ""
    and not track_on(screen).bytes.any(byte => byte.is_digit())
}

// Returns this screen with the question in place of its row of keys.
pub fn with_question(screen: Str) -> Text {
  screen.replace(screen.lines()[keys_row], " Quit this game?   [y] quit   [n] play on")
}
