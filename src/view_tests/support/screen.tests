// Reads the parts of a screen of 80 by 24.

// Leaves out the picture of the track, the cards' borders and the spacing.
pub fn wording(screen: Str) -> List<Text> {
  screen.lines().filter_map(line => {
    var row = ""
    for char in line.chars {
      is_drawing = char is '⠁'..='⣿' | '┊' | '●' | '╭' | '─' | '╮' | '│' | '╰' | '╯'
      row.push_char(if is_drawing { ' ' } else { char })
    }

    if row.is_blank() { none } else { row.words().list().join(" ") }
  })
}

// Returns the labels under the track.
pub fn track_on(screen: Str) -> Text { wording(screen.lines()[13]).join("") }

// Returns the row above the commentary.
pub fn forecast_on(screen: Str) -> Text { screen.lines()[15].trim() }

// Returns the cards that are on show, such as "hill 6 brake 2".
pub fn hand_on(screen: Str) -> Text { wording(screen.lines()[20]).join("") }

pub fn is_covered_for(screen: Str, name: Str) -> Bool {
  screen.contains("{name}'s turn. Everyone else look away, then {name} presses s.")
    and hand_on(screen) == ""
    and not track_on(screen).bytes.any(byte => byte.is_digit())
}

// Returns this screen with the question in place of its row of keys.
pub fn with_question(screen: Str) -> Text {
  screen.replace(screen.lines()[23], " Quit this game?   [y] quit   [n] play on")
}
