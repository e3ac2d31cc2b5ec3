// The seeds and positions that several tests rest on. If the deal or the computers' play changes,
// look for others that fit these descriptions.
import /src/players
import ./terminal { Terminal, start }

// The README's example, and the deal for most tests. The hands of its first round are:
//   seat 0: hill 6, brake 2, brake 3, loop 4
//   seat 1: drop 1, drop 3, hill 4, brake 3
//   seat 2: drop 4, hill 6, brake 4, loop 7
//   seat 3: drop 4, drop 5, loop 2, loop 5
// If you open with the hill or the brake 2, the computers add a brake 3, a drop 4 and a loop 2.
pub const example_deal = 7

// If you open with your drop 4, the computers add a hill 6, a brake 3 and a drop 4.
pub const quiet_round = 1

// In each of the first three rounds, the first seat's fourth card is a loop that needs more than
// the marble starts with.
pub const big_loops = 28

// With the keys that `play_at_random` presses, your last token goes when you have no cards.
pub const out_with_no_cards = 39

// If you follow the referee's advice, you win, and see screens that random keys seldom reach.
pub const eventful_win = 173

pub fn four_people() -> Terminal { start(example_deal, players.parse("Ann,Bob,Cleo,Dmitri")) }

// Returns the game that these keys lead to, with _ for Space and E for Enter.
pub fn replay(seed: Int, keys: Str) -> Terminal {
  var terminal = start(seed)
  _ = terminal.press(keys.replace("_", " ").replace("E", "\r"))
  terminal
}

// In round 10 you're out, and it's Max's turn, with hill 6, hill 8 and loop 5.
pub fn max_and_ada() -> Terminal {
  replay(8797, "2____E_1____E_2___E__3__E4___1___E__c_E1___c_E_______E_______E___")
}
