// The moves that the computers make in real games.
import /src/players { Players, solo }
import ./support/screen { energies_on, track_on }
import ./support/seeds { big_loops, example_deal, max_and_ada, replay }
import ./support/table { sit_down }

test "Max challenges three brakes, which none of his cards could follow" {
  var terminal = replay(34315, "2____E__1___3__E4___1____E_4_")
  expect terminal.screen().contains("Round 4") and terminal.screen().contains("Max is thinking")
  expect terminal.press(" ").contains("Max challenges Ada.")
  screen = terminal.press(" ")
  expect energies_on(screen) == "energy 6 4 1"
  expect screen.contains("Ada's brake needs 2, and the marble has only 1!")
  expect screen.contains("Ada built last, and loses a token.")
}

test "Max keeps his hills after a hill and two brakes" {
  var terminal = max_and_ada()
  expect track_on(terminal.screen()) == "hill ? brake ? brake ?"
  screen = terminal.press(" ")
  expect screen.contains("Max challenges Ada.") or screen.contains("Max adds a loop")
}

// Returns the track of each round, for people who follow the referee's advice.
fn tracks_of_game(seed: Int, seated: Players) -> List<Text> {
  var table = sit_down(seed, seated), tracks = List<Text>()
  while not table.referee.is_over() {
    table.follow_advice()
    if table.referee.phase is :settled { tracks.push(track_on(table.terminal.screen())) }
  }

  tracks
}

// The referee borrows the deals and the computers' choices, so it wouldn't notice a change in them.
test "a seed and the same moves give the game that they always have" {
  expect tracks_of_game(example_deal, solo) == [
    "hill 6 brake 3 drop 4 loop 2 brake 2 drop 1 brake 4 drop 4",
    "brake 3 loop 3 drop 2 loop 5",
    "hill 4 loop 3 drop 2 brake 1 drop 3 loop 4",
    "L5 B2 D4 B3 D4 B4 B2 D5 L5 D1 L4",
    "L5 B3 D4 L4 B1 D5 B4 D4 H4 L2",
    "brake 3 drop 2 loop 6 brake 2 loop 5",
    "brake 3 drop 4 brake 4 loop 4 loop 2 hill 4",
    "hill 6 brake 2 drop 5 brake 1 hill 2",
    "hill 4 brake 2 drop 4 brake 4 brake 3 drop 5 brake 2",
    "hill 4 loop 5 drop 5 loop 4",
    "brake 3 loop 2",
  ]

  expect tracks_of_game(big_loops, players.parse("Zed,Ann,Ada,Bob")) == [
    "loop 3 brake 3 drop 2 drop 4 loop 7 hill 2 loop 5 hill 6",
    "H4 B2 D3 B1 D4 D3 L5 H4 L2",
    "H4 D1 H2 B4 D5 H4 D2 B2 B3",
    "hill 4 brake 2 drop 3 brake 3 loop 2",
    "brake 1 hill 2 drop 1 loop 3 loop 4 drop 2",
    "hill 4 loop 2 drop 4 brake 3 drop 2 hill 2 loop 4 brake 1",
    "brake 2 loop 2 brake 4 drop 2 drop 3",
    "brake 3 brake 4 drop 5 loop 5 drop 2 hill 6",
    "hill 6 brake 2 brake 3",
    "loop 4 hill 4 loop 2 brake 1",
    "hill 2 drop 2 hill 6 drop 2 hill 8 loop 5",
  ]
}
