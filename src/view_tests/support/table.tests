// Plays a game on a terminal and with the referee at once, and checks that they agree.
import random
import /src/playback
import /src/players { Players, solo }
import /src/referee { Referee }
import ./screen { wording }
import ./terminal { Terminal, start }

pub data Table { terminal: Terminal, referee: Referee, transcript: Text = "" }

pub fn sit_down(seed: Int, seated: Players = solo) -> Table {
  Table {
    terminal: start(seed, seated),
    referee: Referee.new(seed, seated.map(player => player.name)),
  }
}

// The referee knows every size, and works out for itself what each computer may see. So a leak to
// the screen changes the wording, and a leak to a computer changes the play.
pub fn Table.press(edit self, keys: Str) {
  for key in keys.chars {
    @referee.press("{key}")
    screen = @terminal.press("{key}")
    expect wording(screen) == @referee.screen()
    expect @terminal.highlights() == @referee.highlights()
    @transcript.add(screen)
  }
}

// Presses the one key that the referee advises, to move the game on.
pub fn Table.follow_advice(edit self) { @press(@referee.advice()) }

pub fn Table.play_to_end(edit self) {
  while not @referee.is_over() { @follow_advice() }
}

// Presses these keys over and over, or with none, follows the referee's advice.
pub fn Table.play_until_n_is_allowed(edit self, keys: Str? = none) {
  while not @referee.can_start_again() {
    if keys is some(repeated) { @press(repeated) } else { @follow_advice() }
  }
}

// Waits for the marble, and checks each frame on the way.
pub fn Table.watch_run(edit self) {
  var screens = List<Text>(), screen = @terminal.screen()
  while screen.contains("[space] hurry") {
    screens.push(wording(screen).join("\n"))
    screen = @terminal.wait(playback.tick)
  }

  screens.dedup()
  expect screens == @referee.screens_of_run()
}

// Any four of these, in any order, are one to four people.
pub fn random_seats(edit rng: random.Rng) -> Players {
  var names: List<Text> = ["Ada", "Max", "Zed", "Al", "Alf", "Margaret", "Jennifer"]
  rng.shuffle(edit names)
  players.parse(names[..4].join(","))
}

// Plays a game with random seats, and calls `check` before each key and at the end.
pub fn at_every_moment(seed: Int, check: fn(Terminal, Referee)) {
  var rng = random.new(seed)
  var table = sit_down(seed, random_seats(edit rng))
  loop {
    check(table.terminal, table.referee)
    if table.referee.is_over() { return }
    table.follow_advice()
  }
}
