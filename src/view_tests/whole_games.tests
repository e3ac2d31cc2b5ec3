// Games that are played to their end, nearly all of them beside the referee.
import random
import /src/players { Players, solo }
import ./support/screen { energy_row, track_on, wording }
import ./support/seeds { eventful_win, example_deal, out_with_no_cards, quiet_round }
import ./support/table { random_seats, sit_down }
import ./support/terminal { start, thinking_time }

const random_keys: List<Text> = ["1", "2", "3", "4", "5", "c", " ", " ", " ", " ", "\r"]

fn play_at_random(seed: Int, seated: Players = solo) {
  var table = sit_down(seed, seated), rng = random.new(seed)
  while not table.referee.is_over() { table.press(random_keys[rng.below(random_keys.size)]) }

  // A finished game stays on the screen until someone asks for another.
  table.press("1c \rn")
}

test "every word on the screen agrees with a referee, whatever is pressed" (seed: Int) {
  set_time_limit(120s)
  play_at_random(seed)
}

test "the referee agrees when your last token goes with no cards in hand" {
  play_at_random(out_with_no_cards)
}

test "the referee agrees wherever one person and the computers sit" {
  names = each("Ann,Zed,Max,Ada", "Zed,Ann,Ada,Max", "Max,Ada,Ann,Zed", "Ada,Zed,Max,Ann")
  play_at_random(each(quiet_round, out_with_no_cards), players.parse(names))
}

test "the referee agrees when a long name has to be cut" {
  play_at_random(
    out_with_no_cards,
    players.parse(each("Margaret,Ada,Max,Zed", "Ada,Max,Zed,Margaret")),
  )
}

test "the referee agrees whoever sits where, whatever is pressed or interrupted" (seed: Int) {
  set_time_limit(120s)
  var rng = random.new(seed)
  var table = sit_down(seed, random_seats(edit rng))
  keys = random_keys + ["s", "s", "s", "h", "h"]
  while not table.referee.is_over() {
    if rng.below(20) > 0 {
      // Most keys do nothing at any one time, so half of them are chosen to move the game on.
      key = if rng.below(2) == 0 { table.referee.advice() } else { keys[rng.below(keys.size)] }
      table.press(key)
    } else {
      table.referee.look_away()
      screen = table.terminal.interrupt(if rng.below(2) == 0 { :rules } else { :small_terminal })
      expect wording(screen) == table.referee.screen()
    }

    if not table.referee.can_start_again() and rng.below(20) == 0 { table.press("n") }
  }

  table.press("s1c \rns")
}

test "the referee agrees on the screens that random keys seldom reach" {
  var table = sit_down(eventful_win)
  table.play_to_end()
  for rare in ["You win the game!", "no pieces left", "L? ", "with 0 to spare", "has only 0"] {
    expect table.transcript.contains(rare)
  }
}

test "a game goes on by itself between a person's moves, and no frame spoils a run" {
  // You win one of these games, and watch the end of another. Two people share the third.
  (seed, seated, ending) = each(
    (eventful_win, solo, "You win the game!"),
    (2, solo, "You're out, and watching."),
    (example_deal, players.parse("Zed,Ann,Ada,Bob"), " wins the game!"),
  )
  var table = sit_down(seed, seated)
  while not table.referee.is_over() {
    key = table.referee.advice()
    if key != " " {
      table.press(key)
      continue
    }

    if table.referee.phase is :rolling {
      table.watch_run()
    } else {
      expect wording(table.terminal.wait(thinking_time - 1ms)) == table.referee.screen()
      _ = table.terminal.wait(1ms)
    }

    table.referee.press(" ")
    expect wording(table.terminal.screen()) == table.referee.screen()
  }

  expect table.terminal.screen().contains(ending)
}

test "any keys play a game to its end, without showing another player's sizes" (seed: Int) {
  var terminal = start(seed), rng = random.new(seed)
  while terminal.state.stage() is not :game_over {
    screen = terminal.press(["1", "2", "3", "4", "c", " ", " ", "\r"][rng.below(8)])
    if terminal.state.display().showdown is none {
      others = terminal.state.display().seen.track.count(seen => seen.builder != 0)
      expect track_on(screen).count("?") == others
      expect screen.lines()[energy_row].trim() == "energy  6"
    }
  }

  expect terminal.press("\r").contains("the game!")
  expect terminal.press("n").contains("Round 1\n")
}
