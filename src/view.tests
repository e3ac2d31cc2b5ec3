import random
import ./players { Players, solo }
import ./view_tests/support/screen {
  consequence_row, energies_on, energy_row, hand_on, is_covered_for, seats_on, track_on,
  with_question, wording,
}
import ./view_tests/support/seeds { eventful_win, example_deal, out_with_no_cards, quiet_round }
import ./view_tests/support/table { at_every_moment, random_seats, sit_down }
import ./view_tests/support/terminal { start }

test "a card goes from the hand to the track, and the computers follow one at a time" {
  var terminal = start(quiet_round)
  expect terminal.screen().contains("[1-4] build   [?] rules   [q] quit")
  expect terminal.press("1").contains("Ada is thinking")
  expect terminal.wait(thinking_time).contains("Max is thinking")
  expect terminal.wait(thinking_time).contains("Zed is thinking")
  expect terminal.wait(thinking_time).contains("drop 4   hill ?   brake ?  drop ?")
  expect terminal.wait(1h).contains("[1-3] build   [c] challenge")
}

test "a challenge shows every size and joint, and waits for Enter" {
  var terminal = start(quiet_round)
  _ = terminal.press("1   c ")
  screen = terminal.wait(1h)
  expect screen.contains("energy  6        10       7        4        8")
  expect screen.contains("drop 4   hill 6   brake 3  drop 4")
  expect screen.contains("You doubted it, and lose a token.") and screen.contains("You  ◆◆◇")
  expect terminal.press("\r").contains("Round 2")
}

test "the marble's run plays by itself, and the score waits for it" {
  var terminal = start(quiet_round), energies = List<Text>()
  var screen = terminal.press("1   c")
  expect screen.contains("You challenge Zed.") and screen.contains("hill ?")
  while terminal.state.stage() is :rolling {
    expect not screen.contains("◇") and terminal.press("\rn") == screen
    screen = terminal.wait(playback.tick)
    energies.push(energies_on(screen))
  }

  energies.dedup()
  expect energies == ["6", "6 10", "6 10 7", "6 10 7 4", "6 10 7 4 8"].map(row => "energy {row}")
  expect screen.contains("You  ◆◆◇")
}

test "the last builder pays for a marble that stops" {
  var terminal = start(quiet_round)
  screen = terminal.press("3   3   ")
  expect screen.contains("Ada built last, and loses a token.")
  expect screen.contains("Your loop needs 6, and the marble has only")
}

test "keys that aren't a move just now do nothing" {
  var terminal = start(quiet_round)
  expect terminal.screen() == terminal.press("c5n \r")
  expect terminal.press("1") == terminal.press("12c")
  expect terminal.press("   ") == terminal.press("4")
}

test "any keys play a game to its end, without showing another player's sizes" (seed: Int) {
  var terminal = start(seed), rng = random.new(seed)
  while terminal.state.stage() is not :game_over {
    screen = terminal.press(["1", "2", "3", "4", "c", " ", " ", "\r"][rng.below(8)])
    if terminal.state.display().showdown is none {
      others = terminal.state.display().seen.track.count(seen => seen.builder != 0)
      expect track_on(screen).count("?") == others
      expect screen.lines()[energy_row].trim() == "energy  6"
    }
  }

  expect terminal.press("\r").contains("the game!")
  expect terminal.press("n").contains("Round 1\n")
}

const random_keys: List<Text> = ["1", "2", "3", "4", "5", "c", " ", " ", " ", " ", "\r"]

fn play_at_random(seed: Int, seated: Players = solo) {
  var table = sit_down(seed, seated), rng = random.new(seed)
  while not table.referee.is_over() { table.press(random_keys[rng.below(random_keys.size)]) }

  // A finished game stays on the screen until someone asks for another.
  table.press("1c \rn")
}

test "every word on the screen agrees with a referee, whatever is pressed" (seed: Int) {
  set_time_limit(120s)
  play_at_random(seed)
}

test "the referee agrees when your last token goes with no cards in hand" {
  play_at_random(out_with_no_cards)
}

test "the referee agrees on the screens that random keys seldom reach" {
  var table = sit_down(eventful_win)
  table.play_to_end()
  for rare in ["You win the game!", "no pieces left", "L? ", "with 0 to spare", "has only 0"] {
    expect table.transcript.contains(rare)
  }
}

test "a game goes on by itself between a person's moves, and no frame spoils a run" {
  // You win one of these games, and watch the end of another. Two people share the third.
  (seed, seated, ending) = each(
    (eventful_win, solo, "You win the game!"),
    (2, solo, "You're out, and watching."),
    (example_deal, players.parse("Zed,Ann,Ada,Bob"), " wins the game!"),
  )
  var table = sit_down(seed, seated)
  while not table.referee.is_over() {
    key = table.referee.advice()
    if key != " " {
      table.press(key)
      continue
    }

    if table.referee.phase is :rolling {
      table.watch_run()
    } else {
      expect wording(table.terminal.wait(thinking_time - 1ms)) == table.referee.screen()
      _ = table.terminal.wait(1ms)
    }

    table.referee.press(" ")
    expect wording(table.terminal.screen()) == table.referee.screen()
  }

  expect table.terminal.screen().contains(ending)
}

test "only the player whose turn it is stands out, and then the piece that stopped the marble" {
  var terminal = start(quiet_round)
  expect terminal.highlights() == ["You"]
  _ = terminal.press("3")
  expect terminal.highlights() == ["Ada"]
  _ = terminal.press("   3  ")
  while terminal.state.stage() is :rolling {
    expect terminal.highlights() == ["Max"]
    _ = terminal.wait(playback.tick)
  }

  expect terminal.highlights() == ["Max", "loop 6"]
}

test "the cards are dimmed while they can't be played" {
  var terminal = start(quiet_round)
  is_your_turn = each(true, false)
  _ = terminal.press(if is_your_turn { "1   " } else { "1  " })
  borders = terminal.frame().runs().flat_map(row => row).filter(run => run.text.contains("╭"))
  expect not borders.is_empty() and borders.all(run => run.style.dim != is_your_turn)
}

test "the marble is seen in every column on its way" {
  var terminal = start(quiet_round), columns = Set<Int>()
  var screen = terminal.press("1   c")
  while terminal.state.stage() is :rolling {
    screen = terminal.wait(playback.tick)
    columns.extend(screen.lines().filter_map(line => line.char_list().find('●')))
  }

  expect columns.keys() == List.filled_by(4 * 9 + 1, step => 9 + step)
}

test "the rules page gives the rules that are played" {
  var terminal = start(quiet_round)
  page = wording(terminal.press("?")).join("\n")
  expect page.contains("""
    drop gives its size cards: 1 2 2 3 3 4 4 5
    hill needs its size, and takes half of it cards: 2 4 4 6 6 8
    brake needs its size, and takes all of it cards: 1 2 2 3 3 4
    loop needs its size, and takes just 1 cards: 2 3 4 4 5 5 6 7 8 9
    """)
  expect page.contains("with 4 cards each") and page.contains("starts with 6 energy")
  expect page.contains("starts with 3 tokens")
  expect page.contains("""
    Up to four people can share the keyboard: start with --seats Ann,Bob,Max,Zed.
    While two or more are in, the board is covered. On your turn, the others look
    away and you press s to see your cards. Your move, or h, covers them again.
    """)
}

test "the rules come first, and reading them again pauses the game" {
  expect App.new(0, solo).is_reading_rules
  var terminal = start(quiet_round)
  before = terminal.press("1")
  expect terminal.press("?").contains("needs its size, and takes just 1")
  _ = terminal.wait(1h)
  expect terminal.press(each("?", " ", "\r", "\x1b")) == before
}

test "a terminal that's too small pauses the game" {
  var terminal = start(quiet_round)
  before = terminal.press("1")
  terminal.session.resize(each((79, 24), (80, 23)))
  expect terminal.screen().contains("at least 80 by 24")
  _ = terminal.wait(1h)
  _ = terminal.press("   c")
  terminal.session.resize((80, 24))
  expect terminal.screen() == before
}

test "with no seats named, the game is You against Ada, Max and Zed" {
  var terminal = start(example_deal)
  expect seats_on(terminal.screen())
    == "You ◆◆◆ 4 cards Ada ◆◆◆ 4 cards Max ◆◆◆ 4 cards Zed ◆◆◆ 4 cards"
  expect hand_on(terminal.screen()) == "hill 6 brake 2 brake 3 loop 4"
  expect track_on(terminal.press("1   ")) == "hill 6 brake ? drop ? loop ?"
  screen = terminal.press("c ")
  expect energies_on(screen) == "energy 6 3 0 4 3"
  expect screen.contains("You doubted it, and lose a token.")
}

test "the referee agrees wherever one person and the computers sit" {
  names = each("Ann,Zed,Max,Ada", "Zed,Ann,Ada,Max", "Max,Ada,Ann,Zed", "Ada,Zed,Max,Ann")
  play_at_random(each(quiet_round, out_with_no_cards), players.parse(names))
}

test "the referee agrees when a long name has to be cut" {
  play_at_random(
    out_with_no_cards,
    players.parse(each("Margaret,Ada,Max,Zed", "Ada,Max,Zed,Margaret")),
  )
}

test "two people can play with Caps Lock on" {
  var terminal = start(example_deal, players.parse("Ann,Bob,Max,Zed"))
  covered = terminal.screen()
  expect hand_on(terminal.press("S")) == "hill 6 brake 2 brake 3 loop 4"
  expect terminal.press("H") == covered
  expect terminal.press("S1SC").contains("Bob challenges Ann.")
  verdict = terminal.press(" ")
  expect verdict.contains("The marble makes it, with 3 to spare!")
  expect verdict.contains("Bob doubted it, and loses a token.")
  expect terminal.press("Q") == with_question(verdict) and terminal.press("N") == verdict
  _ = terminal.press("QY")
  expect terminal.session.has_quit()
}

test "the referee agrees whoever sits where, whatever is pressed or interrupted" (seed: Int) {
  set_time_limit(120s)
  var rng = random.new(seed)
  var table = sit_down(seed, random_seats(edit rng))
  keys = random_keys + ["s", "s", "s", "h", "h"]
  while not table.referee.is_over() {
    if rng.below(20) > 0 {
      // Most keys do nothing at any one time, so half of them are chosen to move the game on.
      key = if rng.below(2) == 0 { table.referee.advice() } else { keys[rng.below(keys.size)] }
      table.press(key)
    } else {
      table.referee.look_away()
      screen = table.terminal.interrupt(if rng.below(2) == 0 { :rules } else { :small_terminal })
      expect wording(screen) == table.referee.screen()
    }

    if not table.referee.can_start_again() and rng.below(20) == 0 { table.press("n") }
  }

  table.press("s1c \rns")
}

test "each letter that a screen listens for does the same as a capital" (seed: Int) {
  set_time_limit(120s)
  var rng = random.new(seed)
  at_every_moment(seed, (terminal, referee) => {
    if not referee.is_over() and rng.below(10) > 0 { return }
    var before = terminal.after(["", "", "?", "q"][rng.below(4)])
    if rng.below(5) == 0 { before.session.resize((60, 20)) }
    _ = before.frame()

    for event in before.session.active_events() {
      :key(:char(letter), :plain) = event else continue
      var small = before.after("{letter}".lower_ascii())
      var capital = before.after("{letter}".upper_ascii())
      expect capital.session.has_quit() == small.session.has_quit()
      expect capital.screen() == small.screen()
    }
  })
}

test "the longest names fit beside sixteen pieces, and a person with no cards presses s too" {
  var table = sit_down(example_deal, players.parse("Al,Alf,Margaret,Jennifer"))
  table.press("s1".repeat(16))
  covered = table.terminal.screen()
  expect is_covered_for(covered, "Al") and table.terminal.press("c") == covered
  expect wording(covered).has("Al Alf Mar Jen ".repeat(4).trim())
  table.press("sc")
  expect table.transcript.contains("Al has no pieces left, and must challenge Jennifer.")
  table.watch_run()
  table.referee.press(" ")

  table.play_to_end()
  expect table.terminal.screen().contains(" wins the game!")
}

test "a person with no cards had to challenge, and didn't doubt it" {
  var terminal = start(1, players.parse("Ann,Bob,Cleo,Dmitri"))
  screen = terminal.press("s1".repeat(16) + "sc ")
  expect screen.contains("The marble makes it, with 7 to spare!")
  expect screen.lines()[consequence_row].trim() == "Ann had to challenge, and loses a token."
}

test "You and the computers have to challenge too, and the longest verdict fits" {
  (seed, seated, verdict) = each(
    (16, solo, "You had to challenge, and lose a token."),
    (20, solo, "Zed had to challenge, and loses their last token. You win the game!"),
    (
      1,
      players.parse("Margaret,Jennifer,Ada,Max"),
      "Jennifer had to challenge, and loses their last token. Margaret wins the game!",
    ),
  )
  var table = sit_down(seed, seated)
  table.play_to_end()
  expect table.transcript.contains(verdict)
}
