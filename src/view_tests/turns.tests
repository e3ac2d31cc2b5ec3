// Taking turns to build, and the keys that do it.
import random
import /src/playback
import /src/players
import ./support/screen {
  energies_on, forecast_on, hand_on, is_covered_for, seats_on, track_on, with_question, wording,
}
import ./support/seeds { example_deal, four_people, quiet_round }
import ./support/table { at_every_moment, sit_down }
import ./support/terminal { start, thinking_time }

test "with no seats named, the game is You against Ada, Max and Zed" {
  var terminal = start(example_deal)
  expect seats_on(terminal.screen())
    == "You ◆◆◆ 4 cards Ada ◆◆◆ 4 cards Max ◆◆◆ 4 cards Zed ◆◆◆ 4 cards"
  expect hand_on(terminal.screen()) == "hill 6 brake 2 brake 3 loop 4"
  expect track_on(terminal.press("1   ")) == "hill 6 brake ? drop ? loop ?"
  screen = terminal.press("c ")
  expect energies_on(screen) == "energy 6 3 0 4 3"
  expect screen.contains("You doubted it, and lose a token.")
}

test "the README's example runs as it's shown" {
  var terminal = start(example_deal)
  var screen = terminal.press("2")
  for _ in 0..3 { screen = terminal.wait(thinking_time) }
  expect track_on(screen) == "brake 2 brake ? drop ? loop ?"
  expect forecast_on(screen) == "Forecast: it may finish, with 1 to 7."

  screen = terminal.press("c")
  while terminal.state.stage() is :rolling { screen = terminal.wait(playback.tick) }
  expect track_on(screen) == "brake 2 brake 3 drop 4 loop 2"
  expect energies_on(screen) == "energy 6 4 1 5 4"
  expect screen.contains("The marble makes it, with 4 to spare!")
  expect screen.contains("You doubted it, and lose a token.")
}

test "a card goes from the hand to the track, and the computers follow one at a time" {
  var terminal = start(quiet_round)
  expect terminal.screen().contains("[1-4] build   [?] rules   [q] quit")
  expect terminal.press("1").contains("Ada is thinking")
  expect terminal.wait(thinking_time).contains("Max is thinking")
  expect terminal.wait(thinking_time).contains("Zed is thinking")
  expect terminal.wait(thinking_time).contains("drop 4   hill ?   brake ?  drop ?")
  expect terminal.wait(1h).contains("[1-3] build   [c] challenge")
}

test "the cards are dimmed while they can't be played" {
  var terminal = start(quiet_round)
  is_your_turn = each(true, false)
  _ = terminal.press(if is_your_turn { "1   " } else { "1  " })
  borders = terminal.runs().filter(run => run.text.contains("╭"))
  expect not borders.is_empty() and borders.all(run => run.style.dim != is_your_turn)
}

test "a hand's borders have its seat's color, as the name does" {
  var terminal = four_people()
  _ = terminal.press("s1s")
  expect terminal.colors_of("Bob ")[0] == :yellow
  borders = terminal.runs().filter(run => run.text.chars.any(char => char is '╭' | '│' | '╰'))
  expect borders.sum(run => run.text.count("╭")) == 4
  expect borders.all(run => run.style.color == :yellow)
}

test "keys that aren't a move just now do nothing" {
  var terminal = start(quiet_round)
  expect terminal.screen() == terminal.press("c5n \r")
  expect terminal.press("1") == terminal.press("12c")
  expect terminal.press("   ") == terminal.press("4")
}

test "the longest names fit beside sixteen pieces, and a person with no cards presses s too" {
  var table = sit_down(example_deal, players.parse("Al,Alf,Margaret,Jennifer"))
  table.press("s1".repeat(16))
  covered = table.terminal.screen()
  expect is_covered_for(covered, "Al") and table.terminal.press("c") == covered
  expect wording(covered).has("Al Alf Mar Jen ".repeat(4).trim())
  table.press("sc")
  expect table.transcript.contains("Al has no pieces left, and must challenge Jennifer.")
  table.watch_run()
  table.referee.press(" ")

  table.play_to_end()
  expect table.terminal.screen().contains(" wins the game!")
}

test "two people can play with Caps Lock on" {
  var terminal = start(example_deal, players.parse("Ann,Bob,Max,Zed"))
  covered = terminal.screen()
  expect hand_on(terminal.press("S")) == "hill 6 brake 2 brake 3 loop 4"
  expect terminal.press("H") == covered
  expect terminal.press("S1SC").contains("Bob challenges Ann.")
  verdict = terminal.press(" ")
  expect verdict.contains("The marble makes it, with 3 to spare!")
  expect verdict.contains("Bob doubted it, and loses a token.")
  expect terminal.press("Q") == with_question(verdict) and terminal.press("N") == verdict
  _ = terminal.press("QY")
  expect terminal.session.has_quit()
}

test "each letter that a screen listens for does the same as a capital" (seed: Int) {
  set_time_limit(120s)
  var rng = random.new(seed)
  at_every_moment(seed, (terminal, referee) => {
    if not referee.is_over() and rng.below(10) > 0 { return }
    var before = terminal.after(["", "", "?", "q"][rng.below(4)])
    if rng.below(5) == 0 { before.session.resize((60, 20)) }
    _ = before.frame()

    for event in before.session.active_events() {
      :key(:char(letter), :plain) = event else continue
      var small = before.after("{letter}".lower_ascii())
      var capital = before.after("{letter}".upper_ascii())
      expect capital.session.has_quit() == small.session.has_quit()
      expect capital.screen() == small.screen()
    }
  })
}
