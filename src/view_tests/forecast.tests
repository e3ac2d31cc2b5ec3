// The forecast's line: when it's there, what it says, and whose cards it goes by.
import /src/playback
import /src/players
import ./support/screen {
  consequence_row, energies_on, energy_row, forecast_on, is_covered_for, track_on,
}
import ./support/seeds { big_loops, example_deal, four_people }
import ./support/terminal { Interruption, start, thinking_time }

test "the forecast follows a round, whoever's turn it is, and is gone from the challenge on" {
  var terminal = start(example_deal)
  expect forecast_on(terminal.screen()) == ""
  var screen = terminal.press("1")
  expect screen.contains("Ada is thinking")
  expect forecast_on(screen) == "Forecast: it will finish, with 3."
  expect forecast_on(terminal.wait(thinking_time)) == "Forecast: it may finish, with 0 to 2."
  expect forecast_on(terminal.wait(thinking_time)) == "Forecast: it may finish, with 1 to 7."
  screen = terminal.wait(thinking_time)
  expect screen.lines()[energy_row..=consequence_row].map(line => copy line.trim_end()) == [
    " energy  6",
    "           hill 6   brake ?  drop ?   loop ?",
    "             You      Ada      Max      Zed",
    " Forecast: it may finish, with 1 to 6.",
    " Zed adds a loop: \"It'll make it.\"",
    " Your turn. Build a piece, or challenge Zed.",
  ]

  screen = terminal.press("c")
  while terminal.state.stage() is :rolling {
    expect forecast_on(screen) == ""
    screen = terminal.wait(playback.tick)
  }

  expect energies_on(screen) == "energy 6 3 0 4 3" and forecast_on(screen) == ""
  screen = terminal.press("\r")
  expect screen.contains("Round 2") and forecast_on(screen) == ""
}

test "the forecast says when the marble is sure to finish" {
  var terminal = start(example_deal)
  expect forecast_on(terminal.press("2")) == "Forecast: it will finish, with 4."
  expect forecast_on(terminal.press(" ")) == "Forecast: it will finish, with 0 to 3."
  expect forecast_on(terminal.press(" ")) == "Forecast: it will finish, with 1 to 8."
  expect forecast_on(terminal.press(" ")) == "Forecast: it may finish, with 1 to 7."
}

test "the forecast says when the marble is sure to stop" {
  var terminal = start(big_loops)
  for key in ["4", " ", " ", " "] {
    expect forecast_on(terminal.press(key)) == "Forecast: it can't finish."
  }

  expect track_on(terminal.screen()) == "loop 7 brake ? drop ? drop ?"
}

test "the forecast goes by one person's cards, in any seat" {
  var terminal = start(example_deal, players.parse("Zed,Ann,Ada,Max"))
  expect forecast_on(terminal.press(" ")) == "Forecast: it may finish, with 3 to 5."
  expect forecast_on(terminal.press("2")) == "Forecast: it may finish, with 6 to 8."
  expect forecast_on(terminal.press(" ")) == "Forecast: it may finish, with 2 to 7."
}

test "the forecast rules out a size by a person's hand, but only while that's on show" {
  var terminal = four_people()
  covered = terminal.press("s1s4s1")
  expect forecast_on(covered) == "Forecast: it may finish, with 1 to 9."
  expect forecast_on(terminal.press("s")) == "Forecast: it may finish, with 1 to 8."
  expect terminal.interrupt(each(Interruption.all)) == covered
}

test "the forecast on a covered board doesn't give away a size of the person who moves next" {
  // Ann's brake is a 2 in one game and a 3 in the other.
  var one = four_people(), other = four_people()
  expect one.press("s2") == other.press("s3")
  for _ in 0..3 { expect one.press("s1") == other.press("s1") }
  expect is_covered_for(one.screen(), "Ann")
  expect forecast_on(one.press("s")) != forecast_on(other.press("s"))
}

test "with only computers left, the forecast goes by the shapes and the whole deck" {
  var openings = Set<(Text, Text)>()
  for seed in 0..10 {
    var terminal = start(seed)
    while terminal.state.stage() is not :game_over {
      screen =
        terminal.press(if terminal.state.stakes() is :nothing_to_win { " \r" } else { "c1 \r" })
      if screen.contains("You're out") and track_on(screen).count("?") == 1 {
        openings.add((track_on(screen), forecast_on(screen)))
      }
    }
  }

  expect openings.keys().sorted() == [
    ("brake ?", "Forecast: it will finish, with 2 to 5."),
    ("drop ?", "Forecast: it will finish, with 7 to 11."),
    ("hill ?", "Forecast: it may finish, with 3 to 5."),
    ("loop ?", "Forecast: it may finish, with 5."),
  ]
}
