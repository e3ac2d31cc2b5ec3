// A challenge: the pieces turn over, the marble runs, and someone pays.
import /src/playback
import /src/players { solo }
import ./support/screen { consequence_row, energies_on }
import ./support/seeds { quiet_round }
import ./support/table { sit_down }
import ./support/terminal { start }

test "a challenge shows every size and joint, and waits for Enter" {
  var terminal = start(quiet_round)
  _ = terminal.press("1   c ")
  screen = terminal.wait(1h)
  expect screen.contains("energy  6        10       7        4        8")
  expect screen.contains("drop 4   hill 6   brake 3  drop 4")
  expect screen.contains("You doubted it, and lose a token.") and screen.contains("You  ◆◆◇")
  expect terminal.press("\r").contains("Round 2")
}

test "the marble's run plays by itself, and the score waits for it" {
  var terminal = start(quiet_round), energies = List<Text>()
  var screen = terminal.press("1   c")
  expect screen.contains("You challenge Zed.") and screen.contains("hill ?")
  while terminal.state.stage() is :rolling {
    expect not screen.contains("◇") and terminal.press("\rn") == screen
    screen = terminal.wait(playback.tick)
    energies.push(energies_on(screen))
  }

  energies.dedup()
  expect energies == ["6", "6 10", "6 10 7", "6 10 7 4", "6 10 7 4 8"].map(row => "energy {row}")
  expect screen.contains("You  ◆◆◇")
}

test "the marble is seen in every column on its way" {
  var terminal = start(quiet_round), columns = Set<Int>()
  var screen = terminal.press("1   c")
  while terminal.state.stage() is :rolling {
    screen = terminal.wait(playback.tick)
    columns.extend(screen.lines().filter_map(line => line.char_list().find('●')))
  }

  expect columns.keys() == List.filled_by(4 * 9 + 1, step => 9 + step)
}

test "only the player whose turn it is stands out, and then the piece that stopped the marble" {
  var terminal = start(quiet_round)
  expect terminal.highlights() == ["You"]
  _ = terminal.press("3")
  expect terminal.highlights() == ["Ada"]
  _ = terminal.press("   3  ")
  while terminal.state.stage() is :rolling {
    expect terminal.highlights() == ["Max"]
    _ = terminal.wait(playback.tick)
  }

  expect terminal.highlights() == ["Max", "loop 6"]
}

test "the last builder pays for a marble that stops" {
  var terminal = start(quiet_round)
  screen = terminal.press("3   3   ")
  expect screen.contains("Ada built last, and loses a token.")
  expect screen.contains("Your loop needs 6, and the marble has only")
}

test "a person with no cards had to challenge, and didn't doubt it" {
  var terminal = start(1, players.parse("Ann,Bob,Cleo,Dmitri"))
  screen = terminal.press("s1".repeat(16) + "sc ")
  expect screen.contains("The marble makes it, with 7 to spare!")
  expect screen.lines()[consequence_row].trim() == "Ann had to challenge, and loses a token."
}

test "You and the computers have to challenge too, and the longest verdict fits" {
  (seed, seated, verdict) = each(
    (16, solo, "You had to challenge, and lose a token."),
    (20, solo, "Zed had to challenge, and loses their last token. You win the game!"),
    (
      1,
      players.parse("Margaret,Jennifer,Ada,Max"),
      "Jennifer had to challenge, and loses their last token. Margaret wins the game!",
    ),
  )
  var table = sit_down(seed, seated)
  table.play_to_end()
  expect table.transcript.contains(verdict)
}
