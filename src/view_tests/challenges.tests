// A challenge: the pieces turn over, the marble runs, and someone pays.
import /src/playback
import /src/players { solo }
import ./support/screen { consequence_on, energies_on, marble_column, track_on }
import ./support/seeds { example_deal, four_people, quiet_round }
import ./support/table { sit_down }
import ./support/terminal { Terminal, start }

test "a challenge shows every size and joint, and waits for Enter" {
  var terminal = start(quiet_round)
  _ = terminal.press("1   c ")
  screen = terminal.wait(1h)
  expect screen.contains("energy  6        10       7        4        8")
  expect screen.contains("drop 4   hill 6   brake 3  drop 4")
  expect screen.contains("You doubted it, and lose a token.") and screen.contains("You  ◆◆◇")
  expect terminal.press("\r").contains("Round 2")
}

test "the marble's run plays by itself, and the score waits for it" {
  var terminal = start(quiet_round), energies = List<Text>()
  var screen = terminal.press("1   c")
  expect screen.contains("You challenge Zed.") and screen.contains("hill ?")
  while terminal.state.stage() is :rolling {
    expect not screen.contains("◇") and terminal.press("\rn") == screen
    screen = terminal.wait(playback.tick)
    energies.push(energies_on(screen))
  }

  energies.dedup()
  expect energies == ["6", "6 10", "6 10 7", "6 10 7 4", "6 10 7 4 8"].map(row => "energy {row}")
  expect screen.contains("You  ◆◆◇")
}

test "the marble is seen in every column on its way" {
  var terminal = start(quiet_round), columns = Set<Int>()
  var screen = terminal.press("1   c")
  while terminal.state.stage() is :rolling {
    screen = terminal.wait(playback.tick)
    columns.add(marble_column(screen))
  }

  expect columns.keys() == List.filled_by(4 * 9 + 1, step => 9 + step)
}

// Waits for the verdict, and returns each change in one part of the screen, with when it came.
fn changes(challenged: Terminal, read_part: fn(Str) -> Text) -> List<(Duration, Text)> {
  var terminal = copy challenged, found = List<(Duration, Text)>(), elapsed = 0ms
  var before = read_part(terminal.screen())
  while terminal.state.stage() is :rolling {
    elapsed += playback.tick
    now = read_part(terminal.wait(playback.tick))
    if now != before { found.push((elapsed, now)) }
    before = now
  }

  found
}

test "the sizes turn over and the marble rolls at a steady pace" {
  challenged = start(example_deal).after("1   c")
  expect changes(challenged, track_on) == [
    (1.28s, "hill 6 brake 3 drop ? loop ?"),
    (1.52s, "hill 6 brake 3 drop 4 loop ?"),
    (1.76s, "hill 6 brake 3 drop 4 loop 2"),
  ]

  expect changes(challenged, energies_on) == [
    (3.2s, "energy 6 3"),
    (3.84s, "energy 6 3 0"),
    (4.48s, "energy 6 3 0 4"),
    (5.12s, "energy 6 3 0 4 3"),
  ]

  expect changes(challenged, consequence_on) == [(5.12s, "You doubted it, and lose a token.")]
}

// Ann has just challenged a track that ends with Dmitri's loop, which is too big by one.
fn before_a_stall() -> Terminal { four_people().after("s1s4s1s4sc") }

test "the marble goes some way into the piece that stops it, and rolls back" {
  var terminal = before_a_stall()
  var screen = terminal.screen()
  while energies_on(screen) != "energy 6 3 0 4" { screen = terminal.wait(playback.tick) }

  joint = marble_column(screen)
  var furthest = joint, elapsed = 0ms
  while terminal.state.stage() is :rolling {
    screen = terminal.wait(playback.tick)
    elapsed += playback.tick
    furthest = max(furthest, marble_column(screen))
  }

  expect furthest == joint + 7 and marble_column(screen) == joint and elapsed == 1.2s
  expect screen.contains("Dmitri's loop needs 5, and the marble has only 4!")
}

fn Terminal.red_texts(edit self) -> List<Text> {
  @runs().filter(run => run.style.color == :red).map(run => copy run.text.trim())
}

test "the piece that stopped the marble turns red at the verdict, and nothing else does" {
  var terminal = before_a_stall()
  while terminal.state.stage() is :rolling {
    expect terminal.red_texts().is_empty()
    _ = terminal.wait(playback.tick)
  }

  rail: List<Text> = ["⢀⣀⣀", "⢀⠞⠁", "⠙⢆", "⢸", "⢸", "⣀⣳⣄⣀⣀⣴⣃⣀⡀"]
  expect terminal.red_texts() == rail + ["loop 5"]
  expect terminal.colors_of("hill 6") == [:cyan]
  expect terminal.colors_of("brake 3") == [:yellow]
  expect terminal.colors_of("drop 4") == [:magenta]

  // His name is cut short in the row of seats, so the first in full is the one under the loop.
  expect terminal.colors_of("Dmitri")[0] == :green
}

test "only the player whose turn it is stands out, and then the piece that stopped the marble" {
  var terminal = start(quiet_round)
  expect terminal.highlights() == ["You"]
  _ = terminal.press("3")
  expect terminal.highlights() == ["Ada"]
  _ = terminal.press("   3  ")
  while terminal.state.stage() is :rolling {
    expect terminal.highlights() == ["Max"]
    _ = terminal.wait(playback.tick)
  }

  expect terminal.highlights() == ["Max", "loop 6"]
}

test "the last builder pays for a marble that stops" {
  var terminal = start(quiet_round)
  screen = terminal.press("3   3   ")
  expect screen.contains("Ada built last, and loses a token.")
  expect screen.contains("Your loop needs 6, and the marble has only")
}

test "a person with no cards had to challenge, and didn't doubt it" {
  var terminal = start(1, players.parse("Ann,Bob,Cleo,Dmitri"))
  screen = terminal.press("s1".repeat(16) + "sc ")
  expect screen.contains("The marble makes it, with 7 to spare!")
  expect consequence_on(screen) == "Ann had to challenge, and loses a token."
}

test "You and the computers have to challenge too, and the longest verdict fits" {
  (seed, seated, verdict) = each(
    (16, solo, "You had to challenge, and lose a token."),
    (20, solo, "Zed had to challenge, and loses their last token. You win the game!"),
    (
      1,
      players.parse("Margaret,Jennifer,Ada,Max"),
      "Jennifer had to challenge, and loses their last token. Margaret wins the game!",
    ),
  )
  var table = sit_down(seed, seated)
  table.play_to_end()
  expect table.transcript.contains(verdict)
}
