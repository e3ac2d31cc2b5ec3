// Whose cards are on show, when one person plays and when several share the keyboard.
import /src/playback
import /src/players
import ./support/screen {
  bluffs_on, energies_on, hand_on, is_covered_for, seats_on, track_on, with_question, wording,
}
import ./support/seeds { big_loops, example_deal, four_people }
import ./support/table { at_every_moment, sit_down }
import ./support/terminal { Interruption, start, thinking_time }

test "one person's cards are always on show, in any seat" {
  var terminal = start(example_deal, players.parse("Zed,Ann,Ada,Max"))
  var screen = terminal.screen()
  expect screen.contains("Zed is thinking") and hand_on(screen) == "drop 1 drop 3 hill 4 brake 3"
  screen = terminal.wait(thinking_time)
  expect track_on(screen).ends_with(" ?") and terminal.press("s") == screen
  expect screen.contains("Ann's turn. Build a piece, or challenge Zed.")
  (key, news) = each(("1", "Ann adds a drop"), ("c", "Ann challenges Zed."))
  expect terminal.press(key).contains(news)
}

test "only s uncovers a hand, and a key that's pressed twice doesn't move for the next person" {
  var terminal = four_people()
  covered = terminal.screen()
  expect is_covered_for(covered, "Ann")
  for key in ["1", "c", " ", "\r", "n", "h", "H", "\t"] { expect terminal.press(key) == covered }
  expect terminal.wait(1h) == covered
  expect hand_on(terminal.press("s")) == "hill 6 brake 2 brake 3 loop 4"

  var screen = terminal.press("11")
  expect is_covered_for(screen, "Bob") and track_on(screen) == "hill ?"
  expect seats_on(screen).starts_with("Ann ◆◆◆ 3 cards Bob ◆◆◆ 4 cards")
  screen = terminal.press("s")
  expect hand_on(screen) == "drop 1 drop 3 hill 4 brake 3" and track_on(screen) == "hill ?"
}

test "s only shows cards, and h only hides them" {
  var terminal = four_people()
  covered = terminal.screen()
  expect terminal.press("h") == covered
  uncovered = terminal.press("s")
  expect hand_on(uncovered) == "hill 6 brake 2 brake 3 loop 4"
  expect uncovered.contains("[h] hide cards") and terminal.press("s") == uncovered
  expect terminal.press("h") == covered and is_covered_for(covered, "Ann")
  expect is_covered_for(terminal.press("s1h"), "Bob")
  expect hand_on(terminal.press("s")) == "drop 1 drop 3 hill 4 brake 3"
}

test "h, the rules and a small terminal cover the board without moving" {
  var terminal = four_people()
  covered = terminal.screen()
  uncovered = terminal.press("s")
  expect terminal.interrupt(each(Interruption.all)) == covered
  expect terminal.press("1") == covered and terminal.press("s") == uncovered
}

test "a small terminal covers the board while q asks, and the question is still there after it" {
  var terminal = four_people()
  covered = terminal.press("s1")
  uncovered = terminal.press("s")
  expect terminal.press("q") == with_question(uncovered)
  expect terminal.interrupt(:small_terminal) == with_question(covered)
  expect terminal.press("n") == covered
}

test "four people play a round, and all watch the run with no hand showing" {
  var terminal = four_people()
  var screen = terminal.press("s1s4s1s4s")
  expect track_on(screen) == "hill 6 brake ? drop ? loop ?"
  expect hand_on(screen) == "brake 2 brake 3 loop 4"

  screen = terminal.press("c")
  expect track_on(screen) == "hill ? brake ? drop ? loop ?"
  while terminal.state.stage() is :rolling {
    expect hand_on(screen) == "" and terminal.press("s") == screen
    screen = terminal.wait(playback.tick)
  }

  expect track_on(screen) == "hill 6 brake 3 drop 4 loop 5"
    and energies_on(screen) == "energy 6 3 0 4"
  expect screen.contains("Dmitri's loop needs 5, and the marble has only 4!")
  expect screen.contains("Dmitri built last, and loses a token.")
  expect hand_on(screen) == "" and terminal.press("s") == screen

  screen = terminal.press("\r")
  expect screen.contains("Round 2") and is_covered_for(screen, "Dmitri")
  expect hand_on(terminal.press("s")) == "drop 1 brake 3 loop 8 loop 9"
}

test "the board stays covered while a computer thinks" {
  var terminal = start(example_deal, players.parse("Ann,ada,Bob,Zed"))
  var screen = terminal.press("s1")
  expect screen.contains("Ada is thinking")
    and track_on(screen) == "hill ?"
    and hand_on(screen) == ""
  expect terminal.press(each("", "s")) == screen
  expect terminal.wait(thinking_time).contains("Ada adds a brake")
  expect is_covered_for(terminal.wait(1h), "Bob")
  screen = terminal.press("s")
  expect hand_on(screen) == "drop 4 hill 6 brake 4 loop 7" and track_on(screen) == "hill ? brake ?"
}

test "nothing is covered from the round after the last other person goes out" {
  seated = players.parse("Ann,Bob,Max,Zed")
  var table = sit_down(big_loops, seated)
  for round, size in [7, 7, 9] {
    if round > 0 { table.press("\r") }
    table.press("s4sc ")
    expect table.terminal.screen().contains("Ann's loop needs {size}, and the marble has only 6!")
  }

  var screen = table.terminal.screen()
  expect seats_on(screen).starts_with("Ann out") and bluffs_on(screen).starts_with("bluffed 3 of 3")
  expect hand_on(screen) == "" and table.terminal.press("n") == screen

  table.press("\r")
  screen = table.terminal.screen()
  expect screen.contains("Round 4") and screen.contains("Bob's turn. Build the first piece.")
  expect hand_on(screen) == "hill 4 loop 2 loop 3 loop 4" and table.terminal.press("s") == screen

  table.play_until_n_is_allowed()
  screen = table.terminal.press("n")
  expect is_covered_for(screen, "Ann") and screen == start(big_loops + 1, seated).screen()
}

// Returns the key that the row of keys offers for hiding cards.
fn hiding_key(screen: Str) -> Text {
  (before, some(_)) = screen.cut_text("] hide cards") else panic("no cards are on show")
  before.last_bytes(1)
}

test "hiding your cards just after your move doesn't show the next person's" {
  var terminal = four_people()
  key = hiding_key(terminal.press("s"))
  covered = terminal.press("1")
  expect is_covered_for(covered, "Bob")
  expect hand_on(terminal.press(key)) == "" and terminal.screen() == covered
}

test "the key for hiding cards leaves none on show in a covered round, whenever it's pressed" (
  seed: Int,
) {
  set_time_limit(120s)
  var people = four_people()
  key = hiding_key(people.press("s"))
  at_every_moment(seed, (terminal, referee) => {
    var pressed = terminal.after(key), hidden = copy referee
    hidden.look_away()
    expect wording(pressed.screen()) == hidden.screen()
  })
}
