// When q quits at once and when it asks first, and what happens while it's asking.
import random
import /src/app { App }
import /src/playback
import ./support/screen { energies_on, track_on, with_question }
import ./support/seeds { example_deal, max_and_ada, quiet_round }
import ./support/table { at_every_moment }
import ./support/terminal { start, thinking_time }

test "before the first piece, q quits at once on a screen of any size" (
  columns: u8,
  rows: u8,
  opens_rules: Bool,
) {
  var terminal = start(quiet_round)
  if opens_rules { _ = terminal.press("?") }
  terminal.session.resize((Int(columns), Int(rows)))
  _ = terminal.press("q")
  expect terminal.session.has_quit()
}

test "q quits at once when you're out, and when the game has a winner" {
  var terminal = max_and_ada()
  expect terminal.screen().contains("You're out, and watching.")
  if each(true, false) {
    while not terminal.screen().contains("wins the game!") { _ = terminal.press(" \r") }
  }

  _ = terminal.press("q")
  expect terminal.session.has_quit()
}

test "q quits at once in a terminal that's too small, even if it was asking" {
  var terminal = start(example_deal)
  _ = terminal.press(each("1", "1?", "1q"))
  terminal.session.resize(each((79, 24), (80, 23), (0, 0)))
  _ = terminal.press("y")
  expect not terminal.session.has_quit()
  _ = terminal.press("q")
  expect terminal.session.has_quit()
}

test "one slip onto q doesn't throw a game away" {
  var terminal = start(example_deal)
  _ = terminal.press("1q")
  expect not terminal.session.has_quit()
}

test "q asks on the empty track of round 2" {
  var terminal = start(example_deal)
  before = terminal.press("1   c \r")
  expect before.contains("Round 2") and track_on(before) == ""
  expect terminal.press("q") == with_question(before) and not terminal.session.has_quit()
}

test "q asks under the page of rules, which stays open, and only then does y quit" {
  var terminal = start(example_deal)
  expect terminal.press("1") == terminal.press("y")
  rules = terminal.press("?")
  expect terminal.press("q") == with_question(rules) and terminal.press("\x1b") == rules
  expect not terminal.session.has_quit()
  _ = terminal.press("qy")
  expect terminal.session.has_quit()
}

test "the game is paused while q asks, and n or Esc plays on" {
  var terminal = start(example_deal)
  before = terminal.press("1")
  asking = terminal.press("q")
  expect before.contains("Ada is thinking") and asking == with_question(before)
  for key in [" ", "2", "c", "?", "q", "\r"] { expect terminal.press(key) == asking }
  expect terminal.wait(5s) == asking and not terminal.session.has_quit()
  expect terminal.press(each("n", "\x1b")) == before

  for news in ["Ada adds a brake", "Max adds a drop", "Zed adds a loop"] {
    expect terminal.wait(thinking_time).contains(news)
  }

  expect energies_on(terminal.press("c ")) == "energy 6 3 0 4 3"
}

test "after the question, a computer gets its full time to think again" {
  var terminal = start(example_deal)
  _ = terminal.press("1")
  _ = terminal.wait(1s)
  _ = terminal.press("qn")
  expect terminal.wait(1299ms).contains("Ada is thinking")
  expect terminal.wait(1ms).contains("Ada adds a brake")
}

test "the marble waits while q asks, and then goes on from where it was" {
  var terminal = start(example_deal)
  _ = terminal.press("1   c")
  for _ in 0..80 { _ = terminal.wait(playback.tick) }
  var unasked = copy terminal
  asking = terminal.press("q")
  expect terminal.wait(1h) == asking and terminal.press("n") == unasked.screen()
  while unasked.state.stage() is :rolling {
    expect terminal.wait(playback.tick) == unasked.wait(playback.tick)
  }
}

test "q asks just when there's a game to lose, and asking changes nothing" (seed: Int) {
  set_time_limit(120s)
  var rng = random.new(seed)
  at_every_moment(seed, (terminal, referee) => {
    if referee.has_game_to_lose() and rng.below(10) > 0 { return }
    var before = terminal.after(["", "?"][rng.below(2)])
    var asked = before.after("q")
    expect asked.session.has_quit() != referee.has_game_to_lose()
    if asked.session.has_quit() { return }

    question = with_question(before.screen())
    expect asked.screen() == question and asked.after("y").session.has_quit()
    for key in "1234cshCSH \r?qQ".chars { expect asked.press("{key}") == question }
    expect asked.wait(1h) == question and not asked.session.has_quit()
    expect asked.press(["n", "\x1b"][rng.below(2)]) == before.screen()
    expect asked.state.display() == before.state.display()
  })
}

// How far the game has got: the round, and then the pieces on its track.
fn progress(state: App) -> (Int, Int) { (state.display().round, state.display().seen.track.size) }

test "no one key throws away a game that a person could still win" (seed: Int) {
  set_time_limit(120s)
  var rng = random.new(seed)
  at_every_moment(seed, (terminal, referee) => {
    if not referee.has_game_to_lose() or rng.below(10) > 0 { return }
    before = terminal.after(["", "?"][rng.below(2)])
    for event in before.session.active_events() {
      var slipped = copy before
      slipped.session.send_event(event)
      _ = slipped.frame()
      expect not slipped.session.has_quit()
      expect progress(slipped.state) >= progress(before.state)
    }
  })
}
