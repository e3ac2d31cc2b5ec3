// When n is allowed, and the game that it starts.
import /src/players
import ./support/seeds { big_loops }
import ./support/table { sit_down }
import ./support/terminal { start, thinking_time }

test "n does nothing until you're out, and then deals from the next seed" {
  seed = each(1, Int.max_value())
  var table = sit_down(seed)
  table.play_until_n_is_allowed("n\rc1 ")
  expect not table.referee.is_over()
  expect table.terminal.press("n") == start(seed +% 1).screen()
}

test "n waits until every person is out, and the computers then play on" {
  var table = sit_down(big_loops, players.parse("Ann,Bob,Max,Zed"))
  table.play_until_n_is_allowed("n\rsc4 ")
  expect not table.referee.is_over()
  table.press("\r")
  while not table.referee.is_over() {
    expect table.terminal.screen().contains("Only computers are left, and they play on.")
    table.press("s1c")
    table.follow_advice()
  }
}

test "a computer that starts a new game gets its full time to think" {
  var table = sit_down(1, players.parse("Zed,Ann,Ada,Max"))
  table.play_until_n_is_allowed("\rc1 ")
  table.press("\r")
  while not table.terminal.screen().contains("Zed is thinking") {
    expect not table.referee.is_over()
    table.follow_advice()
  }

  _ = table.terminal.wait(thinking_time - 1ms)
  table.press("n")
  expect table.terminal.wait(thinking_time - 1ms).contains("Zed is thinking")
  expect table.terminal.wait(1ms).contains("Ann's turn")
}
