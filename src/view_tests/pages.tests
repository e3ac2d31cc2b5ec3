// The page of rules, and the size of the terminal.
import /src/app { App }
import /src/players { solo }
import ./support/screen { wording }
import ./support/seeds { example_deal, quiet_round }
import ./support/terminal { start }

test "the rules page gives the rules that are played" {
  var terminal = start(quiet_round)
  page = wording(terminal.press("?")).join("\n")
  expect page.contains("""
    drop gives its size cards: 1 2 2 3 3 4 4 5
    hill needs its size, and takes half of it cards: 2 4 4 6 6 8
    brake needs its size, and takes all of it cards: 1 2 2 3 3 4
    loop needs its size, and takes just 1 cards: 2 3 4 4 5 5 6 7 8 9
    """)
  expect page.contains("with 4 cards each") and page.contains("starts with 6 energy")
  expect page.contains("starts with 3 tokens")
  expect page.contains("""
    Up to four people can share the keyboard: start with --seats Ann,Bob,Max,Zed.
    While two or more are in, the board is covered. On your turn, the others look
    away and you press s to see your cards. Your move, or h, covers them again.
    """)
}

test "the rules come first, and reading them again pauses the game" {
  expect App.new(0, solo).is_reading_rules
  var terminal = start(quiet_round)
  before = terminal.press("1")
  expect terminal.press("?").contains("needs its size, and takes just 1")
  _ = terminal.wait(1h)
  expect terminal.press(each("?", " ", "\r", "\x1b")) == before
}

// Returns each row that has anything on it, with its number, as if moved right and down this far.
fn moved(screen: Str, right: Size, down: Size) -> List<(Int, Text)> {
  var rows = List<(Int, Text)>()
  for row, line in screen.lines() {
    if not line.is_blank() { rows.push((row + down, " ".repeat(right) + line.trim_end())) }
  }

  rows
}

test "the board and the rules are in the middle of a large terminal" {
  (size, right, down) = each(((100, 30), 10, 3), ((83, 27), 1, 1), ((81, 25), 0, 0))
  var terminal = start(example_deal)
  smallest = terminal.press(each("", "2   ", "?"))
  terminal.session.resize(size)
  expect moved(terminal.screen(), 0, 0) == moved(smallest, right, down)
}

test "a terminal that's too small pauses the game" {
  var terminal = start(quiet_round)
  before = terminal.press("1")
  terminal.session.resize(each((79, 24), (80, 23)))
  expect terminal.screen().contains("at least 80 by 24")
  _ = terminal.wait(1h)
  _ = terminal.press("   c")
  terminal.session.resize((80, 24))
  expect terminal.screen() == before
}
