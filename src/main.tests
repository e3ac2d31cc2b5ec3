// These tests run the real main on a fake terminal. Time is simulated, so waiting takes no time.
import sockets { FakeSignals }
import system { FakeEnv, FakeLog, FakeStdin, FakeStdout }
import unix { FakeTerminal }
import extra/tui

with Env = FakeEnv.new(),
  Log = FakeLog.new(),
  Signals = FakeSignals.new(),
  Stdin = FakeStdin { input: [], stays_open: true },
  Stdout, Console = FakeStdout.new(),
  Terminal = FakeTerminal.new()

test "q and y quit, and the terminal is put back" {
  // If the q were lost, the program would rightly keep running.
  run_as_written()
  Stdin.after(1s, "\r1")
  Stdin.after(2s, "q")
  Stdin.after(3s, "y")
  expect main() == 0 and Terminal.mode is :normal
  expect Stdout.out.contains("thinking") and last_screen().contains("Quit this game?")
}

test "Ctrl-C never asks, and isn't a success" {
  run_as_written()
  Stdin.after(1s, each("\x03", "\r1\x03", "\r1q\x03"))
  expect main() == 130
}

test "the terminal is put back after SIGTERM" {
  run_as_written()  // If the signal were lost, the program would rightly keep running.
  Signals.after(1s, :term)
  _ = main()
  expect Terminal.mode is :normal and Signals.exit_signal == :term
}

test "it says so if there's no terminal" {
  Terminal.attached = false
  expect main() == 1 and Log.lines.any(line => line.contains("can't use the terminal"))
}

test "a seed that isn't a number is refused" {
  Env.arguments = ["--seed", "seven"]
  expect main() == 2
}

test "--seed chooses the deal, and otherwise chance does" {
  run_as_written()
  if each(true, false) { Env.arguments = ["--seed", "1"] } else { Random.below.answer_next(1) }
  Stdin.after(1s, "\r1   c ")
  Stdin.after(2s, "qy")
  expect main() == 0 and last_screen().contains("drop 4   hill 6   brake 3  drop 4")
}

// Only changed cells are sent, so this replays the output up to where the program leaves its
// screen.
fn last_screen() -> Text {
  var screen = tui.Pane.new(80, 24, 0)
  _ = screen.push(Stdout.out.cut_bytes("\x1b[?1049l").0)
  screen.frame(0).text()
}

test "--seats chooses the players" {
  run_as_written()
  Env.arguments = ["--seed", "7", "--seats", "Ann,ada,Bob,Zed"]
  Stdin.after(1s, "\rs1")
  Stdin.after(1m, "qy")
  expect main() == 0 and last_screen().contains("Ada adds a brake")
  expect last_screen().contains("Bob's turn. Everyone else look away, then Bob presses s.")
}

test "bad seats are refused with their reason, before the game opens" {
  (names, reason) = each(
    ("Ann,Bob,Max", "exactly four names"),
    ("Ann,Bob,Ada,Max,Zed", "exactly four names"),
    ("Ann,,Max,Zed", "an empty name"),
    ("Ann,B0b,Max,Zed", "isn't all English letters"),
    ("Alexandra,Bob,Max,Zed", "more than eight letters"),
    ("you,Bob,Max,Zed", "the name \"You\""),
    ("Ann,Max,Max,Zed", "the same first three letters"),
    ("Ann,anna,Max,Zed", "the same first three letters"),
  )
  Env.arguments = ["--seats", names]
  expect main() == 2 and Stdout.out.is_empty() and Log.lines.any(line => line.contains(reason))
}

// No key or timer comes with a resize, so this needs the real event loop as well as a Session.
test "a terminal that shrinks and grows back covers the board, unless it stayed large enough" {
  run_as_written()
  (columns, rows, is_covered) = each((60, 20, true), (79, 24, true), (100, 30, false))
  Env.arguments = ["--seed", "7", "--seats", "Ann,Bob,Cleo,Dmitri"]
  Stdin.after(1s, "\rs")
  Terminal.after(2s, columns, rows)
  Signals.after(2s, :winch)
  Terminal.after(3s, 80, 24)
  Signals.after(3s, :winch)
  Stdin.after(4s, "q")
  expect main() == 0
  expect last_screen().contains("Ann presses s") == is_covered
  expect last_screen().contains("hill 6") != is_covered
}
