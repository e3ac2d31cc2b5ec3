// The page that explains the game.
import extra/tui { Frame, Style }
import ./deck
import ./game { hand_size }
import ./marble { launch_energy }
import ./piece { Shape }
import ./seats { starting_tokens }

table rule(shape: Shape) -> Str {
  :drop  => "gives its size"
  :hill  => "needs its size, and takes half of it"
  :brake => "needs its size, and takes all of it"
  :loop  => "needs its size, and takes just 1"
}

pub fn draw(edit frame: Frame) {
  introduction = """
    Four players build one marble run, with {hand_size} cards each. Everyone sees a
    piece's shape, but only its builder knows its size. On your turn, either:
      BUILD a piece, which is a claim that the marble will still finish, or
      CHALLENGE the last builder, which turns the pieces over and runs it.
    The marble starts with {launch_energy} energy, and stops for good at the first piece
    that needs more than it has. Exactly enough is enough.
    """
  scoring = """
    If it stops anywhere, the last builder loses a token, whoever's piece it
    was. If it finishes, the challenger does. Everyone starts with {starting_tokens} tokens,
    and the last player who has any wins.
    A piece that stops the marble is a bluff, and your rivals will remember.
    "bluffed 1 of 5" means that 1 of 5 tested hills, brakes and loops did so.
    """
  sharing = """
    Up to four people can share the keyboard: start with --seats Ann,Bob,Max,Zed.
    While two or more are in, the board is covered. On your turn, the others look
    away and you press s to see your cards. Your move, or h, covers them again.
    """

  frame.put(1, 0, "IT'LL NEVER CLEAR THE LOOP", Style { bold: true })
  for row, line in introduction.lines() { frame.put(1, 2 + row, line, Style {}) }
  for row, shape in Shape.all {
    frame.put(3, 9 + row, shape.name.pad_end(7), Style { color: :cyan, bold: true })
    frame.append(rule(shape).pad_end(39), Style {})
    frame.append("cards: {deck.sizes(shape).map(size => "{size}").join(" ")}", Style { dim: true })
  }

  for row, line in scoring.lines() { frame.put(1, 14 + row, line, Style {}) }
  for row, line in sharing.lines() { frame.put(1, 20 + row, line, Style {}) }
}
