# Notes

## Open questions
None.

## Rules that must always hold
1. **The marble obeys the numbers.** It clears a loop only if it arrives with at least the loop's
   requirement, it stops at the first piece that it can't pass, and the energy shown at each joint
   is the whole number that it really has there.
2. **The one who was wrong pays.** A challenge costs the last builder one token if the marble
   stops, and the challenger one if it finishes. Nobody loses a token in any other way.
3. **Nobody peeks.** While two or more people are in, the screen gives away nothing of a hand or a
   hidden size, except a person's own, on their own turn, after they've pressed s. With one person
   in, it gives away only theirs. Wherever they sit, computers go by their own cards, the visible
   shapes and past bluffs alone.
4. **Nobody switches a piece.** What I build leaves my hand, goes on the end of the track, and is
   the same piece when it's turned over.
5. **The game never gets stuck.** Turns go round the players who still have tokens, whoever has
   the turn has a move, and the game ends with one winner.
6. **Nobody moves for a person.** In a covered round, they build or challenge only while their own
   cards are showing.
7. **The forecast is never wrong.** If the track is challenged, "will" finishes, "can't" stops, and
   a marble that finishes has an energy within the numbers shown.
8. **A key for hiding cards never shows any.** s only shows cards, and h only hides them.
9. **One slip never throws a game away.** From a game's first piece, while a person could still win,
   n is refused, and q asks first in a terminal that's large enough. Asking changes nothing in the
   game, and shows nothing that was hidden.
10. **A computer never chooses a sure loss while it has a move that isn't one.** README.md says what
    counts as one.

## Other rules
- A loop's requirement is its size, and is hidden like any other.
- Every obstacle needs its size. A brake keeps all of that, a hill keeps half, and a loop keeps 1.
- Hands are private, shapes included. Cards that were never built are never shown to anyone else.
- The first seat starts the first round. The loser starts each later one, or the next player if the
  loser is out.
- A seed deals the same cards to the same seats, whoever sits there. Colors go with the seats too.
- A computer is always written Ada, Max or Zed. A person's name is shown as it was typed, and the
  commentary uses it. Only the player of a game without `--seats` is "You".
- A name is cut to five letters in the row of seats. Under a piece it's cut to leave a gap, but
  never below three letters. The commentary gives it in full.
- Whether a round is covered depends on who was in when it began, up to the end of its verdict.
- In a covered round, s works only on a person's turn, and 1 to 4 and c only after it, even for a
  person with no cards. The board is covered again when they move, press h, open the rules or
  make the terminal too small. Only the move ends their turn.
- Ctrl-Z leaves the board as it was, so a hand that was showing is showing again after `fg`.
- The run and the verdict of a covered round show no hand, and every size starts as "?".
- Hands aren't refilled during a round, so a player with no cards has to challenge. An empty track
  can't be challenged.
- The verdict says that a challenger who pays "had to challenge" if they had no cards, and otherwise
  that they "doubted it".
- Every round is dealt from the whole deck, shuffled again.
- A marble with no energy left still rolls on to the next piece, or finishes.
- A bluff belongs to the piece that stopped the marble. So the last builder may pay while an earlier
  player gets the bluff on their record. Pieces that the marble never reached aren't counted.
- Whatever its temperament, a computer challenges a track that it can tell will stop.
- If a computer's first choice is a sure loss, it chooses again in the same way among its other
  moves. If they're all sure losses, it keeps its first choice.
- The computers' odds needn't be exact while the result is in doubt.
- Once every person is out, the computers play on, and no sizes are shown until each challenge.
- The forecast is in the row above the commentary, from a round's first piece until the challenge,
  whoever's turn it is. It says that the marble will, may or can't finish, with the least and the
  most energy of the runs that finish.
- The forecast goes by the person whose cards are on show. Their pieces have their real sizes. Each
  other piece, on its own, may be any size of which they don't have every copy, in their hand or on
  the track. With nobody's cards on show, it goes by the shapes and the whole deck.
- The game is paused while the rules are open, q is asking or the terminal is too small. A computer
  that was thinking then gets its full time again.
- While q is asking, a hand that was showing stays on show, and Ctrl-Z still suspends. If the
  terminal becomes too small, y and n do nothing, and the question is back once there's room.
- On a track of nine pieces or more, a label is an initial and a size, such as `L7` for a loop.
- A new game keeps the seats, takes the next seed, and forgets past bluffs. Nothing is saved.
