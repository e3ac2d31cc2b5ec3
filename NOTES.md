# Notes

## Open questions
None.

## Rules that must always hold
1. **The marble obeys the numbers.** It clears a loop only if it arrives with at least the loop's
   requirement, it stops at the first piece that it can't pass, and the energy shown at each joint
   is the whole number that it really has there.
2. **The one who was wrong pays.** A challenge costs the last builder one token if the marble
   stops, and the challenger one if it finishes. Nobody loses a token in any other way.
3. **Nobody peeks.** While two or more people are in, the screen gives away nothing of a hand or a
   hidden size, except a person's own, on their own turn, after they've pressed s. With one person
   in, it gives away only theirs. Wherever they sit, computers go by their own cards, the visible
   shapes and past bluffs alone.
4. **Nobody switches a piece.** What I build leaves my hand, goes on the end of the track, and is
   the same piece when it's turned over.
5. **The game never gets stuck.** Turns go round the players who still have tokens, whoever has
   the turn has a move, and the game ends with one winner.
6. **Nobody moves for a person.** In a covered round, they build or challenge only while their own
   cards are showing.
7. **The forecast is never wrong.** If the track is challenged, "will" finishes, "can't" stops, and
   a marble that finishes has an energy within the numbers shown.
8. **A key for hiding cards never shows any.** s only shows cards, and h only hides them.
9. **One slip never throws a game away.** From a game's first piece, while a person could still win,
   n is refused, and q asks first in a terminal that's large enough. Asking changes nothing in the
   game, and shows nothing that was hidden.
10. **A computer never chooses a sure loss while it has a move that isn't one.** README.md says what
    counts as one.

## Other rules
SPEC.md and README.md give the rest.

- **Seeds and seats.** A seed deals the same cards to the same seats, whoever sits there. Colors go
  with the seats too. A new game takes the next seed, and forgets past bluffs.
- **Names.** A computer is always written Ada, Max or Zed, and a person's name as it was typed. Only
  the player of a game without `--seats` is "You". The commentary gives a name in full. It's cut to
  five letters in the row of seats, and under a piece it's cut to leave a gap, but never below
  three.
- **Labels.** On a track of nine pieces or more, a label is an initial and a size, such as `L7` for
  a loop.
- **The verdict.** A challenger who pays "had to challenge" if they had no cards, and otherwise
  "doubted it".
- **A covered round** stays covered to the end of its verdict, even if that puts someone out. Its
  run and verdict show no hand, and every size starts as "?". A person with no cards still has to
  press s before c. Covering the board without a move doesn't end a turn.
- **Pauses.** The game is paused while the rules are open, q is asking or the terminal is too small.
  A computer that was thinking then gets its full time again. If the terminal becomes too small
  while q is asking, y and n do nothing, and the question is back once there's room.
- **A hand that's showing** stays on show while q is asking, and is showing again after Ctrl-Z and
  `fg`. Ctrl-Z suspends the game even while q is asking.
- **A computer's choice.** Its odds needn't be exact while the result is in doubt. If its first
  choice is a sure loss, it chooses again in the same way among its other moves. If they're all sure
  losses, it keeps its first choice.
