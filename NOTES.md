# Notes

## Open questions
- **Is a loop's printed requirement public?** The spec says that only a piece's owner knows its
  size, so the requirement is taken to be the loop's size, and is hidden until a challenge.
- **How do hills and brakes differ?** The spec gives a rule only for loops. Here every obstacle
  needs its size. A brake keeps all of that, a hill keeps half, and a loop keeps 1.
- **How many of the four players are people?** One. A shared screen couldn't hide a second hand.
- **What is a past bluff?** A piece that stopped the marble when the track was turned over. In about
  half of the runs that stop, that isn't the last builder's piece, so the player who pays gets no
  bluff on their record. It could instead be the last builder's claim that proved false.
- **Are the shapes in a hand public?** No. A shape is seen once it's on the track.
- **Should the computers' odds be exact?** They're exact about what's certain, and otherwise let two
  hidden pieces be the same card. That's off by more than 5 points in about 1 position in 100, and
  has been off by 45. Counting every deal would be slower, and would change how they play.

## Rules that must always hold
1. **The marble obeys the numbers.** It clears a loop only if it arrives with at least the loop's
   requirement, it stops at the first piece that it can't pass, and the energy shown at each joint
   is the whole number that it really has there.
2. **The one who was wrong pays.** A challenge costs the last builder one token if the marble
   stops, and the challenger one if it finishes. Nobody loses a token in any other way.
3. **Nobody peeks.** Until a challenge, neither my screen nor a computer player knows the size of
   anyone else's piece. Computers go by their own cards, the visible shapes and past bluffs alone.
4. **Nobody switches a piece.** What I build leaves my hand, goes on the end of the track, and is
   the same piece when it's turned over.
5. **The game never gets stuck.** Turns go round the players who still have tokens, whoever has
   the turn has a move, and the game ends with one winner.

## Other rules
- You start the first round. The loser starts each later one, or the next player if the loser is
  out.
- Hands aren't refilled during a round, so a player with no cards has to challenge. An empty track
  can't be challenged.
- Every round is dealt from the whole deck, shuffled again.
- A marble with no energy left still rolls on to the next piece, or finishes.
- The last builder pays even if an earlier player's piece stopped the marble, but the bluff goes on
  that earlier player's record. Pieces that the marble never reached aren't counted.
- Whatever its temperament, a computer challenges a track that it can tell will stop, and never
  chooses a move that's sure to cost it a token while it has another. It knows that the round's last
  card will be challenged.
- Once you're out, the computers play on, and you see no sizes until each challenge.
- The game is paused while the rules are open or the terminal is too small.
- On a track of nine pieces or more, a label is an initial and a size, such as `L7` for a loop.
- A new game takes the next seed, and forgets past bluffs. Nothing is saved, and q doesn't ask first.
