// Estimates whether the marble will finish, from what one player can see.
import ./marble
import ./piece { Energy, Piece, largest_size }
import ./sight { History, Sight }

// The chance that the marble is still rolling, for each amount of energy that it might have.
type Chances = Map<Energy, F64>

// A hidden piece may be any card of its shape that this player hasn't held. Hidden pieces are taken
// to be independent, which ignores that two of them can't be the same card.
pub fn chance_to_finish(seen: Sight) -> F64 {
  claim never panics

  var chances: Chances = Map.of_pairs([(marble.launch_energy, 1.0)])
  for at, next in seen.track {
    invariant is_at_most(chances, marble.launch_energy + largest_size * at)

    chances = roll_over(chances, seen.candidates(next), bluff_weight(seen.histories[next.builder]))
  }

  chances.values().sum()
}

// How likely a player is to build a card that stops the marble, compared with one that doesn't. A
// stranger gets one half, and the added numbers keep one round from settling a reputation.
fn bluff_weight(history: History) -> F64 {
  passed = history.tried - history.bluffs
  1.5 * F64(history.bluffs + 1) / F64(passed + 3)
}

// This limits the energies, to show that they can't overflow.
spec fn is_at_most(chances: Chances, most: Int) -> Bool {
  every energy, _ in chances { energy <= most }
}

// Moves the marble over a piece that's one of the candidates.
fn roll_over(before: Chances, candidates: [Piece], stopper_weight: F64) -> Chances {
  proved require is_at_most(before, Int.max_value() - largest_size)

  claim never panics
  claim every most: Int {
    if is_at_most(before, most) { is_at_most(result, most + largest_size) }
  }

  var after: Chances = Map()
  for arriving, chance in before {
    outcomes = candidates.filter_map(candidate => candidate.pass(arriving))
    total_weight = F64(outcomes.size) + stopper_weight * F64(candidates.size - outcomes.size)
    for leaving in outcomes { after.get_or_insert(leaving, 0.0) += chance / total_weight }
  }

  after
}
