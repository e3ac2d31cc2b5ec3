// What one player can be sure of. Unlike the odds, this is exact: no card is in two places at once.
import ./marble
import ./piece { Energy, Piece, Shape, largest_size }
import ./sight { SeenPiece, Sight }

// Swapping a card for a kinder one of its shape never stops the marble. So if any hidden cards let
// it finish, the kindest do, and if any stop it, the harshest do.
pub fn could_finish(seen: Sight) -> Bool {
  try_every_order(seen.track, best_cards_to(:finish, seen)).has(:finish)
}

pub fn could_stop(seen: Sight) -> Bool {
  try_every_order(seen.track, best_cards_to(:stop, seen)).has(:stop)
}

type Ending = finish | stop

// Returns a card for each hidden piece: the kindest if the marble is to finish, and the harshest if
// it's to stop. They're chosen from those that this player hasn't held.
fn best_cards_to(ending: Ending, seen: Sight) -> List<Piece> {
  Shape.all.flat_map(shape => {
    wants_largest = (shape is :drop) == (ending is :finish)
    cards = seen.unseen_cards(shape).sorted_by(card => card.size)
    needed = seen.track.count(next => next.shape == shape and next.size is none)
    if wants_largest { copy cards.last_items(needed) } else { copy cards.first_items(needed) }
  })
}

// One way that the marble could have come this far, and the hidden cards that are still ahead.
data Guess { energy: Energy, ahead: List<Piece> }

fn try_every_order(track: [SeenPiece], hidden_cards: [Piece]) -> Set<Ending> {
  claim never panics

  var endings = Set<Ending>()
  var guesses = Set.of([Guess { energy: marble.launch_energy, ahead: copy hidden_cards }])
  for at, next in track {
    // This limits the energies, to show that they can't overflow.
    invariant every guess in guesses { guess.energy <= marble.launch_energy + largest_size * at }

    var after = Set<Guess>()
    for guess in guesses {
      for (card, ahead) in ways_to_fill(next, guess.ahead) {
        if card.pass(guess.energy) is some(energy) {
          after.add(Guess { energy, ahead })
        } else {
          endings.add(:stop)
        }
      }
    }

    guesses = after
  }

  if not guesses.is_empty() { endings.add(:finish) }
  endings
}

// Returns each card that the next piece could be, with the hidden cards that it leaves.
fn ways_to_fill(next: SeenPiece, hidden_cards: [Piece]) -> List<(Piece, List<Piece>)> {
  if next.size is some(size) {
    return [(Piece { shape: next.shape, size }, copy hidden_cards)]
  }

  var found = List<(Piece, List<Piece>)>()
  for at, card in hidden_cards {
    if card.shape == next.shape {
      found.push((card, hidden_cards[..at] + hidden_cards[at + 1..]))
    }
  }

  found
}
