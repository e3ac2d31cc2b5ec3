// Positions from real deals, and a slow model of how their tracks could end. The model tries every
// card that a player hasn't seen. Don't share it with the real code, or one slip would change both.
import random
import ./deck
import ./game { Game }
import ./marble
import ./piece { Piece }
import ./sight { Sight }

// Returns each position of one game, just before a move. The players choose at random, but mostly
// among the cards that really work, so that tracks get long and the marble gets slow.
pub fn positions(seed: Int) -> List<Game> {
  var table = Game.new(seed), rng = random.new(seed), track = List<Piece>(), found = List<Game>()
  while not table.is_over() {
    found.push(table)
    hand = table.seen_by(table.turn).hand
    working = hand.filter(card => finishes(track + [card]))
    choices = if track.is_empty() or rng.below(3) == 0 { hand } else { working }
    if rng.choice(choices) is some(card) {
      table.build(hand.find(card) else panic("the card came from this hand"))
      track.push(card)
    } else {
      _ = table.challenge()
      track.clear()
    }
  }

  found
}

fn finishes(track: [Piece]) -> Bool { marble.run(track).size > track.size }

pub type Ending = finish | stop

// Returns each way that a challenge could end, for all that this player knows.
pub fn endings(seen: Sight) -> Set<Ending> {
  var unseen = deck.cards()
  own = seen.track.filter_map(next => next.size.map(size => Piece { shape: next.shape, size }))
  for card in seen.hand + own { unseen = without(unseen, card) }

  var found = Set<Ending>(), tried = Set<(Int, List<Piece>)>()
  explore(seen, [], unseen, edit tried, edit found)
  found
}

fn explore(
  seen: Sight,
  track: [Piece],
  unseen: [Piece],
  edit tried: Set<(Int, List<Piece>)>,
  edit found: Set<Ending>,
) {
  if not finishes(track) { return found.add(:stop) }
  next = seen.track.get(track.size) else return found.add(:finish)

  // The same cards in another order leave the marble with the same energy.
  if found.size == 2 or not tried.add((track.size, copy unseen)) { return }
  if next.size is some(size) {
    return explore(
      seen,
      track + [Piece { shape: next.shape, size }],
      unseen,
      edit tried,
      edit found,
    )
  }

  for card in unseen.filter(card => card.shape == next.shape) {
    explore(seen, track + [card], without(unseen, card), edit tried, edit found)
  }
}

fn without(cards: [Piece], card: Piece) -> List<Piece> {
  at = cards.find(card) else panic("no card is dealt twice")
  cards[..at] + cards[at + 1..]
}
