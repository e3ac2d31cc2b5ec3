// How the computer players choose a move. They're given a Sight and never the Game, so they can't
// peek.
import ./certainty { could_finish, could_stop }
import ./game { hand_size }
import ./odds { chance_to_finish }
import ./piece { Piece }
import ./seats { Seat }
import ./sight { SeenPiece, Sight }

pub type Move = build(Size) | challenge

// A player with more suspicion challenges sooner, and one with more swagger likes large obstacles.
pub table Temperament | suspicion: F64 | swagger: F64 {
  careful             | 1.0            | 0.0
  brash               | 0.9            | 0.03
  jumpy               | 1.3            | 0.01
}

// A drop is the only way out of a tight spot, so spending one has a price.
const price_of_a_drop = 0.1

pub fn choose(seen: Sight, seat: Seat, temperament: Temperament) -> Move uses nothing {
  claim never panics
  claim terminates
  claim if result is :build(card) { card < seen.hand.size }
  claim if result is :challenge { seen.hand.is_empty() or not seen.track.is_empty() }

  // It chooses a sure loss only if every move is one.
  claim if is_sure_loss(seen, seat, result) {
    is_sure_loss(seen, seat, :challenge)
      and every card in 0..seen.hand.size { is_sure_loss(seen, seat, :build(card)) }
  }

  // The odds are only estimates, so they can favor a card that's a sure loss. Such cards are set
  // aside only then, since doing it first would also change some moves that are sound.
  every_card = List.filled_by(seen.hand.size, card => Size(card))
  favorite = choose_among(seen, seat, every_card, temperament)
  if not is_sure_loss(seen, seat, favorite) { return favorite }

  with_a_chance = every_card.filter(card => not is_sure_loss(seen, seat, :build(card)))
  prove every card in 0..seen.hand.size {
    every_card[card] == card and (with_a_chance.has(card) or is_sure_loss(seen, seat, :build(card)))
  }

  if with_a_chance.is_empty() and is_sure_loss(seen, seat, :challenge) { return favorite }
  choose_among(seen, seat, with_a_chance, temperament)
}

// README.md lists the three kinds: a challenge, the round's last card, and any other piece. A
// computer looks no further ahead than that.
fn is_sure_loss(seen: Sight, seat: Seat, move: Move) -> Bool {
  proved require if move is :build(card) { card < seen.hand.size }

  match move {
    :challenge => is_challenge_a_sure_loss(seen)
    :build(card) => is_piece_a_sure_loss(after_building(seen, seat, seen.hand[card]))
  }
}

// It can tell that the marble will finish. An empty track counts too, since it can't be challenged.
fn is_challenge_a_sure_loss(seen: Sight) -> Bool { seen.track.is_empty() or not could_stop(seen) }

fn is_piece_a_sure_loss(after: Sight) -> Bool {
  if forces_challenge(after) {
    // It's the round's last card, and its builder can tell that the marble will stop.
    not could_finish(after)
  } else {
    // Everyone can tell that the marble will stop, from the shapes and the deck alone.
    not could_finish(from_outside(after))
  }
}

// Challenges, or builds the best of these cards.
fn choose_among(seen: Sight, seat: Seat, cards: [Size], temperament: Temperament) -> Move {
  proved require every card in cards { card < seen.hand.size }

  claim match result {
    :build(card) => cards.has(card)
    :challenge => cards.is_empty() or not is_sure_loss(seen, seat, :challenge)
  }

  best = cards.min_by(card => {
    risk_of_building(seen, seat, seen.hand[card]) - appeal(seen.hand[card], temperament)
  }) else return :challenge

  // What's certain comes first. The odds only count when a challenge could go either way.
  if is_challenge_a_sure_loss(seen) { return :build(best) }
  if not could_finish(seen) { return :challenge }
  if odds_favor_challenge(seen, seat, seen.hand[best], temperament) {
    :challenge
  } else {
    :build(best)
  }
}

// Whether a challenge seems less likely to cost a token than building this card.
fn odds_favor_challenge(seen: Sight, seat: Seat, card: Piece, temperament: Temperament) -> Bool {
  proved require seen.hand.has(card)

  // A challenge loses just when the marble finishes.
  chance_to_finish(seen) < temperament.suspicion * risk_of_building(seen, seat, card)
}

fn appeal(card: Piece, temperament: Temperament) -> F64 {
  if card.shape is :drop { -price_of_a_drop } else { temperament.swagger * F64(card.size) }
}

// Building loses if the marble stops and the next player challenges.
fn risk_of_building(seen: Sight, seat: Seat, card: Piece) -> F64 {
  proved require seen.hand.has(card)

  after = after_building(seen, seat, card)
  (1.0 - chance_to_finish(after)) * chance_of_challenge(after)
}

// A challenge is likelier the worse the track looks from outside. So a bluff is worth making when
// it looks harmless, and the next player has a choice.
fn chance_of_challenge(after: Sight) -> F64 {
  if forces_challenge(after) { 1.0 } else { 1.0 - chance_to_finish(from_outside(after)).powi(2) }
}

// Turns go round, so the next player has no cards just when every builder has built a whole hand.
fn forces_challenge(after: Sight) -> Bool {
  after.track.all(built => after.track.count(other => other.builder == built.builder) == hand_size)
}

fn after_building(seen: Sight, seat: Seat, card: Piece) -> Sight {
  proved require seen.hand.has(card)

  var after = copy seen
  after.hand.remove(seen.hand.find(card) else panic("the card came from this hand"))
  after.track.push(SeenPiece { builder: seat, shape: card.shape, size: card.size })
  after
}

fn from_outside(seen: Sight) -> Sight {
  track = seen.track.map(known => SeenPiece { ..known, size: none })
  Sight { hand: [], track, histories: seen.histories }
}
