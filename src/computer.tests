import random
import ./deck
import ./game { Game, hand_size }
import ./helpers { brake, drop, hidden, hill, loop_of, own, seeing }
import ./piece { Shape }
import ./positions { endings, positions }
import ./sight { History, SeenPiece }

fn record(bluffs: Size, tried: Size) -> History {
  require bluffs <= tried

  History { tried, bluffs }
}

test "a computer challenges a track that it knows will fail, if building looks bad" {
  seen = seeing([own(loop_of(9)), hidden(:brake)], [drop(5), hill(2)])
  expect choose(seen, 0, each(Temperament.all)) == :challenge
}

test "a computer never challenges a track that can't fail" {
  seen = seeing([hidden(:drop), hidden(:brake)], [loop_of(9)])
  expect choose(seen, 0, each(Temperament.all)) == :build(0)
}

// Seed 704, round 2. With the only brake 4 in hand, two brakes take 6 at most.
test "a computer doesn't challenge a track that can't fail, however bad its cards are" {
  track = [hidden(:brake), SeenPiece { ..hidden(:brake), builder: 2 }]
  var seen = seeing(track, [hill(6), brake(4), loop_of(4), loop_of(5)])
  seen.histories = [record(0, 1), record(1, 2), record(0, 0), record(0, 1)]
  expect choose(seen, 3, each(Temperament.all)) is :build(_)
}

// Seed 561, round 7. The marble has 5 after the loop, and only one brake 3 is left.
test "a computer doesn't challenge a track that could only fail with one card used twice" {
  track = [
    SeenPiece { ..own(loop_of(5)), builder: 3 },
    hidden(:brake),
    SeenPiece { ..hidden(:brake), builder: 2 },
  ]
  var seen = seeing(track, [brake(3), brake(4), loop_of(5)])
  seen.histories = [record(0, 1), record(0, 4), record(2, 7), record(1, 6)]
  expect choose(seen, 3, each(Temperament.all)) is :build(_)
}

// Seed 1327, round 9. Both hidden brakes would have to be the deck's only brake 1.
test "a computer challenges a track that could only finish with one card used twice" {
  track = [hidden(:loop), own(brake(4)), hidden(:brake), own(drop(1)), hidden(:brake)]
  var seen = seeing(track, [drop(2), hill(6)])
  seen.histories = [record(0, 9), record(0, 7), record(2, 8), record(0, 6)]
  expect choose(seen, 0, each(Temperament.all)) == :challenge
}

// Seed 32, round 8. The rival has built all four cards, and the marble can't have more than 7.
test "a computer doesn't bluff when the next player has to challenge" {
  track = [
    hidden(:brake),
    own(brake(4)),
    hidden(:drop),
    own(drop(1)),
    hidden(:brake),
    own(drop(4)),
    hidden(:brake),
  ]
  var seen = seeing(track, [loop_of(8)])
  seen.histories = [record(0, 7), record(2, 9), record(1, 7), record(1, 5)]
  expect choose(seen, 0, each(Temperament.all)) == :challenge
}

// Returns what each computer would do here, if everyone were a stranger, honest or a known bluffer.
fn every_choice(seen: Sight, seat: Seat) -> List<Move> {
  [record(0, 0), record(0, 9), record(3, 3)].flat_map(past => {
    Temperament.all.map(
      temperament => choose(Sight { ..seen, histories: [past; 4] }, seat, temperament)
    )
  })
}

// A computer that can tell how a challenge would end makes it if it would win, and not otherwise.
fn expect_no_gamble(seen: Sight, seat: Seat) {
  possible = endings(seen)
  if seen.hand.is_empty() or possible.size > 1 { return }
  for move in every_choice(seen, seat) { expect (move is :challenge) == possible.has(:stop) }
}

test "a computer acts on what's certain, anywhere in a game" (seed: Int) {
  for position in positions(seed) {
    expect_no_gamble(position.seen_by(position.turn), position.turn)
  }
}

test "a computer acts on what's certain, on every track of three hidden pieces" {
  track = [hidden(each(Shape.all)), hidden(each(Shape.all)), hidden(each(Shape.all))]
  for card in deck.cards() { expect_no_gamble(seeing(track, [card]), 0) }
}

// A second version of `is_sure_loss`, to check it against. The real game says what everyone would
// see, and whether the next player is left with a choice.
fn is_sure_loss_by_model(position: Game, move: Move) -> Bool {
  seat = position.turn
  :build(card) = move else return not endings(position.seen_by(seat)).has(:stop)
  var after = copy position
  after.build(card)
  witness = if after.can_build(0) { none } else { some(seat) }
  not endings(after.seen_by(witness)).has(:finish)
}

fn expect_no_sure_loss(seen: Sight, seat: Seat, is_sure_loss_here: fn(Move) -> Bool) {
  var legal: List<Move> = List.filled_by(seen.hand.size, card => :build(card))
  if not seen.track.is_empty() { legal.push(:challenge) }
  sure_losses = legal.filter(move => is_sure_loss_here(move))
  if sure_losses.is_empty() or sure_losses == legal { return }
  for move in every_choice(seen, seat) { expect not sure_losses.has(move) }
}

fn expect_no_sure_loss_in_game(seed: Int) {
  for position in positions(seed) {
    seat = position.turn
    expect_no_sure_loss(position.seen_by(seat), seat, move => is_sure_loss_by_model(position, move))
  }
}

test "a computer chooses a sure loss only if every move is one" (seed: Int) {
  set_time_limit(120s)
  expect_no_sure_loss_in_game(seed)
}

test "a computer avoids a sure loss in a game where one is tempting" {
  expect_no_sure_loss_in_game(-45881674)
}

// Returns every hand of three cards that has no drop to get its holder out of trouble.
fn awkward_hands() -> List<List<Piece>> {
  cards = deck.cards().filter(card => card.shape is not :drop)
  var hands = Set<List<Piece>>()
  for first in 0..cards.size {
    for second in first + 1..cards.size {
      for third in cards[second + 1..] { hands.add([cards[first], cards[second], third]) }
    }
  }

  hands.keys()
}

// Real games seldom come so close to the edge.
test "a computer with awkward cards avoids a sure loss, on every track of three hidden pieces" {
  set_time_limit(120s)
  track = [hidden(each(Shape.all)), hidden(each(Shape.all)), hidden(each(Shape.all))]
  sure_loss_shapes =
    Shape.all.filter(shape => not endings(seeing(track + [hidden(shape)])).has(:finish))
  if sure_loss_shapes.is_empty() { return }

  for hand in awkward_hands() {
    seen = seeing(track, hand)
    expect_no_sure_loss(seen, 0, move => match move {
      :build(card) => sure_loss_shapes.has(hand[card].shape)
      :challenge => not endings(seen).has(:stop)
    })
  }
}

// Max likes the hill best, and a challenge better. With the hill left out, he'd build the brake.
test "a sure loss in its hand doesn't change a move that isn't one" {
  track = [hidden(:hill), hidden(:hill), hidden(:brake)]
  seen = Sight { ..seeing(track, [hill(8), brake(1), loop_of(2)]), histories: [record(0, 9); 4] }
  expect is_sure_loss(seen, 0, :build(0)) and choose(seen, 0, :brash) == :challenge
}

test "a computer can tell when the next player has no cards, however many are still in" {
  var game = Game.new(0)
  while not game.is_over() {
    while game.can_build(0) {
      seat = game.turn
      game.build(0)
      expect forces_challenge(game.seen_by(seat)) == not game.can_build(0)
    }

    _ = game.challenge()
  }
}

test "the round's last card is as risky as it's likely to stop the marble" {
  track = List.filled_by(7, at => if at % 2 == 0 { hidden(:drop) } else { own(brake(at / 2 + 1)) })
  seen = seeing(track, [loop_of(9)])
  risk = 1.0 - chance_to_finish(seeing(track + [own(loop_of(9))]))
  expect 0.0 < risk < 1.0 and risk_of_building(seen, 0, loop_of(9)) == risk
}

test "a computer opens with a safe card, and keeps its drop" {
  expect choose(seeing([], [drop(3), loop_of(9), brake(2)]), 0, :careful) == :build(2)
}

test "a computer with no cards challenges" {
  expect choose(seeing([hidden(:drop)]), 0, :brash) == :challenge
}

test "a computer challenges a known bluffer where it would trust a stranger" {
  var seen = seeing([hidden(:brake), hidden(:loop)], [drop(3)])
  expect choose(seen, 0, :careful) == :build(0)
  seen.histories[1] = History { tried: 4, bluffs: 4 }
  expect choose(seen, 0, :careful) == :challenge
}

// Counts the challenges to every track of two hidden pieces, with each card as the whole hand.
fn challenges(temperament: Temperament) -> Int {
  tracks = Shape.all.flat_map(first => Shape.all.map(second => [hidden(first), hidden(second)]))
  tracks.sum(track => {
    deck.cards().count(card => choose(seeing(track, [card]), 0, temperament) is :challenge)
  })
}

test "a jumpy computer challenges the most, and a brash one the least" {
  expect challenges(:brash) < challenges(:careful) < challenges(:jumpy)
}

test "a brash computer builds the larger of two safe cards" {
  seen = seeing([], [brake(1), brake(4)])
  expect choose(seen, 0, :brash) == :build(1) and choose(seen, 0, :careful) == :build(0)
}

type Strategy = always_build | always_challenge | at_random

fn Strategy.choose(self, game: Game, edit rng: random.Rng) -> Move {
  card = if self is :at_random { rng.below(hand_size) } else { 0 }
  wants_to_challenge = self is :always_challenge and game.can_challenge()
  if wants_to_challenge or not game.can_build(card) { :challenge } else { :build(card) }
}

test "a player who doesn't think wins less than half of a fair share of games" {
  strategy = each(Strategy.all)
  var wins = 0, rng = random.new(1)
  for seed in 0..64 {
    var game = Game.new(seed)
    while not game.is_over() {
      move = if game.turn == 0 {
        strategy.choose(game, edit rng)
      } else {
        choose(game.seen_by(game.turn), game.turn, Temperament.all[game.turn - 1])
      }

      match move {
        :build(card) => game.build(card)
        :challenge => _ = game.challenge()
      }
    }

    if game.tokens[0] > 0 { wins += 1 }
  }

  expect wins < 8
}
