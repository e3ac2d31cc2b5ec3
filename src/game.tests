import ./helpers { brake, drop, hill, loop_of }

// A game in which seat 0 is about to start a round with these hands.
fn dealt(hands: Hands, tokens: Tokens = [3, 3, 3, 3]) -> Game {
  require tokens[0] > 0 and not hands[0].is_empty()
  require hands.all(hand => hand.size <= hand_size)

  Game { tokens, turn: 0, hands, track: [], rng: random.new(0) }
}

test "the challenger pays if the marble finishes" {
  var game = dealt([[drop(2)], [loop_of(8)], [], []])
  game.build(0)
  game.build(0)
  showdown = game.challenge()
  expect showdown.joints == [6, 8, 7] and showdown.stopper() is none
  expect game.tokens == [3, 3, 2, 3] and game.turn == 2
}

test "the last builder pays if the marble stops, even at someone else's piece" {
  var game = dealt([[loop_of(7)], [drop(5)], [], []])
  game.build(0)
  game.build(0)
  expect game.challenge().stopper() == Placed { builder: 0, piece: loop_of(7) }
  expect game.tokens == [3, 2, 3, 3] and game.turn == 1
}

test "nobody can challenge an empty track, and a player with no cards can only challenge" {
  var game = dealt([[hill(2)], [], [], []])
  expect not game.can_challenge() and not game.can_build(1)
  game.build(0)
  expect game.can_challenge() and not game.can_build(0)
}

test "a player who loses their last token gets no more cards or turns" {
  var game = dealt([[brake(1)], [], [], []], [3, 1, 0, 3])
  game.build(0)
  _ = game.challenge()
  expect game.turn == 3 and game.hands.map(hand => hand.size) == [4, 0, 0, 4]
}

test "no card is dealt twice" (seed: Int) {
  cards = Game.new(seed).hands.flat_map(hand => hand)
  expect cards.size == 16
  for card in cards {
    expect cards.count(other => other == card) <= deck.cards().count(other => other == card)
  }
}

fn Game.play_short_round(edit self) {
  @build(0)
  _ = @challenge()
}

// A hand that came round again would be known from the last time that it was turned over.
test "each round has new hands" (seed: Int) {
  var game = Game.new(seed), deals = List<Hands>()
  while not game.is_over() {
    expect not deals.has(game.hands)
    deals.push(game.hands)
    game.play_short_round()
  }
}

test "every seat gets its fair share of each card, in the first round and the next" {
  (is_first_round, games) = (each(true, false), 600)
  var received = Map<(Seat, Piece), Int>()
  for seed in 0..games {
    var game = Game.new(seed)
    if not is_first_round { game.play_short_round() }
    for seat in 0..seat_count {
      for card in game.hands[seat] { received.increment((seat, card)) }
    }
  }

  cards = deck.cards()
  for seat in 0..seat_count {
    for card in cards {
      fair_share = games * hand_size * cards.count(other => other == card) / cards.size
      expect fair_share / 2 < (received.get((seat, card)) else 0) < fair_share * 3 / 2
    }
  }
}

test "any moves lead to one winner, within eleven rounds" (seed: Int, choices: u8) {
  var game = Game.new(seed), rng = random.new(choices), rounds = 0
  while not game.is_over() {
    card = rng.below(hand_size)
    if game.can_build(card) {
      game.build(card)
    } else {
      _ = game.challenge()
      rounds += 1
    }
  }

  expect 9 <= rounds <= 11 and game.tokens.count(held => held > 0) == 1
  expect not game.can_build(0) and not game.can_challenge()
}

test "a player sees every shape, and only their own sizes" {
  var game = dealt([[hill(4), drop(1)], [loop_of(8), brake(2)], [], []])
  game.build(0)
  game.build(0)
  expect game.seen_by(1).hand == [brake(2)]
  expect game.seen_by(1).track == [
    SeenPiece { builder: 0, shape: :hill, size: none },
    SeenPiece { builder: 1, shape: :loop, size: 8 },
  ]
}

test "a bluff is held against the player whose piece stopped the marble" {
  var game = dealt([[drop(1), loop_of(9)], [hill(2)], [loop_of(7)], [brake(4)]])
  for _ in 0..5 { game.build(0) }
  expect game.challenge().loser == 0
  expect game.histories
    == [History {}, History { tried: 1 }, History { tried: 1, bluffs: 1 }, History {}]
}
