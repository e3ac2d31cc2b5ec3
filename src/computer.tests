import random
import ./deck
import ./game { Game, hand_size }
import ./helpers { brake, drop, hidden, hill, loop_of, own, seeing }
import ./piece { Shape }
import ./sight { History }

test "a computer challenges a track that it knows will fail, if building looks bad" {
  seen = seeing([own(loop_of(9)), hidden(:brake)], [drop(5), hill(2)])
  expect choose(seen, 0, each(Temperament.all)) == :challenge
}

test "a computer never challenges a track that can't fail" {
  seen = seeing([hidden(:drop), hidden(:brake)], [loop_of(9)])
  expect choose(seen, 0, each(Temperament.all)) == :build(0)
}

test "a computer opens with a safe card, and keeps its drop" {
  expect choose(seeing([], [drop(3), loop_of(9), brake(2)]), 0, :careful) == :build(2)
}

test "a computer with no cards challenges" {
  expect choose(seeing([hidden(:drop)]), 0, :brash) == :challenge
}

test "a computer challenges a known bluffer where it would trust a stranger" {
  var seen = seeing([hidden(:brake), hidden(:loop)], [drop(3)])
  expect choose(seen, 0, :careful) == :build(0)
  seen.histories[1] = History { tried: 4, bluffs: 4 }
  expect choose(seen, 0, :careful) == :challenge
}

// Counts the challenges to every track of two hidden pieces, with each card as the whole hand.
fn challenges(temperament: Temperament) -> Int {
  tracks = Shape.all.flat_map(first => Shape.all.map(second => [hidden(first), hidden(second)]))
  tracks.sum(track => {
    deck.cards().count(card => choose(seeing(track, [card]), 0, temperament) is :challenge)
  })
}

test "a jumpy computer challenges the most, and a brash one the least" {
  expect challenges(:brash) < challenges(:careful) < challenges(:jumpy)
}

test "a brash computer builds the larger of two safe cards" {
  seen = seeing([], [brake(1), brake(4)])
  expect choose(seen, 0, :brash) == :build(1) and choose(seen, 0, :careful) == :build(0)
}

type Strategy = always_build | always_challenge | at_random

fn Strategy.choose(self, game: Game, edit rng: random.Rng) -> Move {
  card = if self is :at_random { rng.below(hand_size) } else { 0 }
  wants_to_challenge = self is :always_challenge and game.can_challenge()
  if wants_to_challenge or not game.can_build(card) { :challenge } else { :build(card) }
}

test "a player who doesn't think wins less than half of a fair share of games" {
  strategy = each(Strategy.all)
  var wins = 0, rng = random.new(1)
  for seed in 0..64 {
    var game = Game.new(seed)
    while not game.is_over() {
      move = if game.turn == 0 {
        strategy.choose(game, edit rng)
      } else {
        choose(game.seen_by(game.turn), game.turn, Temperament.all[game.turn - 1])
      }

      match move {
        :build(card) => game.build(card)
        :challenge => _ = game.challenge()
      }
    }

    if game.tokens[0] > 0 { wins += 1 }
  }

  expect wins < 8
}
