// The rules of play. The hands and the track are private, so only this module knows every size.
import random
import ./deck
import ./marble
import ./piece { Energy, Piece }
import ./seats { Seat, Tokens, next_player, seat_count, starting_tokens }
import ./sight { Histories, History, SeenPiece, Sight }

pub const hand_size = 4

const full_deal = seat_count * hand_size

pub data Placed { builder: Seat, piece: Piece }

type Hands = [List<Piece>; seat_count]

pub type Game {
  pub readonly tokens: Tokens,
  pub readonly turn: Seat,
  pub readonly histories: Histories = [History {}; seat_count],
  hands: Hands,
  track: List<Placed>,
  rng: random.Rng,
}
  // The turn never goes to a player who is out.
  claim @tokens[@turn] > 0
  // The last builder is someone else, who has a token to lose.
  claim if @track.last() is some(last) { last.builder != @turn and @tokens[last.builder] > 0 }
  // When there's nobody to challenge, there's a piece to build.
  claim if @track.is_empty() { not @hands[@turn].is_empty() }
  // The hands and the track together never have more of a card than the deck does.
  claim every card: Piece {
    copies_held(@hands, card) + copies_built(@track, card) <= deck.cards().count_of(card)
  }
  // A round has only the pieces that were dealt, so no count of them can overflow.
  claim @track.size + @hands.sum(hand => hand.size) <= full_deal
  claim every seat in 0..seat_count {
    @histories[seat].tried <= full_deal * (seat_count * starting_tokens - @tokens.sum())
  }

// What a challenge turned up. `joints` has the marble's energy at each joint that it reached.
pub data Showdown {
  track: List<Placed>,
  joints: List<Energy>,
  builder: Seat,
  challenger: Seat,
  loser: Seat,
}

// Returns the piece that stopped the marble, or none if it finished.
pub fn Showdown.stopper(self) -> Placed? { @track.get(@joints.size - 1) }

pub fn Game.new(seed: Int) -> Game {
  claim every seat in 0..seat_count { result.tokens[seat] == starting_tokens }
  claim is_full_deal(result.hands, result.tokens)

  var rng = random.new(seed)
  tokens: Tokens = [starting_tokens; seat_count]
  hands = deal(edit rng, tokens)
  Game { tokens, turn: 0, hands, track: [], rng }
}

fn deal(edit rng: random.Rng, tokens: Tokens) -> Hands {
  claim is_full_deal(result, tokens)

  // No card is made up, or dealt twice.
  claim every card: Piece { copies_held(result, card) <= deck.cards().count_of(card) }

  var cards = deck.cards()
  rng.shuffle(edit cards)
  var hands: Hands = [[], [], [], []]
  for seat in 0..seat_count {
    invariant every later in seat..seat_count { hands[later].is_empty() }
    invariant every card: Piece {
      copies_held(hands, card) <= cards[..seat * hand_size].count_of(card)
    }

    prove every card: Piece {
      cards[..(seat + 1) * hand_size].count_of(card)
        == cards[..seat * hand_size].count_of(card)
          + cards[seat * hand_size..(seat + 1) * hand_size].count_of(card)
    }

    if tokens[seat] == 0 { continue }
    hands[seat] = copy cards[seat * hand_size..(seat + 1) * hand_size]
    hands[seat].sort_by(card => (Int(card.shape), card.size))
    prove every card: Piece {
      hands[seat].count_of(card) == cards[seat * hand_size..(seat + 1) * hand_size].count_of(card)
    } by {
      permutation_count_of(hands[seat], cards[seat * hand_size..(seat + 1) * hand_size], card)
    }
  }

  prove every card: Piece { cards.count_of(card) == deck.cards().count_of(card) } by {
    permutation_count_of(cards, deck.cards(), card)
  }

  hands
}

spec fn copies_held(hands: Hands, card: Piece) -> Int { hands.sum(hand => hand.count_of(card)) }

spec fn copies_built(track: [Placed], card: Piece) -> Int {
  track.count(placed => placed.piece == card)
}

spec fn is_full_deal(hands: Hands, tokens: Tokens) -> Bool {
  every seat in 0..seat_count {
    hands[seat].size == if tokens[seat] > 0 { hand_size } else { 0 }
  }
}

// This is the only way to learn a piece's shape or size without a challenge. With no seat, it's
// what everyone may see.
pub fn Game.seen_by(self, seat: Seat?) -> Sight {
  claim if seat is some(own) { result.hand == @hands[own] } else { result.hand.is_empty() }
  claim result.histories == @histories
  claim result.track.size == @track.size
  claim every at in 0..@track.size { shows(result.track[at], @track[at], seat) }

  Sight {
    hand: if seat is some(own) { @hands[own] } else { [] },
    track: @track.map(placed => placed.seen_by(seat)),
    histories: @histories,
  }
}

fn Placed.seen_by(self, seat: Seat?) -> SeenPiece {
  size = if seat == @builder { some(@piece.size) } else { none }
  SeenPiece { builder: @builder, shape: @piece.shape, size }
}

spec fn shows(seen: SeenPiece, placed: Placed, seat: Seat?) -> Bool {
  seen.builder == placed.builder
    and seen.shape == placed.piece.shape
    and if seat == placed.builder {
      seen.size == some(placed.piece.size)
    } else {
      seen.size is none
    }
}

// The games may differ in other players' hands, the sizes of their pieces and the next deal.
pub spec fn look_alike(one: Game, other: Game, seat: Seat?) -> Bool {
  (seat is not some(own) or one.hands[own] == other.hands[own])
    and one.histories == other.histories
    and one.track.size == other.track.size
    and every at in 0..one.track.size {
      one.track[at].builder == other.track[at].builder
        and one.track[at].piece.shape == other.track[at].piece.shape
        and (seat != one.track[at].builder or one.track[at] == other.track[at])
    }
}

pub proof fn nobody_peeks(one: Game, other: Game, seat: Seat?) {
  require look_alike(one, other, seat)

  claim one.seen_by(seat) == other.seen_by(seat)
}

// What a player rules out, from the cards that they've had, is never what's really there.
pub proof fn no_piece_is_ruled_out(game: Game, seat: Seat?) {
  claim game.seen_by(seat).could_have(game.pieces())

  spec seen = game.seen_by(seat)
  prove every at in 0..game.track.size { seen.could_be(seen.track[at], game.track[at].piece) } by {
    known_copies_are_built(seen.track, game.track, seat, at)
  }
}

// A hidden piece is one more copy of its card than the player knows to be on the track.
proof fn known_copies_are_built(seen: [SeenPiece], track: [Placed], seat: Seat?, hidden: Int) {
  require seen.size == track.size and 0 <= hidden < track.size
  require every at in 0..track.size { shows(seen[at], track[at], seat) }

  spec card = track[hidden].piece
  claim if seen[hidden].size is none {
    seen.count(built => built.is_known_as(card)) < copies_built(track, card)
  }
}

pub spec fn Game.pieces(self) -> [Piece] { @track.map(placed => placed.piece) }

pub fn Game.cards_held(self) -> List<Size> {
  claim result.size == seat_count
  claim every seat in 0..seat_count { result[seat] == @hands[seat].size }

  @hands.map(hand => hand.size)
}

pub fn Game.is_over(self) -> Bool { seats.winner(@tokens) is not none }

pub fn Game.can_build(self, card: Size) -> Bool { not @is_over() and card < @hands[@turn].size }

pub fn Game.can_challenge(self) -> Bool { not @track.is_empty() }

pub proof fn there_is_always_a_move(game: Game) {
  claim game.is_over() != (game.can_build(0) or game.can_challenge())
}

// A limit on the moves that are still to come. Each takes a card or a token, and the token pays for
// a whole new deal.
pub spec fn moves_left(game: Game) -> Int {
  claim result >= 0

  game.tokens.sum() * (full_deal + 1) + game.hands.sum(hand => hand.size)
}

// The player whose turn it is adds the card at this position in their hand to the track.
pub fn Game.build(edit self, card: Size) {
  proved require @can_build(card)

  spec builder = old @turn
  spec hand = (old @hands)[builder]
  claim @track == old @track + [Placed { builder, piece: hand[card] }]
  claim @hands[builder] == hand[..card] + hand[card + 1..]
  claim every seat in 0..seat_count { seat == builder or @hands[seat] == (old @hands)[seat] }
  claim @histories == old @histories
  claim @tokens == old @tokens and seats.is_next(@tokens, builder, @turn)
  claim moves_left(self) < moves_left(old self)

  @track.push(Placed { builder: @turn, piece: @hands[@turn].remove(card) })
  @turn = next_player(@tokens, @turn)
}

pub spec fn keeps_track(before: Game, after: Game) -> Bool {
  before.track.is_prefix_of(after.track)
}

// The player whose turn it is challenges the last builder. The loser gives up a token, and starts
// the next round if they're still in.
pub fn Game.challenge(edit self) -> Showdown {
  proved require @can_challenge()

  claim never panics
  claim is_settled(old self, result, self)
  claim moves_left(self) < moves_left(old self)

  track = replace(edit @track, [])
  joints = marble.run(track.map(placed => placed.piece))
  (builder, challenger) = (track[track.size - 1].builder, @turn)
  loser = if joints.size > track.size { challenger } else { builder }

  @tokens[loser] -= 1
  @turn = if @tokens[loser] > 0 { loser } else { next_player(@tokens, loser) }
  @hands = deal(edit @rng, @tokens)
  showdown = Showdown { track, joints, builder, challenger, loser }
  record_bluffs(edit @histories, showdown)
  showdown
}

// The marble ran over the pieces that were built, and the one who was wrong paid.
pub spec fn is_settled(before: Game, showdown: Showdown, after: Game) -> Bool {
  has_finished = showdown.joints.size > showdown.track.size
  showdown.track == before.track
    and marble.is_true_run(showdown.track.map(placed => placed.piece), showdown.joints)
    and showdown.challenger == before.turn
    and before.track.last() is some(last)
    and showdown.builder == last.builder
    and showdown.loser == if has_finished { showdown.challenger } else { showdown.builder }
    and seats.has_paid(before.tokens, showdown.loser, after.tokens)
    and is_recorded(before.histories, showdown, after.histories)
    and after.track.is_empty()
    and is_full_deal(after.hands, after.tokens)
    and if after.tokens[showdown.loser] > 0 {
      after.turn == showdown.loser
    } else {
      seats.is_next(after.tokens, showdown.loser, after.turn)
    }
}

// The pieces beyond the one that stopped the marble were never put to the test, so they don't
// count.
fn record_bluffs(edit histories: Histories, showdown: Showdown) {
  proved require 1 <= showdown.joints.size and showdown.track.size <= full_deal
  proved require if showdown.stopper() is some(bluff) { bluff.piece.shape is not :drop }
  proved require every seat in 0..seat_count {
    histories[seat].tried <= full_deal * seat_count * starting_tokens
  }

  claim never panics
  claim is_recorded(old histories, showdown, histories)

  reached = showdown.track.first_items(showdown.joints.size)
  for at, placed in reached {
    invariant every seat in 0..seat_count {
      histories[seat].bluffs == (old histories)[seat].bluffs
        and histories[seat].tried == (old histories)[seat].tried + obstacles_by(seat, reached[..at])
    }

    if placed.piece.shape is not :drop { histories[placed.builder].tried += 1 }
  }

  if showdown.stopper() is some(bluff) { histories[bluff.builder].bluffs += 1 }
}

// Each obstacle that the marble reached goes on its builder's record, and the one that stopped it
// is the only bluff.
pub spec fn is_recorded(before: Histories, showdown: Showdown, after: Histories) -> Bool {
  passed = showdown.joints.size - 1
  has_stopped = 0 <= passed < showdown.track.size
  reached = if has_stopped { showdown.track[..passed + 1] } else { showdown.track[..] }
  every seat in 0..seat_count {
    has_bluffed = has_stopped and showdown.track[passed].builder == seat
    after[seat].tried == before[seat].tried + obstacles_by(seat, reached)
      and after[seat].bluffs == before[seat].bluffs + if has_bluffed { 1 } else { 0 }
  }
}

spec fn obstacles_by(seat: Int, track: [Placed]) -> Int {
  track.count(placed => placed.builder == seat and placed.piece.shape is not :drop)
}
