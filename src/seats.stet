// The four places at the table, and their tokens. A player with no tokens is out.

pub const seat_count = 4
pub const starting_tokens = 3

pub type Seat = Int where 0 <= it < seat_count
pub type TokenCount = Int where 0 <= it <= starting_tokens
pub type Tokens = [TokenCount; seat_count]

// Returns the first player after this one who is still in.
pub fn next_player(tokens: Tokens, seat: Seat) -> Seat {
  claim is_next(tokens, seat, result)

  for step in 1..seat_count {
    candidate = (seat + step) % seat_count
    if tokens[candidate] > 0 { return candidate }
  }

  seat
}

// Going round the table from `seat`, nobody who is still in comes before `next`.
pub spec fn is_next(tokens: Tokens, seat: Seat, next: Seat) -> Bool {
  (next == seat or tokens[next] > 0) and every other in 0..seat_count {
    if tokens[other] > 0 { steps_between(seat, next) <= steps_between(seat, other) }
  }
}

spec fn steps_between(from: Int, to: Int) -> Int {
  if to > from { to - from } else { to + seat_count - from }
}

// One player has given up one token, and nobody else has gained or lost any.
pub spec fn has_paid(before: Tokens, loser: Seat, after: Tokens) -> Bool {
  every seat in 0..seat_count {
    after[seat] == before[seat] - if seat == loser { 1 } else { 0 }
  }
}

// Returns the only player who has tokens, or none while the game goes on.
pub fn winner(tokens: Tokens) -> Seat? {
  claim every seat: Seat {
    (result == some(seat))
      == every other in 0..seat_count { (tokens[other] > 0) == (other == seat) }
  }

  first = next_player(tokens, 0)
  if tokens[first] > 0 and next_player(tokens, first) == first { first } else { none }
}

expect next_player([1, 0, 0, 2], 0) == 3 and next_player([1, 0, 0, 2], 3) == 0
expect winner([0, 0, 2, 0]) == 2 and winner([1, 0, 2, 0]) is none
