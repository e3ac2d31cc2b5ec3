// All that the board is drawn from. It holds no Game, so the drawing has no secret to let slip.
import ./forecast { Forecast }
import ./game { Showdown }
import ./players { Players }
import ./seats { Seat, Tokens }
import ./sight { Histories, Sight }

// In a handover it's a person's turn, but their cards aren't on show yet. See covering.stet.
pub type Stage = handover | person_turn | computer_turn | rolling | verdict | game_over

pub data Display {
  players: Players,
  stage: Stage,
  round: Int,
  turn: Seat,
  // The person whose cards are on show.
  viewer: Seat?,
  // Their hand, and the track as they saw it before any challenge.
  seen: Sight,
  cards_held: List<Size>,
  // Every person was out when this round began. It's still false in the verdict that puts the last
  // one out, since the notice that it calls for goes where their hand may still be showing.
  began_without_people: Bool,
  // The score doesn't change until the marble has come to rest.
  tokens: Tokens,
  histories: Histories,
  // After a challenge, what it turned up, and how long that has been playing.
  showdown: Showdown?,
  ticks: Size,
}

// This goes by the cards that are on show, and not by the person who moves next. On a covered
// board, their forecast would tell everyone their sizes.
pub fn Display.forecast(self) -> Forecast? {
  if @seen.track.is_empty() or @showdown is not none { return none }
  forecast.from_sight(@seen)
}
