// Whose cards are on show, since several people may share the screen.
//
// A round is covered if it began with two or more people in. Its board starts with nobody's
// cards on show, and a person's turn has two stages:
//
//     :handover      The others look away. There's no `viewer`, and no move is allowed.
//     :person_turn   `is_looking` is true. The person is the `viewer`, and may move.
//
// `show_cards` goes from the first to the second, and `hide_cards` goes back. Moving, opening the
// rules and making the terminal too small all hide the cards too.
//
// In any other round, there's no handover and `is_looking` stays false. If one person is in,
// they're the viewer throughout.
part of app

// This goes by the round that's on the screen, so a verdict that puts someone out uncovers nothing.
fn App.is_covered_round(self) -> Bool { people_in(@players, @game.tokens).size >= 2 }

// The person whose hand and sizes are on show.
fn App.viewer(self) -> Seat? {
  if not @is_covered_round() { return people_in(@players, @game.tokens).first() }
  if @is_looking { @game.turn } else { none }
}

pub fn App.show_cards(edit self) {
  claim never panics
  claim if (old self).stage() is :handover { @stage() is :person_turn } else { self == old self }

  if @stage() is :handover { @is_looking = true }
}

pub fn App.can_hide_cards(self) -> Bool { @is_covered_round() and @stage() is :person_turn }

pub fn App.hide_cards(edit self) {
  claim never panics
  claim not @is_looking
  claim if (old self).can_hide_cards() {
    @stage() is :handover
  } else {
    @display() == (old self).display()
  }

  @is_looking = false
}

// What a friend who looks at the screen mustn't learn, and mustn't be able to do.
pub proof fn friends_never_peek(state: App, one: Seat, other: Seat, move: Move) {
  require one != other and is_playing(state, one) and is_playing(state, other)

  spec shown = state.display()
  claim if state.is_looking {
    is_playing(state, shown.turn) and shown.viewer == some(shown.turn) and shown.showdown is none
  } else {
    shown.viewer is none
      and shown.seen.hand.is_empty()
      and every built in shown.seen.track { built.size is none }
      and not state.is_allowed(move)
  }

  // Whoever has the turn can get at their cards, and nobody else can.
  claim (shown.stage is :handover or state.can_hide_cards())
    == (shown.showdown is none and is_playing(state, shown.turn))
}

// With one person in, the screen is theirs and s and h do nothing. With none, it's nobody's.
pub proof fn one_person_needs_no_cover(state: App, seat: Seat) {
  require every other in 0..seat_count { other == seat or not is_playing(state, other) }

  claim state.display().viewer == if is_playing(state, seat) { some(seat) } else { none }
  claim state.stage() is not :handover and not state.can_hide_cards()
}
