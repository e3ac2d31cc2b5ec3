// Draws the table as the human sees it: the players, the track, the commentary and their hand.
import extra/tui { Frame, Style }
import ./app { App }
import ./deck
import ./piece { Piece, Shape }
import ./playback
import ./players { human, player }
import ./seats { Seat, seat_count, starting_tokens }
import ./track
import ./words

pub const columns = 80
pub const rows = 23

const seats_row = 2
const track_row = 4
const commentary_row = 16
const deck_row = 18
const hand_row = 19

// The width of a seat or a card.
const slot_width = 20

const bold = Style { bold: true }
const dim = Style { dim: true }

pub fn draw(edit frame: Frame, state: App) {
  frame.put(1, 0, "IT'LL NEVER CLEAR THE LOOP", bold)
  round = seat_count * starting_tokens - state.game.tokens.sum() + 1
  frame.put(columns - 9, 0, "Round {round}".pad_start(8), dim)
  for seat in 0..seat_count { draw_seat(edit frame, state, seat) }

  frame.put_frame(0, track_row, track.draw(scene(state), columns))

  (news, consequence) = words.commentary(state)
  frame.put(1, commentary_row, news, Style {})
  frame.put(1, commentary_row + 1, consequence, bold)

  frame.put(1, deck_row, "Sizes: {Shape.all.map(size_range).join(", ")}", dim)
  if state.game.tokens[human] == 0 { frame.put(1, hand_row + 1, "You're out, and watching.", dim) }
  for at, card in state.game.seen_by(human).hand {
    draw_card(edit frame, at, card, state.is_allowed(:build(at)))
  }
}

fn scene(state: App) -> track.Scene {
  shown = state.reveal else return track.Scene { pieces: state.game.seen_by(human).track }
  now = playback.progress(shown.showdown, shown.ticks)

  var pieces = state.game.seen_by(human).track
  for at in 0..now.turned_over { pieces[at].size = shown.showdown.track[at].piece.size }
  track.Scene {
    pieces,
    joints: shown.showdown.joints[..now.joint + 1],
    along: now.along,
    has_stopped: shown.has_ended(),
  }
}

fn draw_seat(edit frame: Frame, state: App, seat: Seat) {
  tokens = state.scored_game().tokens[seat]
  history = state.scored_game().histories[seat]
  style = Style { color: player(seat).color, bold: tokens > 0, dim: tokens == 0 }
  left = seat * slot_width

  frame.put(left, seats_row, " {player(seat).name} ", Style {
    ..style,
    reverse: state.game.turn == seat,
  })

  if tokens == 0 {
    frame.append(" out", dim)
  } else {
    frame.append(" {"◆".repeat(tokens)}{"◇".repeat(starting_tokens - tokens)}", style)
    frame.append("  {state.game.cards_held(seat).with_noun("card", "cards")}", dim)
  }

  frame.put(left + 1, seats_row + 1, "bluffed {history.bluffs} of {history.tried}", dim)
}

fn size_range(shape: Shape) -> Text {
  sizes = deck.sizes(shape)
  "{shape.name}s {sizes[0]}-{sizes[sizes.size - 1]}"
}

fn draw_card(edit frame: Frame, at: Size, card: Piece, is_playable: Bool) {
  border = Style { color: player(human).color, dim: not is_playable }
  (left, inside) = (at * slot_width, slot_width - 2)

  frame.put(left, hand_row, "╭─[{at + 1}]{"─".repeat(inside - 4)}╮", border)
  for row in 1..=2 {
    frame.put(left, hand_row + row, "│{" ".repeat(inside)}│", border)
  }

  frame.put(left, hand_row + 3, "╰{"─".repeat(inside)}╯", border)
  frame.put(left + 2, hand_row + 1, "{card.shape.name} {card.size}", bold)
  frame.put(left + 2, hand_row + 2, words.effect(card), dim)
}
