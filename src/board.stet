// Draws the table as its viewer sees it: the players, the track, the commentary and their hand.
import extra/tui { Frame, Style }
import ./deck
import ./display { Display }
import ./piece { Piece, Shape }
import ./playback
import ./players { color }
import ./seats { Seat, seat_count, starting_tokens }
import ./track
import ./words

pub const columns = 80
pub const rows = 23

const seats_row = 2
const track_row = 4
const forecast_row = 15
const commentary_row = 16
const deck_row = 18
const hand_row = 19

// The width of a seat or a card.
const slot_width = 20

// What a seat has left for its name, beside the spaces, the tokens and the count of cards.
const name_width = 5

const bold = Style { bold: true }
const dim = Style { dim: true }

pub fn draw(edit frame: Frame, shown: Display) {
  frame.put(1, 0, "IT'LL NEVER CLEAR THE LOOP", bold)
  frame.put(columns - 9, 0, "Round {shown.round}".pad_start(8), dim)
  for seat in 0..seat_count { draw_seat(edit frame, shown, seat) }

  frame.put_frame(0, track_row, track.draw(scene(shown), columns))

  if shown.forecast() is some(outlook) {
    frame.put(1, forecast_row, words.forecast_line(outlook), Style {})
  }

  (news, consequence) = words.commentary(shown)
  frame.put(1, commentary_row, news, Style {})
  frame.put(1, commentary_row + 1, consequence, bold)

  frame.put(1, deck_row, "Sizes: {Shape.all.map(size_range).join(", ")}", dim)
  if shown.began_without_people {
    frame.put(1, hand_row + 1, words.watching(shown.players), dim)
  }

  viewer = shown.viewer else return
  border = Style { color: color(viewer), dim: shown.stage is not :person_turn }
  for at, card in shown.seen.hand { draw_card(edit frame, at, card, border) }
}

fn scene(shown: Display) -> track.Scene {
  showdown = shown.showdown
    else return track.Scene { players: shown.players, pieces: shown.seen.track }
  now = playback.progress(showdown, shown.ticks)

  var pieces = shown.seen.track
  for at in 0..now.turned_over { pieces[at].size = showdown.track[at].piece.size }
  track.Scene {
    players: shown.players,
    pieces,
    joints: showdown.joints[..now.joint + 1],
    along: now.along,
    has_stopped: shown.stage is not :rolling,
  }
}

fn draw_seat(edit frame: Frame, shown: Display, seat: Seat) {
  tokens = shown.tokens[seat]
  history = shown.histories[seat]
  style = Style { color: color(seat), bold: tokens > 0, dim: tokens == 0 }
  name = shown.players[seat].name_within(name_width)
  left = seat * slot_width

  frame.put(left, seats_row, " {name} ", Style { ..style, reverse: shown.turn == seat })

  if tokens == 0 {
    frame.append(" out", dim)
  } else {
    frame.append(" {"◆".repeat(tokens)}{"◇".repeat(starting_tokens - tokens)}", style)
    frame.append("  {shown.cards_held[seat].with_noun("card", "cards")}", dim)
  }

  frame.put(left + 1, seats_row + 1, "bluffed {history.bluffs} of {history.tried}", dim)
}

fn size_range(shape: Shape) -> Text {
  sizes = deck.sizes(shape)
  "{shape.name}s {sizes[0]}-{sizes[sizes.size - 1]}"
}

fn draw_card(edit frame: Frame, at: Size, card: Piece, border: Style) {
  (left, inside) = (at * slot_width, slot_width - 2)

  frame.put(left, hand_row, "╭─[{at + 1}]{"─".repeat(inside - 4)}╮", border)
  for row in 1..=2 {
    frame.put(left, hand_row + row, "│{" ".repeat(inside)}│", border)
  }

  frame.put(left, hand_row + 3, "╰{"─".repeat(inside)}╯", border)
  frame.put(left + 2, hand_row + 1, "{card.shape.name} {card.size}", bold)
  frame.put(left + 2, hand_row + 2, words.effect(card), dim)
}
