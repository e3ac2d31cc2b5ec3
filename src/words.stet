// What the screen says about the play.
import ./display { Display }
import ./game { Showdown }
import ./piece { Piece }
import ./players { human, player }
import ./seats { Seat, Tokens }
import ./sight { Sight }

// Returns what has just happened, and what follows from it.
pub fn commentary(shown: Display) -> (Text, Text) {
  showdown = shown.showdown else return (last_move(shown.seen), prompt(shown.seen, shown.turn))
  if shown.stage is :rolling { return (accusation(showdown), taunt(showdown)) }
  (outcome(showdown), penalty(showdown, shown.tokens))
}

pub fn effect(card: Piece) -> Text {
  if card.shape is :drop { return "gives {card.gain()}" }
  "needs {card.requirement()}, takes {-card.gain()}"
}

// Gives "You build" or "Ada builds".
fn does(seat: Seat, verb: Str) -> Text {
  "{player(seat).name} {verb}{if seat == human { "" } else { "s" }}"
}

fn whose(seat: Seat) -> Text {
  if seat == human { "Your" } else { "{player(seat).name}'s" }
}

fn last_move(seen: Sight) -> Text {
  last = seen.track.last() else return "A new track, and new hands all round."
  "{does(last.builder, "add")} a {last.shape.name}: \"It'll make it.\""
}

fn prompt(seen: Sight, turn: Seat) -> Text {
  if turn != human { return "{player(turn).name} is thinking..." }
  last = seen.track.last() else return "Your turn. Build the first piece."
  rival = player(last.builder).name
  if seen.hand.is_empty() {
    return "You have no pieces left, so you must challenge {rival}."
  }

  "Your turn. Build a piece, or challenge {rival}."
}

fn accusation(showdown: Showdown) -> Text {
  accused = if showdown.builder == human { "you" } else { player(showdown.builder).name }
  "{does(showdown.challenger, "challenge")} {accused}."
}

// This goes by shapes alone, so that it doesn't give the result away.
fn taunt(showdown: Showdown) -> Text {
  has_loop = showdown.track.any(placed => placed.piece.shape is :loop)
  if has_loop { "\"It'll never clear the loop!\"" } else { "\"It'll never make it!\"" }
}

fn outcome(showdown: Showdown) -> Text {
  energy = showdown.joints[showdown.joints.size - 1]
  bluff = showdown.stopper() else return "The marble makes it, with {energy} to spare!"
  name = "{whose(bluff.builder)} {bluff.piece.shape.name}"
  "{name} needs {bluff.piece.requirement()}, and the marble has only {energy}!"
}

fn penalty(showdown: Showdown, tokens_left: Tokens) -> Text {
  loser = showdown.loser
  mistake = if loser == showdown.builder { "built last" } else { "doubted it" }
  loss = if tokens_left[loser] > 0 {
    "a token"
  } else {
    "{if loser == human { "your" } else { "their" }} last token"
  }

  verb = if loser == human { "lose" } else { "loses" }
  sentence = "{player(loser).name} {mistake}, and {verb} {loss}."
  winner = seats.winner(tokens_left) else return sentence
  "{sentence} {does(winner, "win")} the game!"
}
