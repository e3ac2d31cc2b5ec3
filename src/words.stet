// What the screen says about the play.
import ./display { Display }
import ./forecast { Forecast, Spread }
import ./game { Showdown }
import ./piece { Piece }
import ./players { Player, Players }
import ./seats

// Returns what has just happened, and what follows from it.
pub fn commentary(shown: Display) -> (Text, Text) {
  showdown = shown.showdown else return (last_move(shown), prompt(shown))
  if shown.stage is :rolling {
    return (accusation(shown.players, showdown), taunt(showdown))
  }

  (outcome(shown.players, showdown), penalty(shown, showdown))
}

pub fn forecast_line(outlook: Forecast) -> Text {
  match outlook {
    :will_finish(spread) => "Forecast: it will finish, with {amount(spread)}."
    :may_finish(spread) => "Forecast: it may finish, with {amount(spread)}."
    :cannot_finish => "Forecast: it can't finish."
  }
}

fn amount(spread: Spread) -> Text {
  if spread.least == spread.most { "{spread.least}" } else { "{spread.least} to {spread.most}" }
}

pub fn effect(card: Piece) -> Text {
  if card.shape is :drop { return "gives {card.gain()}" }
  "needs {card.requirement()}, takes {-card.gain()}"
}

pub fn watching(players: Players) -> Str {
  if players.any(player => player.is_you()) { return "You're out, and watching." }
  "Only computers are left, and they play on."
}

// Gives "You build" or "Ada builds".
fn does(player: Player, verb: Str) -> Text {
  "{player.name} {verb}{if player.is_you() { "" } else { "s" }}"
}

fn whose(player: Player) -> Text {
  if player.is_you() { "Your" } else { "{player.name}'s" }
}

fn last_move(shown: Display) -> Text {
  last = shown.seen.track.last() else return "A new track, and new hands all round."
  "{does(shown.players[last.builder], "add")} a {last.shape.name}: \"It'll make it.\""
}

fn prompt(shown: Display) -> Text {
  player = shown.players[shown.turn]
  if shown.stage is :computer_turn { return "{player.name} is thinking..." }
  if shown.stage is :handover {
    return "{whose(player)} turn. Everyone else look away, then {player.name} presses s."
  }

  last = shown.seen.track.last() else return "{whose(player)} turn. Build the first piece."
  rival = shown.players[last.builder].name
  if shown.seen.hand.is_empty() {
    if not player.is_you() {
      return "{player.name} has no pieces left, and must challenge {rival}."
    }

    return "You have no pieces left, so you must challenge {rival}."
  }

  "{whose(player)} turn. Build a piece, or challenge {rival}."
}

fn accusation(players: Players, showdown: Showdown) -> Text {
  builder = players[showdown.builder]
  accused = if builder.is_you() { "you" } else { builder.name[..] }
  "{does(players[showdown.challenger], "challenge")} {accused}."
}

// This goes by shapes alone, so that it doesn't give the result away.
fn taunt(showdown: Showdown) -> Text {
  has_loop = showdown.track.any(placed => placed.piece.shape is :loop)
  if has_loop { "\"It'll never clear the loop!\"" } else { "\"It'll never make it!\"" }
}

fn outcome(players: Players, showdown: Showdown) -> Text {
  energy = showdown.joints[showdown.joints.size - 1]
  bluff = showdown.stopper() else return "The marble makes it, with {energy} to spare!"
  name = "{whose(players[bluff.builder])} {bluff.piece.shape.name}"
  "{name} needs {bluff.piece.requirement()}, and the marble has only {energy}!"
}

fn penalty(shown: Display, showdown: Showdown) -> Text {
  loser = shown.players[showdown.loser]
  mistake = if showdown.loser == showdown.builder {
    "built last"
  } else if shown.cards_held[showdown.challenger] == 0 {
    "had to challenge"
  } else {
    "doubted it"
  }

  loss = if shown.tokens[showdown.loser] > 0 {
    "a token"
  } else {
    "{if loser.is_you() { "your" } else { "their" }} last token"
  }

  verb = if loser.is_you() { "lose" } else { "loses" }
  sentence = "{loser.name} {mistake}, and {verb} {loss}."
  winner = seats.winner(shown.tokens) else return sentence
  "{sentence} {does(shown.players[winner], "win")} the game!"
}
