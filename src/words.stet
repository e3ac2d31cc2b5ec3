// What the screen says about the play.
import ./display { Display }
import ./forecast { Forecast, Spread }
import ./game { Showdown }
import ./piece { Piece }
import ./players { Player, Players }
import ./seats { TokenCount }

// Returns what has just happened, and what follows from it.
pub fn commentary(shown: Display) -> (Text, Text) {
  showdown = shown.showdown else return (last_move(shown), prompt(shown))
  if shown.stage is :rolling {
    return (accusation(shown.players, showdown), taunt(showdown))
  }

  (outcome(shown.players, showdown), verdict(shown, showdown))
}

pub fn forecast_line(outlook: Forecast) -> Text {
  match outlook {
    :will_finish(spread) => "Forecast: it will finish, with {amount(spread)}."
    :may_finish(spread) => "Forecast: it may finish, with {amount(spread)}."
    :cannot_finish => "Forecast: it can't finish."
  }
}

fn amount(spread: Spread) -> Text {
  if spread.least == spread.most { "{spread.least}" } else { "{spread.least} to {spread.most}" }
}

pub fn effect(card: Piece) -> Text {
  if card.shape is :drop { return "gives {card.gain()}" }
  "needs {card.requirement()}, takes {-card.gain()}"
}

pub fn watching(players: Players) -> Str {
  if players.any(player => player.is_you()) { return "You're out, and watching." }
  "Only computers are left, and they play on."
}

// The words that differ between "You" and a player who has a name.
data Grammar { whom: Str, whose: Text, their: Str, has: Str, and_so: Str, verb_ending: Str }

fn grammar(player: Player) -> Grammar {
  if player.is_you() {
    Grammar {
      whom: "you",
      whose: "Your",
      their: "your",
      has: "have",
      and_so: "so you",
      verb_ending: "",
    }
  } else {
    Grammar {
      whom: player.name,
      whose: "{player.name}'s",
      their: "their",
      has: "has",
      and_so: "and",
      verb_ending: "s",
    }
  }
}

// Gives "lose" or "loses".
fn conjugate(player: Player, verb: Str) -> Text { "{verb}{grammar(player).verb_ending}" }

// Gives "You add" or "Ada adds".
fn does(player: Player, verb: Str) -> Text { "{player.name} {conjugate(player, verb)}" }

fn last_move(shown: Display) -> Text {
  last = shown.seen.track.last() else return "A new track, and new hands all round."
  "{does(shown.players[last.builder], "add")} a {last.shape.name}: \"It'll make it.\""
}

fn prompt(shown: Display) -> Text {
  player = shown.players[shown.turn]
  if shown.stage is :computer_turn { return "{player.name} is thinking..." }

  words = grammar(player)
  if shown.stage is :handover {
    return "{words.whose} turn. Everyone else look away, then {player.name} presses s."
  }

  last = shown.seen.track.last() else return "{words.whose} turn. Build the first piece."
  rival = shown.players[last.builder].name
  if shown.seen.hand.is_empty() {
    return "{player.name} {words.has} no pieces left, {words.and_so} must challenge {rival}."
  }

  "{words.whose} turn. Build a piece, or challenge {rival}."
}

fn accusation(players: Players, showdown: Showdown) -> Text {
  accused = grammar(players[showdown.builder]).whom
  "{does(players[showdown.challenger], "challenge")} {accused}."
}

// This goes by shapes alone, so that it doesn't give the result away.
fn taunt(showdown: Showdown) -> Text {
  has_loop = showdown.track.any(placed => placed.piece.shape is :loop)
  if has_loop { "\"It'll never clear the loop!\"" } else { "\"It'll never make it!\"" }
}

fn outcome(players: Players, showdown: Showdown) -> Text {
  energy = showdown.joints[showdown.joints.size - 1]
  bluff = showdown.stopper() else return "The marble makes it, with {energy} to spare!"
  name = "{grammar(players[bluff.builder]).whose} {bluff.piece.shape.name}"
  "{name} needs {bluff.piece.requirement()}, and the marble has only {energy}!"
}

fn verdict(shown: Display, showdown: Showdown) -> Text {
  winner = seats.winner(shown.tokens) else return penalty(shown, showdown)
  "{penalty(shown, showdown)} {does(shown.players[winner], "win")} the game!"
}

fn penalty(shown: Display, showdown: Showdown) -> Text {
  loser = shown.players[showdown.loser]
  lost = loss(loser, shown.tokens[showdown.loser])
  "{loser.name} {mistake(shown, showdown)}, and {conjugate(loser, "lose")} {lost}."
}

fn mistake(shown: Display, showdown: Showdown) -> Str {
  if showdown.loser == showdown.builder { return "built last" }
  if shown.cards_held[showdown.challenger] == 0 { "had to challenge" } else { "doubted it" }
}

fn loss(loser: Player, tokens_left: TokenCount) -> Text {
  if tokens_left > 0 { "a token" } else { "{grammar(loser).their} last token" }
}
