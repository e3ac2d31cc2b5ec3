// The state of the interface, and what the people at the keyboard and the passing of time can do to
// it.
import ./computer { Move }
import ./display { Display, Stage }
import ./forecast { comes_true }
import ./game { Game, Showdown, is_recorded, is_settled, keeps_track, look_alike, moves_left }
import ./playback
import ./players { Players, people_in }
import ./seats { Seat, has_paid, seat_count, starting_tokens }
import ./sight { Sight }

part covering, leaving

// After a challenge, the old round stays on the screen until someone moves on to `next`.
data Reveal { showdown: Showdown, next: Game, ticks: Size = 0 }

fn Reveal.has_ended(self) -> Bool { @ticks >= playback.duration(@showdown) }

// The games are private, so that the screen can't ask for another player's view.
pub type App {
  seed: Int,
  players: Players,
  game: Game,
  reveal: Reveal? = none,
  // In a covered round, the person whose turn it is has asked to see their cards.
  is_looking: Bool = false,
  pub readonly is_reading_rules: Bool = true,
  pub readonly is_asking_to_quit: Bool = false,
}
  // The last round stays on the screen, so a finished game is only ever a Reveal's `next`.
  claim not @game.is_over()
  // What's turned over is what was on the table, and the next round starts from its verdict.
  claim if @reveal is some(shown) { is_settled(@game, shown.showdown, shown.next) }
  // Nobody is left looking at their cards in a computer's turn or a challenge.
  claim if @is_looking { @reveal is none and @players[@game.turn].is_person() }
  // Only a request shows them, and that doesn't carry over to the next turn.
  claim every method except [show_cards] {
    if @is_looking { old @is_looking and @game == old @game }
  }
  // The score on the screen changes only when the marble comes to rest.
  claim every method except [start_new_game] { keeps_score((old self).display(), @display()) }
  // Until the next round, a piece that's on the track stays as it was built.
  claim every method except [start_new_game, start_next_round] { keeps_track(old @game, @game) }
  // Nothing else makes a move for anyone, or takes one back.
  claim every method except [play_as_person, hurry, play, start_next_round, start_new_game] {
    @game == old @game and @reveal?.showdown == (old @reveal)?.showdown
  }
  // Nobody changes seats, even for a new game.
  claim every method { @players == old @players }
  // Nothing sets the game back.
  claim every method except [start_new_game] { 0 <= steps_left(self) <= steps_left(old self) }

// A limit on what's still to come. A challenge takes three steps: the move, the run and the
// verdict.
spec fn steps_left(state: App) -> Int {
  shown = state.reveal else return 3 * moves_left(state.game)
  3 * moves_left(shown.next) + if shown.has_ended() { 1 } else { 2 }
}

spec fn keeps_score(before: Display, after: Display) -> Bool {
  if before.stage is :rolling and after.stage is not :rolling {
    before.showdown is some(showdown)
      and has_paid(before.tokens, showdown.loser, after.tokens)
      and is_recorded(before.histories, showdown, after.histories)
  } else {
    after.tokens == before.tokens and after.histories == before.histories
  }
}

pub fn App.new(seed: Int, players: Players) -> App {
  claim result.players == players and not result.is_looking

  App { seed, players, game: Game.new(seed) }
}

pub fn App.stage(self) -> Stage {
  shown = @reveal else return @turn_stage()
  if not shown.has_ended() {
    :rolling
  } else if shown.next.is_over() {
    :game_over
  } else {
    :verdict
  }
}

fn App.turn_stage(self) -> Stage {
  if not @players[@game.turn].is_person() {
    :computer_turn
  } else if @is_covered_round() and not @is_looking {
    :handover
  } else {
    :person_turn
  }
}

// Each round costs one token.
fn App.round(self) -> Int { seat_count * starting_tokens - @game.tokens.sum() + 1 }

// The game whose tokens and bluffs are on display, which mustn't spoil a run that's still going.
fn App.scored_game(self) -> read Game {
  if @reveal is some(shown) and shown.has_ended() { shown.next } else { @game }
}

pub fn App.display(self) -> Display {
  // The rules are proved of the game, so the screen mustn't be told anything else.
  claim result.players == @players and result.viewer == @viewer()
  claim result.turn == @game.turn and result.cards_held == @game.cards_held()
  claim result.seen == @game.seen_by(result.viewer) and result.showdown == @reveal?.showdown
  claim if @reveal is none {
    result.tokens == @game.tokens and result.histories == @game.histories
  }

  Display {
    players: @players,
    stage: @stage(),
    round: @round(),
    turn: @game.turn,
    viewer: @viewer(),
    seen: @game.seen_by(@viewer()),
    cards_held: @game.cards_held(),
    began_without_people: people_in(@players, @game.tokens).is_empty(),
    tokens: @scored_game().tokens,
    histories: @scored_game().histories,
    showdown: @reveal?.showdown,
    ticks: @reveal?.ticks else 0,
  }
}

pub fn App.is_allowed(self, move: Move) -> Bool {
  spec seen = @display().seen
  claim result
    == (@stage() is :person_turn and match move {
      :build(card) => card < seen.hand.size
      :challenge => not seen.track.is_empty()
    })

  @stage() is :person_turn and is_legal(@game, move)
}

fn is_legal(current: Game, move: Move) -> Bool {
  match move {
    :build(card) => current.can_build(card)
    :challenge => current.can_challenge()
  }
}

// Makes a move for the person whose turn it is. One that isn't allowed now is ignored, since it's
// only a stray key.
pub fn App.play_as_person(edit self, move: Move) {
  claim never panics
  claim terminates
  spec was_allowed = (old self).is_allowed(move)
  claim if was_allowed { steps_left(self) < steps_left(old self) } else { self == old self }
  claim if was_allowed and move is :challenge { @stage() is :rolling }
  spec seat = old @game.turn
  claim if was_allowed and move is :build(card) {
    @stage() is :computer_turn | :handover
      and has_built(seat, (old self).display().seen, card, @game.seen_by(seat))
  }

  if @is_allowed(move) { @play(move) }
}

// The card that this player saw at this position has gone from their hand to the end of the track.
spec fn has_built(seat: Seat, before: Sight, card: Int, after: Sight) -> Bool {
  0 <= card < before.hand.size
    and after.hand == before.hand.without(card)
    and after.track.size == before.track.size + 1
    and after.track.last() is some(built)
    and built.builder == seat
    and built.shape == before.hand[card].shape
    and built.size == some(before.hand[card].size)
}

// Ends the wait for a computer's move, or for the marble.
pub fn App.hurry(edit self) {
  claim never panics
  claim terminates
  claim if (old self).stage() is :computer_turn | :rolling {
    steps_left(self) < steps_left(old self)
  } else {
    // It never moves for a person.
    @game == old @game and @stage() == (old self).stage()
  }

  // A computer makes just one move, which is a challenge or one of its own cards.
  spec seat = old @game.turn
  claim if (old self).stage() is :computer_turn {
    match (old self).computer_move() {
      :build(card) => {
        @reveal is none and has_built(seat, (old @game).seen_by(seat), card, @game.seen_by(seat))
      }
      :challenge => @stage() is :rolling and @game == old @game
    }
  }

  if @stage() is :computer_turn { return @play(@computer_move()) }
  if edit @reveal is some(shown) { shown.ticks = playback.duration(shown.showdown) }
}

pub fn App.tick(edit self) {
  claim never panics

  if edit @reveal is some(shown) and not shown.has_ended() { shown.ticks += 1 }
}

pub fn App.start_next_round(edit self) {
  claim never panics
  claim if (old self).stage() is :verdict {
    steps_left(self) < steps_left(old self) and old @reveal is some(shown) and @game == shown.next
  } else {
    self == old self
  }

  if @stage() is :verdict and @reveal.take() is some(shown) { @game = shown.next }
}

pub fn App.open_rules(edit self) {
  claim not @is_looking

  @hide_cards()
  @is_reading_rules = true
}

pub fn App.close_rules(edit self) { @is_reading_rules = false }

fn App.computer_move(self) -> Move {
  claim is_legal(@game, result)

  temperament = @players[@game.turn].temperament else panic("it's a computer's turn")
  computer.choose(@game.seen_by(@game.turn), @game.turn, temperament)
}

fn App.play(edit self, move: Move) {
  proved require @reveal is none and is_legal(@game, move)

  @hide_cards()
  match move {
    :build(card) => @game.build(card)
    :challenge => {
      var next = copy @game
      showdown = next.challenge()
      @reveal = Reveal { showdown, next }
    }
  }
}

// With the claims on `steps_left`, this says that each stage has a way on, until there's a winner.
// A handover's is `show_cards`.
pub proof fn the_game_goes_on(state: App) {
  claim if state.stage() is :person_turn {
    state.is_allowed(:build(0)) or state.is_allowed(:challenge)
  }

  // The game moves by itself for computers, and never for a person.
  claim (state.stage() is :computer_turn)
    == (state.reveal is none and not is_playing(state, state.game.turn))
  claim (state.stage() is :game_over) == (seats.winner(state.display().tokens) is not none)
  claim 1 <= state.display().round <= 11
}

// If the track is challenged, the marble does what the line said, whoever's cards were on show.
pub proof fn the_forecast_is_never_wrong(state: App, showdown: Showdown, next: Game) {
  require is_settled(state.game, showdown, next)

  claim if state.reveal is none {
    state.display().forecast() is some(outlook)
      and comes_true(outlook, showdown.track.size, showdown.joints)
  }

  game.no_piece_is_ruled_out(state.game, state.viewer())
  forecast.covers_every_run(state.display().seen, state.game.pieces(), showdown.joints)
}

// A person sits here, and was in when the round on the screen began.
spec fn is_playing(state: App, seat: Seat) -> Bool {
  state.players[seat].temperament is none and state.game.tokens[seat] > 0
}

// Nothing calls this. It proves that a computer really plays the same move in any two games that
// look alike from its seat: it challenges in both, or builds the same card in both.
pub fn computers_never_peek(edit one: App, edit other: App) -> Bool {
  proved require one.stage() is :computer_turn and other.stage() is :computer_turn
  proved require one.players == other.players and one.game.turn == other.game.turn
  proved require look_alike(one.game, other.game, one.game.turn)

  claim result

  seat = one.game.turn
  proof game.nobody_peeks(one.game, other.game, seat)
  one.hurry()
  other.hurry()
  (one.reveal is none) == (other.reveal is none)
    and one.game.seen_by(seat) == other.game.seen_by(seat)
}

// The screen is given the same answers in any two games that look alike to its viewer. A
// challenge adds what it turned up, but not the cards that were never built or the next deal.
pub proof fn screen_never_peeks(one: App, other: App, move: Move) {
  require one.players == other.players and one.is_looking == other.is_looking
  require look_alike(one.game, other.game, one.viewer())
  require one.game.turn == other.game.turn and one.game.tokens == other.game.tokens
  require one.game.cards_held() == other.game.cards_held()
  require turned_up_the_same(one.reveal, other.reveal)

  claim one.display() == other.display()
  claim one.is_allowed(move) == other.is_allowed(move)
  claim one.can_hide_cards() == other.can_hide_cards()
  claim one.stakes() == other.stakes()

  // The viewer's sight is the only part of a Display that has a card or a size before a challenge.
  game.nobody_peeks(one.game, other.game, one.viewer())
}

spec fn turned_up_the_same(one: Reveal?, other: Reveal?) -> Bool {
  first = one else return other is none
  second = other else return false
  first.showdown == second.showdown
    and first.ticks == second.ticks
    and first.next.tokens == second.next.tokens
    and first.next.histories == second.next.histories
}
