// A plain second version of the game, which says what the screen should read. It's written from
// SPEC.md, NOTES.md and README.md, and borrows only the deals and the computers' way of choosing.
// Don't share any more with the real code, or one slip would change both.
import ./computer { Move, Temperament }
import ./game { Game, Placed }
import ./piece { Piece, Shape }
import ./sight { History, SeenPiece, Sight }

table temperament_of(name: Str) -> Temperament? {
  "Ada" => :careful
  "Max" => :brash
  "Zed" => :jumpy
  else  => none
}

// How many cards the deck has of each size, from 0 up.
table copies_in_deck(shape: Shape) -> List<Int> {
  :drop  => [0, 1, 2, 2, 2, 1]
  :hill  => [0, 0, 1, 0, 2, 0, 2, 0, 1]
  :brake => [0, 1, 2, 2, 1]
  :loop  => [0, 0, 1, 1, 2, 2, 1, 1, 1, 1]
}

pub type Phase = building | rolling | settled

pub type Referee {
  seed: Int,
  names: List<Text>,
  // This follows the moves, so that it deals the same cards as the real game.
  dealer: Game,
  hands: List<List<Piece>>,
  track: List<Placed> = [],
  tokens: List<Int> = [3, 3, 3, 3],
  histories: [History; 4] = [History {}; 4],
  turn: Int = 0,
  round: Int = 1,
  // The people who were in when this round began.
  people: List<Int> = [],
  // The person who has pressed s, until the board is covered again.
  looking: Int? = none,
  pub readonly phase: Phase = :building,
}

pub fn Referee.new(seed: Int, names: [Text]) -> Referee {
  dealer = Game.new(seed)
  var referee = Referee { seed, names: copy names, hands: hands_of(dealer), dealer }
  referee.people = referee.people_left()
  referee
}

fn hands_of(dealer: Game) -> List<List<Piece>> {
  List.filled_by(4, seat => dealer.seen_by(seat).hand)
}

pub fn Referee.is_over(self) -> Bool { @tokens.count(held => held > 0) == 1 }

fn Referee.people_left(self) -> List<Int> {
  [0, 1, 2, 3].filter(seat => @tokens[seat] > 0 and temperament_of(@names[seat]) is none)
}

// Whether this player's hand and sizes are on show.
fn Referee.is_showing(self, seat: Int) -> Bool { @people == [seat] or @looking == seat }

fn Referee.takes_s(self) -> Bool {
  @phase is :building and @people.size > 1 and @people.has(@turn)
}

fn Referee.waits_for_s(self) -> Bool { @takes_s() and @looking is none }

// The rules were opened, or the terminal was too small.
pub fn Referee.look_away(edit self) { @looking = none }

fn Referee.is_your_turn(self) -> Bool { @phase is :building and @is_showing(@turn) }

pub fn Referee.can_start_again(self) -> Bool { @is_over() or @people_left().is_empty() }

// A piece has been built, and a person could still win.
pub fn Referee.has_game_to_lose(self) -> Bool {
  (@round > 1 or not @track.is_empty()) and not @can_start_again()
}

pub fn Referee.press(edit self, key: Str) {
  if key.to_int() is some(number) {
    if @is_your_turn() and 1 <= number <= @hands[@turn].size { @play(:build(number - 1)) }
  } else if key == "c" {
    if @is_your_turn() and not @track.is_empty() { @play(:challenge) }
  } else if key == "s" {
    if @takes_s() { @looking = @turn }
  } else if key == "h" {
    @looking = none
  } else if key == " " {
    if @phase is :rolling {
      @settle()
    } else if @phase is :building and temperament_of(@names[@turn]) is some(temperament) {
      @play(computer.choose(@sight_of(@turn), @turn, temperament))
    }
  } else if key == "\r" {
    if @phase is :settled and not @is_over() { @start_round() }
  } else if key == "n" and @can_start_again() {
    self = Referee.new(@seed +% 1, @names)
  }
}

// The key that moves the game on, for people who play as Max does.
pub fn Referee.advice(self) -> Text {
  if @waits_for_s() { return "s" }
  if not @is_your_turn() {
    return if @phase is :settled { "\r" } else { " " }
  }

  match computer.choose(@sight_of(@turn), @turn, :brash) {
    :build(card) => "{card + 1}"
    :challenge => "c"
  }
}

fn Referee.sight_of(self, seat: Int) -> Sight {
  track = @track.map(placed => SeenPiece {
    builder: placed.builder,
    shape: placed.piece.shape,
    size: if placed.builder == seat { some(placed.piece.size) } else { none },
  })

  Sight { hand: @hands[seat], track, histories: @histories }
}

fn Referee.play(edit self, move: Move) {
  @looking = none
  match move {
    :build(card) => {
      @dealer.build(card)
      @track.push(Placed { builder: @turn, piece: @hands[@turn].remove(card) })
      @turn = @first_player_from(@turn + 1)
    }
    :challenge => {
      _ = @dealer.challenge()
      @phase = :rolling
    }
  }
}

fn Referee.first_player_from(self, seat: Int) -> Int {
  if @tokens[seat % 4] > 0 { seat % 4 } else { @first_player_from(seat + 1) }
}

fn Referee.settle(edit self) {
  passed = @energies().size - 1
  for at, placed in copy @track {
    if at <= passed and placed.piece.shape is not :drop { @histories[placed.builder].tried += 1 }
    if at == passed { @histories[placed.builder].bluffs += 1 }
  }

  @tokens[@loser()] -= 1
  @phase = :settled
}

fn Referee.start_round(edit self) {
  @turn = @first_player_from(@loser())
  @hands = hands_of(@dealer)
  @track = []
  @round += 1
  @people = @people_left()
  @phase = :building
}

fn Referee.energies(self) -> List<Int> {
  var energy = 6, energies: List<Int> = [6]
  for placed in @track {
    if placed.piece.shape is :drop {
      energy += placed.piece.size
    } else if energy >= placed.piece.size {
      energy -= cost(placed.piece)
    } else {
      break
    }

    energies.push(energy)
  }

  energies
}

fn cost(obstacle: Piece) -> Int {
  match obstacle.shape {
    :hill => obstacle.size / 2
    :brake => obstacle.size
    :loop => 1
    :drop => panic("a drop isn't an obstacle")
  }
}

fn Referee.last_builder(self) -> Int { @track[@track.size - 1].builder }

fn Referee.loser(self) -> Int {
  if @energies().size == @track.size + 1 { @turn } else { @last_builder() }
}

// Every row of the screen that has words or numbers, with one space between words. While the marble
// is rolling, this is the screen at the moment of the challenge.
pub fn Referee.screen(self) -> List<Text> {
  is_settled = @phase is :settled
  @screen_showing(
    if is_settled { @track.size } else { 0 },
    if is_settled { @energies().size } else { 1 },
  )
}

// The screens between a challenge and its verdict. Only the labels and the energies change, so
// nothing else can spoil the result.
pub fn Referee.screens_of_run(self) -> List<Text> {
  var screens = List<Text>()
  for turned_over in 0..=@track.size { screens.push(@screen_showing(turned_over, 1).join("\n")) }
  for joints in 1..=min(@energies().size, @track.size) {
    screens.push(@screen_showing(@track.size, joints).join("\n"))
  }

  screens.dedup()
  screens
}

fn Referee.screen_showing(self, turned_over: Int, joints: Int) -> List<Text> {
  rows: List<Text> = [
    "IT'LL NEVER CLEAR THE LOOP Round {@round}",
    List.filled_by(4, seat => @seat(seat)).join(" "),
    @histories.map(past => "bluffed {past.bluffs} of {past.tried}").join(" "),
    "energy {@energies()[..joints].map(energy => "{energy}").join(" ")}",
    List.filled_by(@track.size, at => @label(at, at < turned_over)).join(" "),
    @track.map(placed => @name_under_piece(placed.builder)).join(" "),
    @forecast(),
    @news(),
    @consequence(),
    "Sizes: drops 1-5, hills 2-8, brakes 1-4, loops 2-9",
  ]
  (rows + @hand() + [@keys()]).filter(row => not row.is_empty())
}

fn Referee.label(self, at: Int, is_turned_over: Bool) -> Text {
  placed = @track[at]
  size = if is_turned_over or @is_showing(placed.builder) { "{placed.piece.size}" } else { "?" }
  name = placed.piece.shape.name
  if @track.size < 9 { "{name} {size}" } else { "{name[..1].upper_ascii()}{size}" }
}

// The pieces share 68 columns, and one of each piece's is a gap.
fn Referee.name_under_piece(self, seat: Int) -> Text {
  @names[seat].first_bytes([8, 8, 8, 8, 8, 8, 8, 7, 6, 5, 5, 4, 4, 3, 3, 3][@track.size - 1])
}

fn Referee.name_at_seat(self, seat: Int) -> Text { @names[seat].first_bytes(5) }

// What stands out: the player whose turn it is, and a piece that has stopped the marble.
pub fn Referee.highlights(self) -> List<Text> {
  passed = @energies().size - 1
  has_stopped = @phase is :settled and passed < @track.size
  name = @name_at_seat(@turn)
  if has_stopped { [name, @label(passed, true)] } else { [name] }
}

fn Referee.seat(self, seat: Int) -> Text {
  tokens = ["out", "◆◇◇", "◆◆◇", "◆◆◆"][@tokens[seat]]
  cards = if @hands[seat].size == 1 { "1 card" } else { "{@hands[seat].size} cards" }
  name = @name_at_seat(seat)
  if @tokens[seat] == 0 { "{name} out" } else { "{name} {tokens} {cards}" }
}

fn Referee.is_you(self, seat: Int) -> Bool { @names[seat] == "You" }

fn Referee.says(self, seat: Int, verb: Str) -> Text {
  if @is_you(seat) { "You {verb}" } else { "{@names[seat]} {verb}s" }
}

fn Referee.whose(self, seat: Int) -> Text {
  if @is_you(seat) { "Your" } else { "{@names[seat]}'s" }
}

fn Referee.forecast(self) -> Text {
  if @phase is not :building or @track.is_empty() { return "" }

  // The energies of the runs that are still going, with none for the runs that have stopped.
  var runs: List<Int?> = [6]
  for placed in @track {
    var after = List<Int?>()
    for piece in @could_be(placed) {
      for run in runs { after.push_unique(energy_after(run, piece)) }
    }

    runs = after
  }

  finishes = runs.filter_map(run => run).sorted()
  if finishes.is_empty() { return "Forecast: it can't finish." }
  verb = if runs.has(none) { "may" } else { "will" }
  most = if finishes.size == 1 { "" } else { " to {finishes[finishes.size - 1]}" }
  "Forecast: it {verb} finish, with {finishes[0]}{most}."
}

fn energy_after(run: Int?, piece: Piece) -> Int? {
  energy = try run
  if piece.shape is :drop { return energy + piece.size }
  if energy >= piece.size { energy - cost(piece) } else { none }
}

// What this piece could be, for all that the screen shows.
fn Referee.could_be(self, placed: Placed) -> List<Piece> {
  if @is_showing(placed.builder) { return [placed.piece] }

  var on_show = @track.filter(other => @is_showing(other.builder)).map(other => other.piece)
  for seat in @people {
    if @is_showing(seat) { on_show += @hands[seat] }
  }

  var pieces = List<Piece>()
  for size, copies in copies_in_deck(placed.piece.shape) {
    if copies == 0 { continue }
    piece = Piece { shape: placed.piece.shape, size }
    if on_show.count(card => card == piece) < copies { pieces.push(piece) }
  }

  pieces
}

fn Referee.news(self) -> Text {
  last = @track.last() else return "A new track, and new hands all round."
  match @phase {
    :building => "{@says(last.builder, "add")} a {last.piece.shape.name}: \"It'll make it.\""
    :rolling if @is_you(last.builder) => "{@names[@turn]} challenges you."
    :rolling => "{@says(@turn, "challenge")} {@names[last.builder]}."
    :settled => {
      passed = @energies().size - 1
      energy = @energies()[passed]
      stopper = @track.get(passed) else return "The marble makes it, with {energy} to spare!"
      name = "{@whose(stopper.builder)} {stopper.piece.shape.name}"
      "{name} needs {stopper.piece.size}, and the marble has only {energy}!"
    }
  }
}

fn Referee.consequence(self) -> Text {
  match @phase {
    :building if not @people.has(@turn) => "{@names[@turn]} is thinking..."
    :building if @waits_for_s() => {
      "{@names[@turn]}'s turn. Everyone else look away, then {@names[@turn]} presses s."
    }
    :building if @track.is_empty() => "{@whose(@turn)} turn. Build the first piece."
    :building if @hands[@turn].is_empty() and not @is_you(@turn) => {
      "{@names[@turn]} has no pieces left, and must challenge {@names[@last_builder()]}."
    }
    :building if @hands[@turn].is_empty() => {
      "You have no pieces left, so you must challenge {@names[@last_builder()]}."
    }
    :building => "{@whose(@turn)} turn. Build a piece, or challenge {@names[@last_builder()]}."
    :rolling if @track.any(placed => placed.piece.shape is :loop) => {
      `"It'll never clear the loop!"`
    }
    :rolling => `"It'll never make it!"`
    :settled if @is_over() => "{@penalty()} {@says(@first_player_from(0), "win")} the game!"
    :settled => @penalty()
  }
}

fn Referee.penalty(self) -> Text {
  loser = @loser()
  challenge = if @hands[@turn].is_empty() { "had to challenge" } else { "doubted it" }
  mistake = if loser == @turn { challenge } else { "built last" }
  (verb, whose) = if @is_you(loser) { ("lose", "your") } else { ("loses", "their") }
  loss = if @tokens[loser] == 0 { "{whose} last token" } else { "a token" }
  "{@names[loser]} {mistake}, and {verb} {loss}."
}

fn Referee.hand(self) -> List<Text> {
  if @people.is_empty() {
    return [
      if @is_you(0) {
        "You're out, and watching."
      } else {
        "Only computers are left, and they play on."
      },
    ]
  }

  seat = @people.first_where(person => @is_showing(person)) else return []
  cards = @hands[seat]
  [
    List.filled_by(cards.size, at => "[{at + 1}]").join(" "),
    cards.map(card => "{card.shape.name} {card.size}").join(" "),
    cards.map(small_print).join(" "),
  ]
}

fn small_print(card: Piece) -> Text {
  if card.shape is :drop { "gives {card.size}" } else { "needs {card.size}, takes {cost(card)}" }
}

fn Referee.keys(self) -> Text {
  var keys = ""
  if @is_your_turn() {
    keys.add(["", "[1] build ", "[1-2] build ", "[1-3] build ", "[1-4] build "][@hands[@turn].size])
    if not @track.is_empty() { keys.add("[c] challenge ") }
    if @takes_s() { keys.add("[h] hide cards ") }
  } else if @waits_for_s() {
    keys.add("[s] show cards ")
  } else if @phase is not :settled {
    keys.add("[space] hurry ")
  } else if not @is_over() {
    keys.add("[enter] next round ")
  }

  if @can_start_again() { keys.add("[n] new game ") }
  keys + "[?] rules [q] quit"
}
