// Leaving a game, by quitting or by starting another.
part of app

// Nothing is saved, so a slip of the finger mustn't throw away a game that a person could still
// win. A game is at stake from its first piece, until it has a winner or every person is out.
pub table Stakes | asks_before_quitting: Bool | allows_new_game: Bool {
  not_begun      | false                      | false
  at_stake       | true                       | false
  nothing_to_win | false                      | true
}

// This goes by the score on the screen, so it changes at the verdict that puts the last person out.
// `Display.began_without_people` waits for the next round.
pub fn App.stakes(self) -> Stakes {
  are_people_out = people_in(@players, @scored_game().tokens).is_empty()
  if are_people_out or @stage() is :game_over { return :nothing_to_win }

  // There's someone to challenge as soon as a piece has been built.
  if @round() > 1 or @game.can_challenge() { :at_stake } else { :not_begun }
}

pub fn App.ask_to_quit(edit self) {
  // The question changes nothing in the game, and shows nothing that was hidden.
  claim self == App { ..old self, is_asking_to_quit: true }
  claim @display() == (old self).display()

  @is_asking_to_quit = true
}

pub fn App.play_on(edit self) {
  claim self == App { ..old self, is_asking_to_quit: false }
  claim @display() == (old self).display()

  @is_asking_to_quit = false
}

pub fn App.start_new_game(edit self) {
  self = App { ..App.new(@seed +% 1, @players), is_reading_rules: false }
}
