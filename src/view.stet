// What the screen shows, and what each key and timer does.
import extra/term_ui as ui
import extra/tui { Frame, Key }
import ./app { App }
import ./board
import ./game { hand_size }
import ./help
import ./playback

// The board, and a line for the keys.
const screen_rows = board.rows + 1

// Long enough to read one move before the next is made.
const thinking_time = 1300ms

// This runs again after every key or timer, so change the state only inside a handler.
pub fn show(edit state: App) {
  // The game is paused whenever its keys and timers aren't listened for.
  ui.with_size((columns, rows) => {
    if columns < board.columns or rows < screen_rows {
      // A resize has no handler, but covering the board on every pass is the same as doing it once.
      state.hide_cards()
      return ask_for_room()
    }

    padding = ((columns - board.columns) / 2, (rows - screen_rows) / 2)
    ui.column(padding: padding, () => {
      ui.canvas(height: :fixed(board.rows), (edit frame) => draw_page(edit frame, state))
      if state.is_asking_to_quit {
        offer_to_quit(edit state)
      } else if state.is_reading_rules {
        offer_to_play(edit state)
      } else {
        play(edit state)
      }
    })
  })
}

fn ask_for_room() {
  ui.text("Please make the terminal at least {board.columns} by {screen_rows}, or press q to quit.")
  if is_letter_pressed('q') { ui.quit() }
}

fn draw_page(edit frame: Frame, state: App) {
  if state.is_reading_rules {
    help.draw(edit frame)
  } else {
    board.draw(edit frame, state.display())
  }
}

fn offer_to_quit(edit state: App) {
  ui.label(" Quit this game?   [y] quit   [n] play on")

  if is_letter_pressed('y') { ui.quit() }
  if is_letter_pressed('n') or ui.is_pressed(:escape) { state.play_on() }
}

fn offer_to_play(edit state: App) {
  ui.label(" [enter] play   [q] quit")

  closing_keys: List<Key> = [:enter, :escape, :char(' '), :char('?')]
  if closing_keys.any(key => ui.is_pressed(key)) { state.close_rules() }
  handle_quitting(edit state)
}

fn play(edit state: App) {
  ui.label(" {key_hints(state).join("   ")}")

  handle_keys(edit state)
  handle_timers(edit state)
  handle_quitting(edit state)
}

// Caps Lock may be on.
fn is_letter_pressed(letter: Char) -> Bool {
  ui.is_pressed(:char(letter)) or ui.is_pressed(:char(letter.upper_ascii()))
}

fn handle_keys(edit state: App) {
  for card in 0..hand_size {
    if ui.is_pressed(:char(Char('1' + u8(card)))) { state.play_as_person(:build(card)) }
  }

  if is_letter_pressed('c') { state.play_as_person(:challenge) }

  // These are different keys, since the game can't tell who pressed one.
  if is_letter_pressed('s') { state.show_cards() }
  if is_letter_pressed('h') { state.hide_cards() }

  // These are different keys, so that an impatient player can't skip a verdict.
  if ui.is_pressed(:char(' ')) { state.hurry() }
  if ui.is_pressed(:enter) { state.start_next_round() }

  if state.stakes().allows_new_game and is_letter_pressed('n') { state.start_new_game() }
  if ui.is_pressed(:char('?')) { state.open_rules() }
}

fn handle_timers(edit state: App) {
  // The timer is named after the round and the player, so that each one gets their full time, even
  // if n starts a new game on the turn of a computer that was already thinking.
  shown = state.display()
  timer = "thinking {shown.round} {shown.turn}"
  if state.stage() is :computer_turn and ui.after(timer, thinking_time) { state.hurry() }

  if state.stage() is :rolling and ui.every("playback", playback.tick) { state.tick() }
}

fn handle_quitting(edit state: App) {
  if not is_letter_pressed('q') { return }
  if state.stakes().asks_before_quitting { state.ask_to_quit() } else { ui.quit() }
}

fn key_hints(state: App) -> List<Text> {
  var hints = List<Text>()
  if state.is_allowed(:build(0)) {
    held = state.display().seen.hand.size
    hints.push(if held == 1 { "[1] build" } else { "[1-{held}] build" })
  }

  if state.is_allowed(:challenge) { hints.push("[c] challenge") }
  if state.stage() is :handover { hints.push("[s] show cards") }
  if state.can_hide_cards() { hints.push("[h] hide cards") }
  if state.stage() is :computer_turn | :rolling { hints.push("[space] hurry") }
  if state.stage() is :verdict { hints.push("[enter] next round") }
  if state.stakes().allows_new_game { hints.push("[n] new game") }
  hints + ["[?] rules", "[q] quit"]
}
