// What the screen shows, and what each key does.
import extra/term_ui as ui
import ./game
import ./marble

pub fn show() {
  ui.label("IT'LL NEVER CLEAR THE LOOP")
  ui.label("The marble starts with {marble.launch_energy} energy.")
  ui.label("Each player is dealt {game.hand_size} pieces.")
  if ui.is_pressed(:char('q'), help: "quit") { ui.quit() }
  ui.key_help()
}
