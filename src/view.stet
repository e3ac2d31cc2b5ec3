// What the screen shows, and what each key does.
import extra/term_ui as ui
import ./marble

pub fn show() {
  ui.label("IT'LL NEVER CLEAR THE LOOP")
  ui.label("The marble starts with {marble.launch_energy} energy.")
  if ui.is_pressed(:char('q'), help: "quit") { ui.quit() }
  ui.key_help()
}
