// What the screen shows, and what each key does.
import extra/term_ui as ui
import ./airfields
import ./app { App }

// This runs again after every key or timer, so change the state only inside a handler.
pub fn show(edit app: App) {
  ui.canvas((edit frame) => airfields.draw(edit frame, app.plane, :anselm))
  if ui.is_pressed(:left) or ui.is_pressed(:right) { app.switch_plane() }
  if ui.is_pressed(:char('q')) { ui.quit() }
}
