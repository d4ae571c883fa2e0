// The q key, which works on every screen, and asks first if it would lose anything.
import extra/term_ui as ui
import ./app { App }

pub fn offer(edit app: App) {
  if ui.is_pressed(:char('q')) {
    if not app.is_saved() { app.save() }
    if app.is_saved() { ui.quit() } else { app.is_confirming_quit = true }
  }

  if app.is_confirming_quit { confirm(edit app) }
}

fn confirm(edit app: App) {
  ui.dialog("quit", "Quit?", () => {
    ui.text("Your latest changes aren't saved, and will be lost if you quit now.")
    if ui.is_pressed(:char('y'), help: "quit") { ui.quit() }
    if ui.is_pressed(:char('n'), help: "keep playing") or ui.is_pressed(:escape) {
      app.is_confirming_quit = false
    }

    ui.key_help()
  })
}
