// One pass of the game, which runs again after every key or timer. The last one is painted.
import ./app { App }
import ./quitting
import ./view

pub fn run(edit app: App) {
  view.show(edit app)

  // This is the only change that's made outside a handler, so that no handler can forget to save.
  // It does nothing until a day changes, and the next pass shows how it went.
  app.save_if_changed()

  quitting.offer(edit app)
}
