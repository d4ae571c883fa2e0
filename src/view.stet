// Chooses the screen to show.
import extra/term_ui as ui
import ./app { App }
import ./flying
import ./help
import ./planning
import ./results
import ./year
import ./look

const min_columns = 80
const min_rows = 24

// This runs again after every key or timer, so change the state only inside a handler.
pub fn show(edit app: App) {
  ui.with_size((columns, rows) => {
    if columns < min_columns or rows < min_rows {
      ui.text("Please make the terminal at least {min_columns} by {min_rows}, or press q to quit.")
    } else {
      match copy app.phase {
        :planning => planning.show(edit app, columns, if app.is_saved() { rows } else { rows - 1 })
        :help => help.show(edit app)
        :year(selected) => year.show(edit app, selected)
        :flying(flown, now) => flying.show(edit app, flown, now, columns)
        :results(flown) => results.show(edit app, flown)
      }
    }

    // This follows every handler that changes a day, and comes before the change is painted.
    app.save_if_changed()
    if not app.is_saved() {
      reason = if app.last_save is :changed {
        "something else changed the logbook, so it's being left alone."
      } else {
        "the logbook can't be written. Each change, and q, tries again."
      }

      ui.label(" Not saved: {reason}", style: look.bad)
    }
  })

  if ui.is_pressed(:char('q')) {
    if not app.is_saved() { app.save() }
    if app.is_saved() { ui.quit() } else { app.is_confirming_quit = true }
  }

  if app.is_confirming_quit { confirm_quit(edit app) }
}

fn confirm_quit(edit app: App) {
  ui.dialog("quit", "Quit?", () => {
    ui.text("Your latest changes aren't saved, and will be lost if you quit now.")
    if ui.is_pressed(:char('y'), help: "quit") { ui.quit() }
    if ui.is_pressed(:char('n'), help: "keep playing") or ui.is_pressed(:escape) {
      app.is_confirming_quit = false
    }

    ui.key_help()
  })
}
