// Chooses the screen to show.
import extra/term_ui as ui
import ./app { App }
import ./flying
import ./help
import ./planning
import ./results
import ./year

const min_columns = 80
const min_rows = 24

// This runs again after every key or timer, so change the state only inside a handler.
pub fn show(edit app: App) {
  ui.with_size((columns, rows) => {
    if columns < min_columns or rows < min_rows {
      ui.text("Please make the terminal at least {min_columns} by {min_rows}, or press q to quit.")
    } else {
      match copy app.phase {
        :planning => planning.show(edit app, columns, rows)
        :help => help.show(edit app)
        :year(selected) => year.show(edit app, selected)
        :flying(flown, now) => flying.show(edit app, flown, now)
        :results(flown) => results.show(edit app, flown)
      }
    }
  })

  if ui.is_pressed(:char('q')) {
    if app.has_work() { app.is_confirming_quit = true } else { ui.quit() }
  }

  if app.is_confirming_quit { confirm_quit(edit app) }
}

// Nothing is saved, and q is next to both a and 1.
fn confirm_quit(edit app: App) {
  ui.dialog("quit", "Quit?", () => {
    ui.text(
      "Your plans and stars aren't saved. To come back to this day, start with --day {app.number}."
    )
    if ui.is_pressed(:char('y'), help: "quit") { ui.quit() }
    if ui.is_pressed(:char('n'), help: "keep playing") or ui.is_pressed(:escape) {
      app.is_confirming_quit = false
    }

    ui.key_help()
  })
}
