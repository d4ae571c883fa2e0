// Chooses the screen to show.
import extra/term_ui as ui
import ./app { App }
import ./flying
import ./help
import ./planning
import ./results

const min_columns = 80
const min_rows = 24

// This runs again after every key or timer, so change the state only inside a handler.
pub fn show(edit app: App) {
  ui.with_size((columns, rows) => {
    if columns < min_columns or rows < min_rows {
      ui.text("Please make the terminal at least {min_columns} by {min_rows}, or press q to quit.")
    } else {
      match copy app.phase {
        :planning => planning.show(edit app, columns, rows)
        :help => help.show(edit app)
        :flying(flown, now) => flying.show(edit app, flown, now)
        :results(flown) => results.show(edit app, flown)
      }
    }
  })

  if ui.is_pressed(:char('q')) { ui.quit() }
}
