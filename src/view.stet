// Chooses the screen to show.
import extra/term_ui as ui
import ./app { App }
import ./flying
import ./help
import ./planning
import ./results
import ./save_warning
import ./year

const min_columns = 80
const min_rows = 24

// This runs again after every key or timer, so change the state only inside a handler.
pub fn show(edit app: App) {
  ui.with_size((columns, rows) => {
    if columns < min_columns or rows < min_rows {
      ui.text("Please make the terminal at least {min_columns} by {min_rows}, or press q to quit.")
    } else {
      match copy app.phase {
        :planning => planning.show(edit app, columns, rows - save_warning.rows_needed(app))
        :help => help.show(edit app)
        :year(selected) => year.show(edit app, selected)
        :flying(flown, now) => flying.show(edit app, flown, now, columns)
        :results(flown) => results.show(edit app, flown)
      }
    }

    save_warning.show(app)
  })
}
