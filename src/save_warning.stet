// The row below every screen that says when the latest save failed, and why.
import extra/term_ui as ui
import ./app { App }
import ./look

pub fn rows_needed(app: App) -> Int {
  if app.is_saved() { 0 } else { 1 }
}

pub fn show(app: App) {
  if app.is_saved() { return }
  reason = if app.last_save is :changed {
    "something else changed the logbook, so it's being left alone."
  } else {
    "the logbook can't be written. Each change, and q, tries again."
  }

  ui.label(" Not saved: {reason}", style: look.bad)
}
