// The planning screen, and its keys.
import extra/term_ui as ui
import ./airfields
import ./app { App }
import ./board
import ./day { clock }
import ./desk { Desk }
import ./islands { Island }
import ./look { run }
import ./planes { Plane }
import ./status
import ./travelers

const lower_rows = 10

pub fn show(edit app: App) {
  header(app)
  ui.row(height: :fill, () => {
    for plane in Plane.all {
      ui.canvas((edit frame) => board.draw(edit frame, app.desk, plane))
    }
  })

  ui.row(height: :fixed(lower_rows), () => {
    ui.canvas(
      width: :fixed(travelers.columns),
      (edit frame) => travelers.draw(edit frame, app.desk),
    )
    ui.canvas(
      (edit frame) => airfields.draw(edit frame, app.desk.plane(), app.desk.selected_island())
    )
  })

  for line in status.lines(app.desk) { ui.label(" {line.text}", style: line.style) }
  ui.label(" a-h stop  1-9 seat  x remove  [ ] move  + - wait  q quit", style: look.faint)
  edit_keys(edit app.desk)
}

fn header(app: App) {
  ui.styled_text(
    runs: [
      run(" Day {app.number}: {app.desk.puzzle.title}", look.strong),
      run(
        "   {clock(app.desk.day().opens)} to sunset at {clock(app.desk.day().sunset)}",
        look.fuel,
      ),
    ],
    wraps: false,
  )
}

fn edit_keys(edit desk: Desk) {
  if ui.is_pressed(:left) { desk.select_plane(:pelican) }
  if ui.is_pressed(:right) { desk.select_plane(:tern) }
  if ui.is_pressed(:up) { desk.select_earlier() }
  if ui.is_pressed(:down) { desk.select_later() }
  for island in Island.all {
    if ui.is_pressed(:char(island.letter().lower_ascii()))
        or ui.is_pressed(:char(island.letter())) {
      desk.add_stop(island)
    }
  }

  if ui.is_pressed(:char('x')) or ui.is_pressed(:backspace) or ui.is_pressed(:delete) {
    desk.remove_stop()
  }

  if ui.is_pressed(:char('[')) { desk.move_stop_earlier() }
  if ui.is_pressed(:char(']')) { desk.move_stop_later() }
  if ui.is_pressed(:char('+')) or ui.is_pressed(:char('=')) { desk.wait_longer() }
  if ui.is_pressed(:char('-')) { desk.wait_less() }
  for id, digit in "123456789".bytes {
    if ui.is_pressed(:char(Char(digit))) { desk.toggle_party(id) }
  }
}
