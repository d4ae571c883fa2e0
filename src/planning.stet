// The planning screen, and its keys.
import extra/term_ui as ui
import extra/tui { Run, Style }
import ./airfields
import ./app { App }
import ./board
import ./chart { Track }
import ./clearance
import ./day { clock }
import ./desk { Desk }
import ./islands { Island }
import ./look { run }
import ./planes { Plane }
import ./results
import ./score
import ./status
import ./travelers

// The header, the status and the keys.
const fixed_rows = 4
const min_lower_rows = 10
const max_lower_rows = 18

// The lower half grows only once the board has this many rows.
const roomy_board_rows = 16

pub fn show(edit app: App, columns: Int, rows: Int) {
  header(app)
  ui.row(height: :fill, () => {
    for plane in Plane.all {
      ui.canvas((edit frame) => board.draw(edit frame, app.desk, plane))
    }
  })

  lower_rows = (rows - fixed_rows - roomy_board_rows).clamp(min_lower_rows, max_lower_rows)
  brief(app.desk, columns, rows - fixed_rows - lower_rows)
  ui.row(height: :fixed(lower_rows), () => {
    ui.canvas(
      width: :fixed(travelers.columns),
      (edit frame) => travelers.draw(edit frame, app.desk),
    )
    has_room_for_both = columns >= travelers.columns + 2 * airfields.columns
    if has_room_for_both or not app.shows_airfields { routes_chart(app.desk) }
    if has_room_for_both or app.shows_airfields { airfield_table(app.desk) }
  })

  for line in status.lines(app.desk) { ui.label(" {line.text}", style: line.style) }
  ui.label(
    " a-h stop  1-9 seat  x drop  [] move  +- wait  u undo  Enter fly  y year  ? help",
    style: look.faint,
  )
  edit_keys(edit app.desk)
  if ui.is_pressed(:enter) { app.fly() }
  if ui.is_pressed(:char('n')) { app.turn_to_day(1) }
  if ui.is_pressed(:char('p')) { app.turn_to_day(-1) }
  if ui.is_pressed(:char('y')) { app.show_year(app.number) }
  if ui.is_pressed(:char('?')) { app.show_help() }
  if ui.is_pressed(:tab) { app.shows_airfields = not app.shows_airfields }
}

fn header(app: App) {
  today = app.desk.day()
  stars = app.desk.stars().map(results.star_row) else ""
  ui.row(padding: (1, 0), () => {
    ui.styled_text(
      [run("Day {app.number}: {app.desk.puzzle.title} ", look.strong), run(stars, look.fuel)],
      wraps: false,
      width: :fixed(30),
    )
    ui.label("{clock(today.opens)} to sunset {clock(today.sunset)}", style: look.fuel)
    ui.styled_text([prospects(app.desk)], wraps: false, align: :right, width: :fill)
  })
}

fn prospects(desk: Desk) -> Run {
  cleared = clearance.clear(desk.day(), desk.plan()) else return run(
    "{desk.grounded_flights().size.with_noun("flight", "flights")} grounded",
    look.bad,
  )

  run("{score.points(cleared)} of {score.full_marks(desk.day())} points", look.good)
}

// The day's brief takes the bottom of the board, until the flights need the room.
fn brief(desk: Desk, columns: Int, board_rows: Int) {
  lines = tui.wrap([run(desk.puzzle.brief, Style { italic: true })], max(1, columns - 2))
  if Plane.all.all(
    plane => board.rows_needed(desk, plane, columns / 2) + lines.size <= board_rows
  ) {
    ui.canvas(
      height: :fixed(lines.size),
      (edit frame) => for row, line in lines { frame.put_row(1, row, line) },
    )
  }
}

fn routes_chart(desk: Desk) {
  var tracks = desk.timetable().flights().map(flight => Track {
    from: flight.from,
    to: flight.to,
    style: Style { color: look.color(flight.plane), dim: true },
  })

  if desk.selected_flight() is some(flight) {
    tracks.push(Track { from: flight.from, to: flight.to, style: look.livery(flight.plane) })
  }

  ui.column(width: :fill, () => {
    ui.label(chart.legend, style: look.faint)
    ui.canvas((edit frame) => chart.draw(edit frame, tracks))
  })
}

fn airfield_table(desk: Desk) {
  ui.canvas(
    width: :fixed(airfields.columns),
    (edit frame) => airfields.draw(edit frame, desk.plane(), desk.selected_island()),
  )
}

fn edit_keys(edit desk: Desk) {
  if ui.is_pressed(:left) { desk.select_plane(:pelican) }
  if ui.is_pressed(:right) { desk.select_plane(:tern) }
  if ui.is_pressed(:up) { desk.select_earlier() }
  if ui.is_pressed(:down) { desk.select_later() }
  for island in Island.all {
    if ui.is_pressed(:char(island.letter().lower_ascii()))
        or ui.is_pressed(:char(island.letter())) {
      desk.add_stop(island)
    }
  }

  if ui.is_pressed(:char('x')) or ui.is_pressed(:backspace) or ui.is_pressed(:delete) {
    desk.remove_stop()
  }

  if ui.is_pressed(:char('[')) { desk.move_stop_earlier() }
  if ui.is_pressed(:char(']')) { desk.move_stop_later() }
  if ui.is_pressed(:char('+')) or ui.is_pressed(:char('=')) { desk.wait_longer() }
  if ui.is_pressed(:char('-')) { desk.wait_less() }
  if ui.is_pressed(:char('w')) { desk.wait_for_riders() }
  if ui.is_pressed(:char('u')) { desk.undo() }
  if ui.is_pressed(:char('r')) { desk.start_over() }
  if ui.is_pressed(:char('m')) { desk.bring_back_best() }
  for id, digit in "123456789".bytes {
    if ui.is_pressed(:char(Char(digit))) { desk.toggle_party(id) }
  }
}
