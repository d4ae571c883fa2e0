// One plane's column on the planning board: its flights in order, each with a gauge of its load and
// its riders nested below it.
import extra/tui { Frame, Run, Style }
import ./clearance { Fault }
import ./day { Day, clock }
import ./desk { Desk }
import ./journeys
import ./look { run }
import ./planes { Plane, allowance }
import ./timetable { Flight }

// The columns of a flight's row that aren't its gauge.
const text_columns = 30
const widest_gauge = 25

type Row = List<Run>

// `selected_end` counts the rows as far as the end of the plane's selected flight, or its base.
data Column { rows: List<Row>, selected_end: Size }

// Lays out the row for the base, and then those for each flight.
fn lay_out(desk: Desk, plane: Plane, columns: Int) -> Column {
  planned = desk.timetable()
  flights = planned.flights()
  (has_pointer, selected) = (desk.plane() == plane, desk.selected_leg(plane))
  var rows: List<Row> = [heading(desk.day(), plane, has_pointer and selected is none, columns)]
  var selected_end = rows.size
  for at, flight in planned.flown_by(plane) {
    fault = clearance.fault(desk.day(), flights, flight)
    wait = desk.plan().route(plane).legs[at].wait
    if wait > 0 {
      rows.push([run("   waits {wait} min at {flight.from.title}", look.faint)])
    }

    rows.push(flight_row(desk.day(), flight, fault, has_pointer and selected == at, columns))
    rows.append(rider_rows(desk.day(), flights, flight, columns))
    if selected == at { selected_end = rows.size }
  }

  Column { rows, selected_end }
}

pub fn rows_needed(desk: Desk, plane: Plane, columns: Int) -> Int {
  lay_out(desk, plane, columns).rows.size
}

pub fn draw(edit frame: Frame, desk: Desk, plane: Plane) {
  Column { rows, selected_end } = lay_out(desk, plane, frame.columns)

  // Scroll just far enough to show the selected flight, with a row left to say that there's more.
  hidden = max(0, min(selected_end + 1, rows.size) - frame.rows)
  for i, row in rows[hidden..] { frame.put_row(0, i, row) }
  if hidden > 0 {
    frame.put(0, 0, " ↑ {plane.title}'s earlier flights".pad_end(frame.columns), look.livery(plane))
  }

  if rows.size - hidden > frame.rows {
    frame.put(0, frame.rows - 1, " ↓ more".pad_end(frame.columns), look.livery(plane))
  }
}

fn pointer(plane: Plane, is_selected: Bool) -> Run {
  run(if is_selected { "▸" } else { " " }, look.livery(plane))
}

fn heading(today: Day, plane: Plane, is_selected: Bool, columns: Int) -> Row {
  name = "{plane.title} from {today.base(plane).title}"
  seats = " {plane.seats} seats "
  [
    pointer(plane, is_selected),
    run(name, Style { color: look.color(plane), bold: true, reverse: is_selected }),
    run(seats + "─".repeat(max(0, columns - name.size - seats.size - 2)), look.faint),
  ]
}

fn flight_row(today: Day, flight: Flight, fault: Fault?, is_selected: Bool, columns: Int) -> Row {
  times = "{clock(flight.leaves)} {flight.from.letter()}→{flight.to.letter()} {clock(flight.lands)}"
  start: Row = [
    pointer(flight.plane, is_selected),
    run(times, Style { color: if fault is none { :usual } else { :red }, reverse: is_selected }),
    run(" "),
  ]
  (some(allowed), some(spare)) = (
    allowance(flight.plane, flight.from),
    clearance.spare_weight(today, flight),
  ) else return start + [run("no runway", look.bad)]

  payload = clearance.payload(today, flight)
  verdict = if fault is some(found) {
    run(" {label(found)}", look.bad)
  } else {
    run(" {spare} kg free", look.faint)
  }

  cells = (columns - text_columns).clamp(1, widest_gauge)
  start + gauge(flight.fuel, payload, allowed, cells, look.livery(flight.plane)) + [verdict]
}

fn rider_rows(today: Day, flights: [Flight], flight: Flight, columns: Int) -> List<Row> {
  var rows = List<Row>()
  for id, party in today.parties {
    if not flight.carries(id) { continue }
    is_there = journeys.miss(flight, party, id, flights) is none
    rider =
      run(" {id + 1} {party.name}", if is_there { look.livery(flight.plane) } else { look.bad })
    if edit rows.last() is some(row) and tui.row_width(row) + rider.text.size < columns {
      row.push(rider)
    } else {
      rows.push([run(if rows.is_empty() { "  └" } else { "   " }, look.faint), rider])
    }
  }

  rows
}

// The runway's allowance as a bar, which fuel fills first, and then people and parcels.
fn gauge(fuel: Int, payload: Int, allowed: Int, cells: Int, livery: Style) -> Row {
  fuel_end = min(cells, (fuel * cells + allowed / 2) / allowed)
  load_end = min(cells, ((fuel + payload) * cells + allowed / 2) / allowed)
  [
    run("▒".repeat(fuel_end), look.fuel),
    run("█".repeat(load_end - fuel_end), if fuel + payload > allowed { look.bad } else { livery }),
    run("·".repeat(cells - load_end), look.faint),
  ]
}

fn label(fault: Fault) -> Text {
  match fault {
    :goes_nowhere => "same island"
    :unusable_runway(_) => "no runway"
    :after_dark(_) => "after dark"
    :tank_too_small => "too far"
    :too_few_seats => "no seats"
    :overweight(excess) => "{excess} kg over"
    :missed(id, _) => "{id + 1} not there"
  }
}
