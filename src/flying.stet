// Plays the day out on the chart, a minute at a time, with the planes' radio calls below it.
import extra/term_ui as ui
import extra/tui { Run, Style }
import ./app { App }
import ./chart { Track }
import ./clearance { Cleared }
import ./day { Day, PartyId, Time, clock }
import ./look { run }
import ./planes { Plane }
import ./score { Outcome }
import ./timetable { Flight }

// The real time that each of the day's minutes takes.
pub const minute = 100ms

const radio_rows = 5
const sky_columns = 48
const time_columns = " 00:00  ".size

data Call { time: Time, line: Run }

pub fn show(edit app: App, flown: Cleared, now: Time, columns: Int) {
  ui.styled_text(sky(flown.day, now), wraps: false)
  ui.canvas((edit frame) => {
    flights = flown.timetable.flights().filter(flight => flight.leaves <= now)
    chart.draw(edit frame, flights.map(flight => track(flight, now)))
    for plane in Plane.all {
      chart.mark(edit frame, position(flown, plane, now), plane.title[..1])
    }
  })

  ui.column(height: :fixed(radio_rows), () => {
    calls = radio(flown, columns - time_columns)
    for call in calls.filter(each => each.time <= now).last_items(radio_rows) {
      ui.label(" {clock(call.time)}  {call.line.text}", style: call.line.style)
    }
  })

  ui.label(" Enter skip to the score  q quit", style: look.faint)
  if ui.is_pressed(:enter) or ui.is_pressed(:escape) { app.skip_to_results() }
  if ui.every("minute", minute) { app.pass_a_minute() }
}

// The clock, and the sun on its way to the horizon.
fn sky(today: Day, now: Time) -> List<Run> {
  time = run(" {clock(now)}  ", look.strong)
  if now >= today.sunset {
    return [time, run("☾ The unlit airstrips are closed.", look.faint)]
  }

  passed = (now - today.opens) * sky_columns / (today.sunset - today.opens)
  [
    time,
    run("·".repeat(passed), look.faint),
    run("☼" + "─".repeat(sky_columns - passed - 1) + " sunset {clock(today.sunset)}", look.fuel),
  ]
}

fn track(flight: Flight, now: Time) -> Track {
  Track {
    from: flight.from,
    to: flight.to,
    style: Style { color: look.color(flight.plane), dim: now >= flight.lands },
    flown: min(now, flight.lands) - flight.leaves,
    length: flight.lands - flight.leaves,
  }
}

// A track that ends where the plane is.
fn position(flown: Cleared, plane: Plane, now: Time) -> Track {
  if flown.timetable.flown_by(plane).last_where(flight => flight.leaves <= now) is some(latest) {
    return Track { ..track(latest, now), style: look.livery(plane) }
  }

  base = flown.day.base(plane)
  Track { from: base, to: base, style: look.livery(plane) }
}

// Every call of the day, in order. `room` is the columns that each may take.
fn radio(flown: Cleared, room: Int) -> List<Call> {
  flights = flown.timetable.flights()
  outcomes = List.filled_by(flown.day.parties.size, id => score.outcome(flown.day, flights, id))
  flights
    .flat_map(flight => [
      takeoff(flown.day, flight, room),
      landing(flown.day, flight, outcomes, room),
    ])
    .sorted_by(call => call.time)
}

fn names_of(today: Day, ids: [PartyId]) -> List<Text> { ids.map(id => today.parties[id].name) }

// Lists this many of the names, and counts the rest.
fn name_list(names: [Text], kept: Int) -> Text {
  listed = names[..kept].join(", ")
  if kept < names.size { "{listed} and {names.size - kept} more" } else { listed }
}

// Names as many of the parties as fit between a call's start and its end, and at least one.
fn with_names(start: Str, names: [Text], end: Str, room: Int) -> Text {
  spare = room - start.size - end.size
  var kept = names.size

  // The whole list is tried first, since "and 1 more" can be longer than the last name.
  if name_list(names, kept).size > spare {
    kept = 1
    while kept < names.size and name_list(names, kept + 1).size <= spare { kept += 1 }
  }

  "{start}{name_list(names, kept)}{end}"
}

fn takeoff(today: Day, flight: Flight, room: Int) -> Call {
  start = "{flight.plane.title} leaves {flight.from.title}"
  text = if flight.riders.is_empty() {
    "{start} empty."
  } else {
    with_names("{start} with ", names_of(today, flight.riders), ".", room)
  }

  Call { time: flight.leaves, line: run(text, look.livery(flight.plane)) }
}

// The score decides who is home, since a party may be late, or be carried on again.
fn landing(today: Day, flight: Flight, outcomes: [Outcome], room: Int) -> Call {
  (name, island) = (flight.plane.title, flight.to.title)
  home = names_of(today, flight.riders.filter(id => outcomes[id] == :home(flight.lands)))
  late = names_of(today, flight.riders.filter(id => outcomes[id] == :home_after_dark(flight.lands)))
  line = if not home.is_empty() {
    run(with_names("{name} brings ", home, " home to {island}.", room), look.good)
  } else if not late.is_empty() {
    run(with_names("{name} brings ", late, " home to {island} after dark.", room), look.bad)
  } else {
    run(
      "{name} lands at {island}, with {flight.fuel - flight.burn()} kg of fuel.",
      look.livery(flight.plane),
    )
  }

  Call { time: flight.lands, line }
}
