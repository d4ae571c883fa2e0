// The list of the day's parties, and where the plan leaves each one.
import extra/tui { Frame, Run, Style }
import ./clearance
import ./day { Day, Party, PartyId, clock }
import ./desk { Desk }
import ./journeys
import ./look { run }
import ./score
import ./timetable { Flight }

pub const columns = 42

pub fn draw(edit frame: Frame, desk: Desk) {
  flights = desk.timetable().flights()
  selected = desk.selected_flight()
  frame.put(0, 0, " Travelers        kg trip ready  home", look.faint)
  for id, party in desk.day().parties {
    style = if selected is some(flight) { emphasis(flight, party, id, flights) } else { look.plain }
    frame.put_row(0, id + 1, [
      run(" {id + 1} {booking(desk.day(), party)}  ", style),
      progress(desk.day(), id, flights),
    ])
  }
}

// Picks out who is on the selected flight, and who is there to board it.
fn emphasis(flight: Flight, party: Party, id: PartyId, flights: [Flight]) -> Style {
  if flight.carries(id) { return look.livery(flight.plane) }
  if journeys.miss(flight, party, id, flights) is none { look.strong } else { look.plain }
}

fn booking(today: Day, party: Party) -> Text {
  people = if party.people == 0 { "  " } else { "×{party.people}" }
  weight = "{party.weight}".pad_start(3)
  ready = if party.ready > today.opens { clock(party.ready) } else { "     " }
  "{party.name.pad_end(10)}{people} {weight} {party.from.letter()}→{party.home.letter()}  {ready}"
}

fn progress(today: Day, id: PartyId, flights: [Flight]) -> Run {
  party = today.parties[id]
  rides = flights.filter(flight => flight.carries(id))
  if rides.any(flight => journeys.miss(flight, party, id, flights) is not none) {
    return run("missed", look.bad)
  }

  if rides.any(flight => clearance.fault(today, flights, flight) is not none) {
    return run("grounded", look.bad)
  }

  match score.outcome(today, flights, id) {
    :home(time) => run("✓ {clock(time)}", look.good)
    :home_after_dark(_) => run("too late", look.bad)
    :left_at(island) => run("at {island.letter()}", look.fuel)
    :never_left => run("-", look.faint)
  }
}
