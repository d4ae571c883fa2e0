// The list of the day's parties, and where the plan leaves each one.
import extra/tui { Frame, Run, Style }
import ./clearance { Cleared }
import ./day { Day, Party, PartyId, clock }
import ./desk { Desk }
import ./journeys
import ./look { run }
import ./score { Outcome }
import ./timetable { Flight }

pub const columns = 42

pub fn draw(edit frame: Frame, desk: Desk) {
  flights = desk.timetable().flights()
  selected = desk.selected_flight()
  frame.put(0, 0, " Travelers        kg trip ready  home", look.faint)
  for id, party in desk.day().parties {
    style = if selected is some(flight) { emphasis(flight, party, id, flights) } else { look.plain }
    frame.put_row(0, id + 1, [
      run(" {id + 1} {booking(desk.day(), party)}  ", style),
      mark(standing(desk.day(), id, flights)),
    ])
  }
}

// Picks out who is on the selected flight, and who is there to board it.
fn emphasis(flight: Flight, party: Party, id: PartyId, flights: [Flight]) -> Style {
  if flight.carries(id) { return look.livery(flight.plane) }
  if journeys.miss(flight, party, id, flights) is none { look.strong } else { look.plain }
}

fn booking(today: Day, party: Party) -> Text {
  people = if party.people == 0 { "  " } else { "×{party.people}" }
  weight = "{party.weight}".pad_start(3)
  ready = if party.ready > today.opens { clock(party.ready) } else { "     " }
  "{party.name.pad_end(10)}{people} {weight} {party.from.letter()}→{party.home.letter()}  {ready}"
}

// What a plan does for a party. It has an outcome only if all of its own flights can be flown.
type Standing = missed | grounded | flown(Outcome)

fn standing(today: Day, id: PartyId, flights: [Flight]) -> Standing {
  require id < today.parties.size

  // A party is marked as home only if it gets there, on flights that can all be flown.
  claim if result is :flown(:home(_)) {
    score.gets_home(today.parties[id], id, flights, today.sunset) and every flight in flights {
      if flight.riders.has(id) { clearance.fault(today, flights, flight) is none }
    }
  }

  party = today.parties[id]
  rides = flights.filter(flight => flight.carries(id))
  if rides.any(flight => journeys.miss(flight, party, id, flights) is not none) { return :missed }
  if rides.any(flight => clearance.fault(today, flights, flight) is not none) { return :grounded }
  :flown(score.outcome(today, flights, id))
}

// Once a plan is cleared, those who are marked as home are exactly those who score.
pub proof fn marks_match_the_score(cleared: Cleared, id: PartyId) {
  require id < cleared.day.parties.size

  spec flights = cleared.timetable.flights()
  claim standing(cleared.day, id, flights) is :flown(outcome)
    and (outcome is :home(_)) == (score.earned(cleared, id) > 0)

  prove every flight in flights { flight.leaves < flight.lands }
  prove every other, party in cleared.day.parties {
    journeys.misses_nothing(party, other, flights)
  } by {
    journeys.boardings_decide(party, other, flights)
  }

  prove every flight in flights { clearance.fault(cleared.day, flights, flight) is none }
  prove journeys.is_never_split(id, flights)
}

fn mark(party: Standing) -> Run {
  match party {
    :missed => run("missed", look.bad)
    :grounded => run("grounded", look.bad)
    :flown(:home(time)) => run("✓ {clock(time)}", look.good)
    :flown(:home_after_dark(_)) => run("too late", look.bad)
    :flown(:left_at(island)) => run("at {island.letter()}", look.fuel)
    :flown(:never_left) => run("-", look.faint)
  }
}
