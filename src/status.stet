// Two lines that explain the selected flight: its load or its fault, and then its fuel.
import extra/tui { Run }
import ./clearance { Fault }
import ./day { Day, PartyId, clock }
import ./desk { Desk }
import ./journeys { Miss }
import ./look { run }
import ./planes { allowance, reserve_minutes }
import ./timetable { Flight }

pub fn lines(desk: Desk) -> [Run; 2] {
  flight = desk.selected_flight() else return base_lines(desk)
  flights = desk.timetable().flights()
  first = if clearance.fault(desk.day(), flights, flight) is some(fault) {
    run(explain(desk, flights, flight, fault), look.bad)
  } else {
    run(load_line(desk.day(), flight))
  }

  [first, run(fuel_line(flight), look.fuel)]
}

fn base_lines(desk: Desk) -> [Run; 2] {
  plane = desk.plane()
  [
    run(
      "{plane.title} is at {desk.selected_island().title}. Press an island's letter to add a stop."
    ),
    run(
      "It burns {plane.burn_per_minute} kg of fuel a minute, holds {plane.tank} kg, and keeps {reserve_minutes} minutes in reserve.",
      look.fuel,
    ),
  ]
}

fn load_line(today: Day, flight: Flight) -> Text {
  "To {flight.to.title}, {clearance.seats_taken(today, flight)} of {flight.plane.seats} seats: {weights(today, flight)}."
}

fn weights(today: Day, flight: Flight) -> Text {
  allowed = allowance(flight.plane, flight.from) else panic("the runway was checked first")
  "{clearance.payload(today, flight)} kg + {flight.fuel} fuel, and {flight.from.title} allows {allowed}"
}

fn fuel_line(flight: Flight) -> Text {
  later = flight.fuel_for_later()
  onward = if later > 0 { " + {later} to go on to a pump" } else { "" }
  "Fuel {flight.fuel} kg = {flight.burn()} for this flight{onward} + {flight.plane.reserve()} reserve."
}

fn explain(desk: Desk, flights: [Flight], flight: Flight, fault: Fault) -> Text {
  (today, plane) = (desk.day(), flight.plane)
  match fault {
    :goes_nowhere => "{plane.title} is already at {flight.to.title}. Press x to remove this stop."
    :unusable_runway(island) =>
      "{plane.title} can't use the runway at {island.title}, but {plane.other().title} can."
    :after_dark(island) => "{island.title} has no lights, and closes at {clock(today.sunset)}."
    :tank_too_small => "The next pump is too far: {plane.title}'s tank holds {plane.tank} kg."
    :too_few_seats => "{clearance.seats_taken(today, flight)} people don't fit in {plane.seats} seats, and a party can't be split."
    :overweight(excess) => "{excess} kg overweight: {weights(today, flight)}."
    :missed(id, miss) => excuse(desk, id, miss, flights, flight)
  }
}

fn excuse(desk: Desk, id: PartyId, miss: Miss, flights: [Flight], flight: Flight) -> Text {
  party = desk.day().parties[id]

  // If the other plane brings them here too late, that says more than where they are meanwhile.
  feeders = journeys.feeders(flight, party, id, flights)
  if feeders.first_where(feeder => feeder.lands >= flight.leaves) is some(late) {
    return "{party.name} won't land at {flight.from.title} until {clock(late.lands)}. Press w to leave after that."
  }

  if miss is not :not_ready(_) and desk.flight_to_hold(flight, id) is some(early) {
    return "{early.plane.title} leaves {early.from.title} too soon for {party.name}. Press w on that flight."
  }

  match miss {
    :elsewhere(island) =>
      "{party.name} will be at {island.title}, and this flight leaves from {flight.from.title}."
    :not_ready(time) if desk.can_wait_for(id) =>
      "{party.name} won't be ready until {clock(time)}. Press w to wait."
    // By then, they're seated on a flight of the other plane that has left.
    :not_ready(time) => "{party.name} won't be ready until {clock(time)}. Let them off {flight.plane.other().title}, then press w."
    :in_the_air(until) => "{party.name} will be on another flight until {clock(until)}."
  }
}
