// Two lines that explain the selected flight: its load or its fault, and then its fuel.
import extra/tui { Run }
import ./advice
import ./clearance { Fault }
import ./day { Day, PartyId, clock }
import ./desk { Desk }
import ./journeys { Miss }
import ./look { run }
import ./planes { allowance, reserve_minutes }
import ./timetable { Flight }

pub fn lines(desk: Desk) -> [Run; 2] {
  flight = desk.selected_flight() else return base_lines(desk)
  flights = desk.timetable().flights()
  first = if clearance.fault(desk.day(), flights, flight) is some(fault) {
    run(explain(desk, flight, fault), look.bad)
  } else {
    run(load_line(desk.day(), flight))
  }

  [first, run(fuel_line(flight), look.fuel)]
}

fn base_lines(desk: Desk) -> [Run; 2] {
  plane = desk.plane()
  [
    run(
      "{plane.title} is at {desk.selected_island().title}. Press an island's letter to add a stop."
    ),
    run(
      "It burns {plane.burn_per_minute} kg of fuel a minute, holds {plane.tank} kg, and keeps {reserve_minutes} minutes in reserve.",
      look.fuel,
    ),
  ]
}

fn load_line(today: Day, flight: Flight) -> Text {
  "To {flight.to.title}, {clearance.seats_taken(today, flight)} of {flight.plane.seats} seats: {weights(today, flight)}."
}

fn weights(today: Day, flight: Flight) -> Text {
  allowed = allowance(flight.plane, flight.from) else panic("the runway was checked first")
  "{clearance.payload(today, flight)} kg + {flight.fuel} fuel, and {flight.from.title} allows {allowed}"
}

fn fuel_line(flight: Flight) -> Text {
  later = flight.fuel_for_later()
  onward = if later > 0 { " + {later} to go on to a pump" } else { "" }
  "Fuel {flight.fuel} kg = {flight.burn()} for this flight{onward} + {flight.plane.reserve()} reserve."
}

fn explain(desk: Desk, flight: Flight, fault: Fault) -> Text {
  (today, plane) = (desk.day(), flight.plane)
  match fault {
    :goes_nowhere => "{plane.title} is already at {flight.to.title}. Press x to remove this stop."
    :unusable_runway(island) =>
      "{plane.title} can't use the runway at {island.title}, but {plane.other().title} can."
    :after_dark(island) => "{island.title} has no lights, and closes at {clock(today.sunset)}."
    :tank_too_small => "The next pump is too far: {plane.title}'s tank holds {plane.tank} kg."
    :too_few_seats => "{clearance.seats_taken(today, flight)} people don't fit in {plane.seats} seats, and a party can't be split."
    :overweight(excess) => "{excess} kg overweight: {weights(today, flight)}."
    :missed(id, miss) => explain_miss(desk, flight, id, miss)
  }
}

fn explain_miss(desk: Desk, flight: Flight, id: PartyId, miss: Miss) -> Text {
  name = desk.day().parties[id].name
  reason = match miss {
    :elsewhere(island) =>
      "{name} will be at {island.title}, and this flight leaves from {flight.from.title}."
    :not_ready(time) => "{name} won't be ready until {clock(time)}."
    :in_the_air(until) => "{name} will be on another flight until {clock(until)}."
  }

  missed = desk.selected_hold() else panic("a flight is selected")
  advised = advice.choose(missed, id, miss) else return reason
  match advised {
    :wait_for(late) => "{name} won't land at {flight.from.title} until {clock(late.lands)}. Press w to leave after that."
    :hold(early) =>
      "{early.plane.title} leaves {early.from.title} too soon for {name}. Press w on that flight."
    :wait_until_ready => "{reason} Press w to wait."
    :let_off_first => "{reason} Let them off {flight.plane.other().title}, then press w."
  }
}
