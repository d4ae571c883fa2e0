// Decides whether a plan may be flown. Only a `Cleared` plan is ever flown or scored.
import ./day { Day, PartyId, Time }
import ./islands { Island }
import ./journeys { Miss }
import ./plan { Plan }
import ./planes { allowance }
import ./timetable { Flight, Timetable }

// What grounds a flight.
pub type Fault =
  | goes_nowhere
  | unusable_runway(Island)
  | after_dark(Island)
  | tank_too_small
  | too_few_seats
  | overweight(excess: Int)
  | missed(PartyId, Miss)

pub fn payload(day: Day, flight: Flight) -> Int {
  claim result == weight_aboard(day, flight)

  var weight = 0
  for id, party in day.parties {
    if flight.carries(id) { weight += party.weight }
  }

  weight
}

pub fn seats_taken(day: Day, flight: Flight) -> Int {
  claim result == people_aboard(day, flight)

  var people = 0
  for id, party in day.parties {
    if flight.carries(id) { people += party.people }
  }

  people
}

// The weight that the flight could still lift, or none if the plane can't use that runway.
pub fn spare_weight(day: Day, flight: Flight) -> Int? {
  claim (result is none) == (allowance(flight.plane, flight.from) is none)
  claim if result is some(spare) {
    allowance(flight.plane, flight.from) is some(allowed)
      and flight.fuel + weight_aboard(day, flight) + spare == allowed
  }

  allowed = try allowance(flight.plane, flight.from)
  allowed - flight.fuel - payload(day, flight)
}

fn is_open(day: Day, island: Island, time: Time) -> Bool { island.is_lit or time < day.sunset }

// What's wrong with the flight itself, whoever else flies that day.
fn own_fault(day: Day, flight: Flight) -> Fault? {
  claim (result is none) == is_flyable(day, flight)

  if flight.from == flight.to { return :goes_nowhere }
  spare = spare_weight(day, flight) else return :unusable_runway(flight.from)
  if not flight.plane.can_use(flight.to) { return :unusable_runway(flight.to) }
  if not is_open(day, flight.from, flight.leaves) { return :after_dark(flight.from) }
  if not is_open(day, flight.to, flight.lands) { return :after_dark(flight.to) }
  if flight.fuel > flight.plane.tank { return :tank_too_small }
  if seats_taken(day, flight) > flight.plane.seats { return :too_few_seats }
  if spare < 0 { :overweight(-spare) } else { none }
}

// Returns the first thing that's wrong with one of the day's flights.
pub fn fault(day: Day, flights: [Flight], flight: Flight) -> Fault? {
  claim (result is none) == (is_flyable(day, flight) and everyone_boards(day, flights, flight))
  claim if result is some(found) { is_true_of(found, day, flights, flight) }

  if own_fault(day, flight) is some(found) { return found }
  for id, party in day.parties {
    if flight.carries(id) and journeys.miss(flight, party, id, flights) is some(miss) {
      return :missed(id, miss)
    }
  }

  none
}

pub type Cleared { pub readonly day: Day, pub readonly timetable: Timetable }
  claim timetable.is_one_trip(:pelican, @day.pelican_base, @timetable.pelican)
  claim timetable.is_one_trip(:tern, @day.tern_base, @timetable.tern)
  claim timetable.never_runs_short(:pelican, @timetable.pelican)
  claim timetable.never_runs_short(:tern, @timetable.tern)
  claim keeps_the_rules(@day, @timetable.pelican + @timetable.tern)

// Returns none if any flight has a fault.
pub fn clear(day: Day, plan: Plan) -> Cleared? {
  claim (result is not none) == keeps_the_rules(day, Timetable(day, plan).flights())
  claim if result is some(cleared) {
    cleared.day == day and cleared.timetable == Timetable(day, plan)
  }

  planned = Timetable(day, plan)
  flights = planned.flights()
  prove every id, party in day.parties {
    journeys.misses_nothing(party, id, flights) == journeys.travels_soundly(party, id, flights)
  } by {
    journeys.boardings_decide(party, id, flights)
  }

  if flights.any(flight => fault(day, flights, flight) is not none) { return none }
  Cleared { day, timetable: planned }
}

// The rules, as the claims above state them.

pub spec fn keeps_the_rules(day: Day, flights: [Flight]) -> Bool {
  (every flight in flights { is_flyable(day, flight) })
    and every id, party in day.parties { journeys.travels_soundly(party, id, flights) }
}

spec fn is_flyable(day: Day, flight: Flight) -> Bool {
  flight.from != flight.to
    and allowance(flight.plane, flight.to) is not none
    and allowance(flight.plane, flight.from) is some(allowed)
    and flight.fuel + weight_aboard(day, flight) <= allowed
    and flight.fuel <= flight.plane.tank
    and people_aboard(day, flight) <= flight.plane.seats
    and (flight.from.is_lit or flight.leaves < day.sunset)
    and (flight.to.is_lit or flight.lands < day.sunset)
}

// The player is never sent to mend something that isn't wrong.
spec fn is_true_of(found: Fault, day: Day, flights: [Flight], flight: Flight) -> Bool {
  match found {
    :goes_nowhere => flight.from == flight.to
    :unusable_runway(island) =>
      (island == flight.from or island == flight.to) and allowance(flight.plane, island) is none
    :after_dark(island) => not island.is_lit
      and ((island == flight.from and flight.leaves >= day.sunset)
        or (island == flight.to and flight.lands >= day.sunset))
    :tank_too_small => flight.fuel > flight.plane.tank
    :too_few_seats => people_aboard(day, flight) > flight.plane.seats
    :overweight(excess) => excess > 0
      and allowance(flight.plane, flight.from) is some(allowed)
      and flight.fuel + weight_aboard(day, flight) - excess == allowed
    :missed(id, miss) => day.parties.get(id) is some(party)
      and flight.riders.has(id)
      and journeys.miss(flight, party, id, flights) == miss
  }
}

spec fn everyone_boards(day: Day, flights: [Flight], flight: Flight) -> Bool {
  every id, party in day.parties {
    if flight.riders.has(id) { journeys.miss(flight, party, id, flights) is none }
  }
}

spec fn weight_aboard(day: Day, flight: Flight) -> Int {
  range_list(0, day.parties.size)
    .sum(id => if flight.riders.has(id) { day.parties[id].weight } else { 0 })
}

spec fn people_aboard(day: Day, flight: Flight) -> Int {
  range_list(0, day.parties.size)
    .sum(id => if flight.riders.has(id) { day.parties[id].people } else { 0 })
}
