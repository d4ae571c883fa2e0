// Makes up a day backward from its answer: it routes the planes first, and then books parties onto
// those flights until they're nearly full. So the day can be won, with little to spare.
import random { Rng }
import ./clearance
import ./day { Day, Party, Time }
import ./islands { Island }
import ./plan { Leg, Plan, wait_step }
import ./planes { Plane }
import ./timetable { Flight, Timetable }

const families: List<Text> = [
  "Alleyne", "Baptiste", "Castillo", "Da Silva", "Etienne", "Farrell", "Gumbs", "Hodge", "Isaacs",
  "Joseph", "Khan", "Laurent", "Marchand", "Nunez", "Okoro", "Pierre", "Ramdin", "Toussaint",
]

const parcels: List<Text> = [
  "Mail", "Ice", "Lobsters", "Vaccines", "Outboard", "Mangoes", "Rum", "Generator", "Nutmeg",
  "Flour",
]

const longest_flight_minutes = 40
const longest_trip_legs = 4
const islands_on_a_busy_day = 6

// Each person's weight, with bags.
const lightest_person = 70
const heaviest_person = 110
const lightest_parcel = 20
const heaviest_parcel = 240

pub data Recipe { opens: Time, sunset: Time, parties: Size, connections: Size }

// Some of a plane's legs in a row, up to but not including `end`.
data Ride { plane: Plane, first: Size, end: Size }

// A way between two islands, on one plane or with a change.
data Trip { rides: List<Ride> }

pub fn generate(edit rng: Rng, recipe: Recipe) -> (Day, Plan) {
  loop {
    if attempt(edit rng, recipe) is some(found) { return found }
  }
}

// Returns none if these routes didn't make a good day.
fn attempt(edit rng: Rng, recipe: Recipe) -> (Day, Plan)? {
  var today = Day {
    opens: recipe.opens,
    sunset: recipe.sunset,
    pelican_base: if rng.chance(0.7) { :anselm } else { :galleon },
    tern_base: if rng.chance(0.7) { :galleon } else { :anselm },
    parties: [],
  }

  var answer = Plan {}
  for plane in Plane.all { wander(edit rng, today, plane, edit answer) }

  var trips = possible_trips(Timetable(today, answer))
  rng.shuffle(edit trips)
  for booked in 0..recipe.parties {
    planned = Timetable(today, answer)
    changes_plane = booked < recipe.connections
    trip = try trips
      .filter(each => (each.rides.size > 1) == changes_plane and can_book(today, planned, each))
      .max_by(each => flights_of(planned, each).count(flight => flight.riders.is_empty()))
    traveler = make_party(edit rng, today, flights_of(planned, trip))
    for ride in trip.rides {
      for i in ride.first..ride.end { answer.route(ride.plane).legs[i].riders.push(booked) }
    }

    today.parties.push(traveler)
  }

  if not is_spread_out(today) or not fuel_displaces_someone(today, Timetable(today, answer)) {
    return none
  }

  shorten_waits(today, edit answer)
  shuffle_parties(edit rng, edit today, edit answer)
  (today, answer)
}

// Adds stops to a plane's route until no more fit before sunset.
fn wander(edit rng: Rng, today: Day, plane: Plane, edit answer: Plan) {
  loop {
    wait = if rng.chance(0.15) { 2 * wait_step } else { 0 }
    choices = Island.all.filter(to => can_add(today, copy answer, plane, Leg { to, wait }))
    to = rng.choice(choices) else return
    answer.route(plane).legs.push(Leg { to, wait })
  }
}

fn can_add(today: Day, take answer: Plan, plane: Plane, leg: Leg) -> Bool {
  answer.route(plane).legs.push(leg)
  cleared = clearance.clear(today, answer) else return false
  added = cleared.timetable.flown_by(plane).last() else panic("a leg was just added")
  added.lands < today.sunset and added.lands - added.leaves <= longest_flight_minutes
}

fn possible_trips(planned: Timetable) -> List<Trip> {
  var rides = List<Ride>()
  for plane in Plane.all {
    for end in 1..=planned.flown_by(plane).size {
      for first in 0..end { rides.push(Ride { plane, first, end }) }
    }
  }

  var trips = rides.map(ride => Trip { rides: [ride] })
  for first in rides {
    for second in rides {
      arriving = planned.flown_by(first.plane)[first.end - 1]
      leaving = planned.flown_by(second.plane)[second.first]
      if first.plane != second.plane
          and arriving.to == leaving.from
          and arriving.lands < leaving.leaves {
        trips.push(Trip { rides: [first, second] })
      }
    }
  }

  trips.filter(trip => is_sensible(flights_of(planned, trip)))
}

fn flights_of(planned: Timetable, trip: Trip) -> List<Flight> {
  trip.rides.flat_map(ride => copy planned.flown_by(ride.plane)[ride.first..ride.end])
}

// Nobody is taken on a long tour, or through the same island twice.
fn is_sensible(flights: [Flight]) -> Bool {
  visited = Set.of([flights[0].from] + flights.map(flight => flight.to))
  flights.size <= longest_trip_legs and visited.size == flights.size + 1
}

fn can_book(today: Day, planned: Timetable, trip: Trip) -> Bool {
  flights = flights_of(planned, trip)
  (from, home) = (flights[0].from, flights[flights.size - 1].to)
  flights.all(flight => spare_weight(today, flight) >= lightest_parcel)
    and not today.parties.any(party => party.from == from and party.home == home)
}

fn spare_weight(today: Day, flight: Flight) -> Int {
  clearance.spare_weight(today, flight) else panic("the route was cleared")
}

// Makes a party that fits on all of these flights.
fn make_party(edit rng: Rng, today: Day, flights: [Flight]) -> Party {
  room = flights.map(flight => spare_weight(today, flight)).min() else panic("a trip has flights")
  seats = flights.map(flight => flight.plane.seats - clearance.seats_taken(today, flight)).min()
    else panic("a trip has flights")
  most_people = min(seats, room / lightest_person)

  people = if most_people == 0 or rng.chance(0.15) {
    0
  } else {
    rng.between(most_people.ceil_div(2), most_people)
  }

  weight = if people == 0 {
    heaviest = min(room, heaviest_parcel)
    rng.between(max(lightest_parcel, heaviest / 2), heaviest)
  } else {
    rng.between(people * lightest_person, min(room, people * heaviest_person))
  }

  unused = (if people == 0 { parcels } else { families }).filter(
    name => not today.parties.any(party => party.name == name)
  )
  leaves = flights[0].leaves
  Party {
    name: rng.choice(unused) else panic("there are more names than parties"),
    people: u8(people),
    weight: u16(weight / 5 * 5),
    from: flights[0].from,
    home: flights[flights.size - 1].to,
    ready: if rng.chance(0.3) { max(today.opens, leaves / 15 * 15) } else { today.opens },
  }
}

// The travelers don't all shuttle among the same few islands.
fn is_spread_out(today: Day) -> Bool {
  served = Set.of(today.parties.map(party => party.from) + today.parties.map(party => party.home))
  served.size >= min(today.parties.size, islands_on_a_busy_day)
}

// The player may be shown the answer, so it shouldn't wait for nobody. When one plane leaves
// sooner, the other may not have to wait for it, so each change starts the search again.
fn shorten_waits(today: Day, edit answer: Plan) {
  while with_a_shorter_wait(today, answer) is some(sooner) { answer = sooner }
}

fn with_a_shorter_wait(today: Day, answer: Plan) -> Plan? {
  for plane in Plane.all {
    for i, leg in answer.route(plane).legs {
      if leg.wait == 0 { continue }
      var sooner = copy answer
      sooner.route(plane).legs[i].wait -= wait_step
      if clearance.clear(today, sooner) is not none { return sooner }
    }
  }

  none
}

// Some flight has no room for one more person, but would have without the fuel for later flights.
fn fuel_displaces_someone(today: Day, planned: Timetable) -> Bool {
  planned.flights().any(flight => {
    spare = spare_weight(today, flight)
    spare < lightest_person <= spare + flight.fuel_for_later()
  })
}

// The order of booking would give away who changes planes.
fn shuffle_parties(edit rng: Rng, edit today: Day, edit answer: Plan) {
  var order = List.filled_by(today.parties.size, id => id)
  rng.shuffle(edit order)
  today.parties = order.map(id => today.parties[id])
  for plane in Plane.all {
    for edit leg in answer.route(plane).legs {
      leg.riders = leg.riders.map(id => order.find(id) else panic("every party is in the order"))
    }
  }
}
