// Follows one party through the day, to see whether it can board each flight that it's placed on.
import ./day { Party, PartyId, Time }
import ./islands { Island }
import ./timetable { Flight }

// Why a party isn't there to board.
pub type Miss = elsewhere(Island) | not_ready(Time) | in_the_air(until: Time)

// The party is never on two flights at once.
pub spec fn is_never_split(id: PartyId, flights: [Flight]) -> Bool {
  every one in flights {
    every other in flights {
      if one != other and one.carries(id) and other.carries(id) {
        one.lands < other.leaves or other.lands < one.leaves
      }
    }
  }
}

// This is the party's first flight, and it leaves from their own island once they're ready.
pub spec fn sets_out_on(flight: Flight, party: Party, id: PartyId, flights: [Flight]) -> Bool {
  flight.from == party.from and party.ready <= flight.leaves and every other in flights {
    if other.carries(id) { other.lands >= flight.leaves }
  }
}

// `first` brings the party to the island that `second` leaves, before it leaves, and no flight in
// between takes them away.
pub spec fn connects(first: Flight, second: Flight, id: PartyId, flights: [Flight]) -> Bool {
  first.carries(id)
    and first.to == second.from
    and first.lands < second.leaves
    and every other in flights {
      if other.carries(id) { not (first.lands < other.lands < second.leaves) }
    }
}

pub spec fn is_there_for(flight: Flight, party: Party, id: PartyId, flights: [Flight]) -> Bool {
  sets_out_on(flight, party, id, flights)
    or any first in flights { connects(first, flight, id, flights) }
}

// The party is on another flight as this one leaves.
pub spec fn is_in_the_air(flight: Flight, id: PartyId, flights: [Flight]) -> Bool {
  any other in flights {
    other != flight and other.carries(id) and other.leaves <= flight.leaves <= other.lands
  }
}

pub spec fn travels_soundly(party: Party, id: PartyId, flights: [Flight]) -> Bool {
  is_never_split(id, flights) and every flight in flights {
    if flight.carries(id) { is_there_for(flight, party, id, flights) }
  }
}

// What the player is told about a missed flight is true.
spec fn explains(
  reason: Miss,
  flight: Flight,
  party: Party,
  id: PartyId,
  flights: [Flight],
) -> Bool {
  match reason {
    :not_ready(time) => time == party.ready and flight.leaves < time
    :in_the_air(until) => any other in flights {
      other != flight
        and other.carries(id)
        and other.leaves <= flight.leaves <= other.lands
        and other.lands == until
    }
    :elsewhere(island) => island != flight.from and is_left_at(island, flight, party, id, flights)
  }
}

// The party's last flight before this one took it to the island, or it's still waiting there.
spec fn is_left_at(
  island: Island,
  flight: Flight,
  party: Party,
  id: PartyId,
  flights: [Flight],
) -> Bool {
  earlier =
    flights.filter(other => other != flight and other.carries(id) and other.leaves <= flight.leaves)
  if earlier.size == 0 { return island == party.from }
  any last in earlier {
    last.to == island
      and last.lands < flight.leaves
      and every other in earlier { other.lands <= last.lands }
  }
}

// Of the party's other flights that leave no later than this one, the last to land.
fn inbound(flight: Flight, id: PartyId, flights: [Flight]) -> Flight? {
  flights
    .filter(other => other != flight and other.carries(id) and other.leaves <= flight.leaves)
    .max_by(other => other.lands)
}

// Returns none if the party can board this flight, supposing that it makes its other ones.
pub fn miss(flight: Flight, party: Party, id: PartyId, flights: [Flight]) -> Miss? {
  claim if result is some(reason) { explains(reason, flight, party, id, flights) }

  if inbound(flight, id, flights) is some(before) {
    if before.lands >= flight.leaves { return :in_the_air(before.lands) }
    if before.to != flight.from { return :elsewhere(before.to) }
  } else {
    if party.from != flight.from { return :elsewhere(party.from) }
    if party.ready > flight.leaves { return :not_ready(party.ready) }
  }

  none
}

// How much of a party's earlier flights is checked. Whatever isn't is supposed to go as planned. So
// a flight that's grounded for another reason, such as its weight, always counts as flown.
pub table EarlierFlights | checks_runways: Bool | checks_boardings: Bool {
  supposed_made          | false                | false
  runways_checked        | true                 | false
  fully_checked          | true                 | true
}

// The party gets no further than this ride, since its plane can't use a runway, or it isn't there.
fn ends_journey(
  ride: Flight,
  party: Party,
  id: PartyId,
  flights: [Flight],
  earlier: EarlierFlights,
) -> Bool {
  (earlier.checks_runways and not ride.has_runways())
    or (earlier.checks_boardings and miss(ride, party, id, flights) is not none)
}

// Whether the party is seated on this flight, and is there to board it.
pub fn boards(
  flight: Flight,
  party: Party,
  id: PartyId,
  flights: [Flight],
  earlier: EarlierFlights,
) -> Bool {
  // `miss` asks whether the party is ready only on its first flight.
  flight.carries(id)
    and party.ready <= flight.leaves
    and miss(flight, party, id, flights) is none
    and not flights.any(ride => {
      ride.carries(id)
        and ride.leaves < flight.leaves
        and ends_journey(ride, party, id, flights, earlier)
    })
}

// The flights that bring the party to the island that this one leaves, however long it's held
// there. Each is fully checked, and so are all of the party's flights before it.
pub fn checked_feeders(
  flight: Flight,
  party: Party,
  id: PartyId,
  flights: [Flight],
) -> List<Flight> {
  claim every feeder in result {
    flights.has(feeder)
      and feeder.carries(id)
      and (feeder.plane != flight.plane or feeder.leaves < flight.leaves)
  }

  // Holding this flight holds its plane's later ones too.
  rides = flights.filter(other => {
    other.carries(id) and (other.plane != flight.plane or other.leaves < flight.leaves)
  })

  broken = rides.filter(ride => ends_journey(ride, party, id, rides, :fully_checked))
  rides.filter(ride => ride.to == flight.from and broken.all(other => other.leaves > ride.lands))
}

pub spec fn misses_nothing(party: Party, id: PartyId, flights: [Flight]) -> Bool {
  every flight in flights {
    if flight.carries(id) { miss(flight, party, id, flights) is none }
  }
}

// Checking each boarding by itself is enough for the whole journey, and asks no more than the
// rules.
pub proof fn boardings_decide(party: Party, id: PartyId, flights: [Flight]) {
  require flights.size <= 1 << 48
  require every flight in flights { flight.leaves < flight.lands }
  claim misses_nothing(party, id, flights) == travels_soundly(party, id, flights)
}

pub proof fn is_there_unless_missed(flight: Flight, party: Party, id: PartyId, flights: [Flight]) {
  require flights.size <= 1 << 48
  require every other in flights { other.leaves < other.lands }
  claim if miss(flight, party, id, flights) is none {
    is_there_for(flight, party, id, flights) and not is_in_the_air(flight, id, flights)
  }
}
