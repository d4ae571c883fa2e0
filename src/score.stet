// Scores a day on who gets home before sunset.
import ./clearance { Cleared }
import ./day { Day, Party, PartyId, Time }
import ./islands { Island }
import ./journeys
import ./timetable { Flight }

pub const points_per_person = 10
pub const points_per_parcel = 5

// Where a party's day ends.
pub type Outcome = home(Time) | home_after_dark(Time) | left_at(Island) | never_left

pub fn worth(party: Party) -> Int {
  claim result == if party.people == 0 { 5 } else { 10 * Int(party.people) }

  if party.people == 0 { points_per_parcel } else { points_per_person * Int(party.people) }
}

pub fn outcome(day: Day, flights: [Flight], id: PartyId) -> Outcome {
  require id < day.parties.size
  claim match result {
    :home(time) => time < day.sunset and ends_at(day.parties[id].home, time, id, flights)
    :home_after_dark(time) =>
      time >= day.sunset and ends_at(day.parties[id].home, time, id, flights)
    :left_at(island) => island != day.parties[id].home
      and any flight in flights { ends_at(island, flight.lands, id, flights) }
    :never_left => every flight in flights { not flight.riders.has(id) }
  }

  claim if lands_once_at_a_time(id, flights) {
    (result is :home(_)) == gets_home(day.parties[id], id, flights, day.sunset)
  }

  last = flights.filter(flight => flight.carries(id)).max_by(flight => flight.lands)
    else return :never_left
  if last.to != day.parties[id].home { return :left_at(last.to) }
  if last.lands < day.sunset { :home(last.lands) } else { :home_after_dark(last.lands) }
}

// The party's last flight lands on this island at this time.
spec fn ends_at(island: Island, time: Time, id: PartyId, flights: [Flight]) -> Bool {
  (any flight in flights {
    flight.riders.has(id) and flight.to == island and flight.lands == time
  })
    and every flight in flights {
      if flight.riders.has(id) { flight.lands <= time }
    }
}

spec fn lands_once_at_a_time(id: PartyId, flights: [Flight]) -> Bool {
  every one in flights {
    every other in flights {
      if one.riders.has(id) and other.riders.has(id) and one.lands == other.lands { one == other }
    }
  }
}

proof fn has_one_last_flight(id: PartyId, flights: [Flight]) {
  require journeys.is_never_split(id, flights)
  require every flight in flights { flight.leaves < flight.lands }
  claim lands_once_at_a_time(id, flights)
}

// A flight lands the party at its home before sunset, and no later one takes it away again.
pub spec fn gets_home(party: Party, id: PartyId, flights: [Flight], sunset: Time) -> Bool {
  any flight in flights {
    flight.riders.has(id)
      and flight.to == party.home
      and flight.lands < sunset
      and every other in flights {
        if other.riders.has(id) { other.lands <= flight.lands }
      }
  }
}

pub spec fn earned(cleared: Cleared, id: PartyId) -> Int {
  party = cleared.day.parties.get(id) else return 0
  flights = cleared.timetable.pelican + cleared.timetable.tern
  if gets_home(party, id, flights, cleared.day.sunset) { worth(party) } else { 0 }
}

fn points_for(cleared: Cleared, id: PartyId) -> Int {
  require id < cleared.day.parties.size
  claim result == earned(cleared, id)

  flights = cleared.timetable.flights()

  // A party that's never split has just one last flight. The proof is slow without this step.
  proof has_one_last_flight(id, flights)

  is_home = outcome(cleared.day, flights, id) is :home(_)
  if is_home { worth(cleared.day.parties[id]) } else { 0 }
}

pub fn points(cleared: Cleared) -> Int {
  claim result == range_list(0, cleared.day.parties.size).sum(id => earned(cleared, id))
  claim 0 <= result <= cleared.day.parties.sum(party => worth(party))
  claim (result == full_marks(cleared.day))
    == everyone_gets_home(cleared.day, cleared.timetable.pelican + cleared.timetable.tern)

  var total = 0
  for id in 0..cleared.day.parties.size { total += points_for(cleared, id) }
  total
}

pub fn full_marks(day: Day) -> Int { day.parties.sum(party => worth(party)) }

pub spec fn everyone_gets_home(day: Day, flights: [Flight]) -> Bool {
  every id, party in day.parties { gets_home(party, id, flights, day.sunset) }
}

pub type Stars = Int where 0 <= it <= 3

// Half of the day's points earn one star, three quarters two, and all of them three.
pub fn stars(scored: Int, possible: Int) -> Stars {
  claim if 0 <= scored <= possible {
    (result >= 1) == (2 * scored >= possible)
      and (result >= 2) == (4 * scored >= 3 * possible)
      and (result == 3) == (scored == possible)
  }

  if scored >= possible { return 3 }
  if scored * 4 >= possible * 3 { return 2 }
  if scored * 2 >= possible { 1 } else { 0 }
}
