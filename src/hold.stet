// Works out how long a flight has to wait for its riders.
import ./day { Day, PartyId }
import ./journeys
import ./plan { Plan, Wait }
import ./planes { Plane }
import ./timetable { Flight, Timetable }

// One of a plane's legs, whose wait is to be chosen while the rest of the plan stays as it is.
pub data Hold { day: read Day, plan: read Plan, plane: Plane, at: Size }

fn Hold.timetable(self, wait: Wait) -> Timetable {
  var held = copy @plan
  held.route(@plane).legs[@at].wait = wait
  Timetable(@day, held)
}

fn Hold.gets_aboard(self, id: PartyId, wait: Wait) -> Bool {
  planned = @timetable(wait)
  (flight, party) = (planned.flown_by(@plane)[@at], @day.parties[id])

  // `miss` supposes that the party made its other flights, even those from before it was ready.
  flight.carries(id)
    and party.ready <= flight.leaves
    and journeys.miss(flight, party, id, planned.flights()) is none
}

// The shortest wait that gets the party aboard, for each time that it's on the island. A longer one
// needn't do, since the other plane may have taken it away by then.
pub fn Hold.waits_for(self, id: PartyId) -> List<Wait> {
  planned = @timetable(0)
  (flight, party) = (planned.flown_by(@plane)[@at], @day.parties[id])
  var times = journeys.feeders(flight, party, id, planned.flights()).map(feeder => feeder.lands + 1)
  if party.from == flight.from { times.push(party.ready) }
  times
    .filter_map(time => Wait.of(max(time - flight.leaves, 0)))
    .filter(wait => @gets_aboard(id, wait))
}

// Passes over a rider whom no wait gets aboard. If no one wait suits all of the others, this is the
// wait for the last of them to come.
pub fn Hold.shortest_wait(self) -> Wait {
  var awaited = List<PartyId>(), choices = List<Wait>(), for_the_last: Wait = 0
  for id in 0..@day.parties.size {
    waits = @waits_for(id)
    soonest = waits.min() else continue
    awaited.push(id)
    choices.extend(waits)
    for_the_last = max(for_the_last, soonest)
  }

  choices.filter(wait => awaited.all(id => @gets_aboard(id, wait))).min() else for_the_last
}
