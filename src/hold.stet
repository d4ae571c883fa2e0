// Works out how long a flight has to wait for its riders.
import ./day { Day, PartyId }
import ./journeys { EarlierFlights }
import ./plan { Plan, Route, Wait }
import ./planes { Plane }
import ./timetable { Flight, Timetable }

// One of a plane's legs, whose wait is to be chosen while the rest of the plan stays as it is.
pub data Hold { day: read Day, plan: read Plan, plane: Plane, at: Size }

pub fn Hold.flight_in(self, planned: Timetable) -> read Flight { planned.flown_by(@plane)[@at] }

fn Hold.timetable(self, wait: Wait) -> Timetable {
  // A wait delays this flight by just that long, and none of the other plane's.
  claim result.flown_by(@plane).get(@at) is some(flight)
    and flight.plane == @plane
    and flight.leaves == @free_at(@at) + wait
  claim result.flown_by(@plane.other()) == timetable.fly_route(
    @plane.other(),
    @day.base(@plane.other()),
    @day.opens,
    @plan.route(@plane.other()),
  )

  var held = copy @plan
  held.route(@plane).legs[@at].wait = wait
  planned = Timetable(@day, held)
  proof leaves_once_free(self, held.route(@plane), planned.flown_by(@plane), @at)
  planned
}

// Asks `journeys.boards` about this flight, as it would be with that wait.
fn Hold.boards_after(self, wait: Wait, id: PartyId, earlier: EarlierFlights) -> Bool {
  claim if result { @makes_it(id, @timetable(wait)) }

  planned = @timetable(wait)
  (flight, party) = (@flight_in(planned), @day.parties[id])

  proof journeys.is_there_unless_missed(flight, party, id, planned.flights())
  journeys.boards(flight, party, id, planned.flights(), earlier)
}

// The shortest wait that gets the party aboard, for each time that it's on the island. A longer one
// needn't do, since the other plane may have taken it away by then.
pub fn Hold.waits_for(self, id: PartyId) -> List<Wait> {
  claim every wait in result { @is_just_enough(id, wait) }

  planned = @timetable(0)
  (flight, party) = (@flight_in(planned), @day.parties[id])
  var times =
    journeys.checked_feeders(flight, party, id, planned.flights()).map(feeder => feeder.lands + 1)
  if party.from == flight.from { times.push(party.ready) }

  // Its own plane's earlier flights have landed, so only the other plane can bring the party late.
  prove every i in 0..planned.flown_by(@plane).size {
    own = planned.flown_by(@plane)[i]
    own.leaves >= flight.leaves or own.lands < flight.leaves
  } by {
    timetable.flies_in_order(
      @plane,
      @day.base(@plane),
      planned.flown_by(@plane),
      min(i, @at),
      max(i, @at),
    )
  }

  prove every time in times {
    time <= flight.leaves or time == party.ready or any feeder in planned.flown_by(@plane.other()) {
      feeder.plane != @plane
        and feeder.carries(id)
        and feeder.leaves < feeder.lands
        and time == feeder.lands + 1
    }
  }

  // A minute before each of those times, the party is still in the air, or isn't ready.
  prove every less: Wait {
    if @timetable(less) returns sooner {
      if times.has(flight.leaves + less + 1) { not @makes_it(id, sooner) }
    }
  }

  // The feeders have been checked. A party on its own island is waited for even if it misses an
  // earlier flight that lands there.
  times
    .filter_map(time => Wait.of(max(time - flight.leaves, 0)))
    .filter(wait => @boards_after(wait, id, :supposed_made))
}

// A rider whom some wait gets aboard. `waits` is from `waits_for`, and `soonest` is the least.
data Awaited { id: PartyId, waits: List<Wait>, soonest: Wait }

fn Hold.awaited(self, id: PartyId) -> Awaited? {
  claim if result is some(rider) { @needs_each_wait(rider) }

  waits = @waits_for(id)
  soonest = try waits.min()
  Awaited { id, waits, soonest }
}

// Passes over a rider whom no wait gets aboard. If no one wait suits all of the others, this is the
// wait for the last of them to come.
pub fn Hold.shortest_wait(self) -> Wait {
  claim result == 0 or @is_needed(result)

  var on_time = List<PartyId>(), late = List<Awaited>()
  for id in Set.of(@plan.route(@plane).legs[@at].riders) {
    invariant every rider in late { @needs_each_wait(rider) }

    if @boards_after(0, id, :supposed_made) {
      on_time.push(id)
    } else if @awaited(id) is some(rider) {
      late.push(rider)
    }
  }

  for_the_last = late.map(rider => rider.soonest).max() else return 0

  // While this plane waits, the other may take any rider away, and perhaps bring it back. That's
  // supposed to go as planned, unless it needs a runway that the plane can't use.
  riders = late + on_time.filter_map(id => @awaited(id))
  prove every rider in riders { @needs_each_wait(rider) }
  choices = riders.flat_map(rider => rider.waits)
  prove every wait in choices { @is_needed(wait) }

  for_everyone =
    choices.filter(wait => riders.all(rider => @boards_after(wait, rider.id, :runways_checked)))
  for_everyone.min() else for_the_last
}

// Whether w here gets the party aboard both this flight and that one of the other plane's.
pub fn Hold.connects_with(self, other: Flight, id: PartyId) -> Bool {
  planned = @timetable(@shortest_wait())
  [other, @flight_in(planned)].all(
    flight => journeys.boards(flight, @day.parties[id], id, planned.flights(), :fully_checked)
  )
}

// The rules of waiting, as the claims above state them.

spec fn Hold.is_needed(self, wait: Wait) -> Bool {
  any id in 0..@day.parties.size { @is_just_enough(id, wait) }
}

spec fn Hold.needs_each_wait(self, rider: Awaited) -> Bool {
  @is_needed(rider.soonest) and every wait in rider.waits { @is_needed(wait) }
}

// The party makes the flight, and a minute's less waiting would leave it behind.
spec fn Hold.is_just_enough(self, id: PartyId, wait: Wait) -> Bool {
  @makes_it(id, @timetable(wait))
    and (wait == 0 or if @timetable(wait - 1) returns sooner { not @makes_it(id, sooner) })
}

// The party is seated, ready and on the island, and isn't on the other plane as this one leaves.
spec fn Hold.makes_it(self, id: PartyId, planned: Timetable) -> Bool {
  flights = planned.pelican + planned.tern
  planned.flown_by(@plane).get(@at) is some(flight)
    and @day.parties.get(id) is some(party)
    and flight.riders.has(id)
    and party.ready <= flight.leaves
    and journeys.is_there_for(flight, party, id, flights)
    and not journeys.is_in_the_air(flight, id, planned.flown_by(@plane.other()))
}

// When the plane would leave on a leg, if it didn't wait there. As in `timetable.is_on_time`, the
// 10 is written out, to keep the claims independent of `turnaround_minutes`.
spec fn Hold.free_at(self, leg: Int) -> Int {
  legs = @plan.route(@plane).legs
  before = legs.get(leg - 1) else return @day.opens
  from = if leg == 1 { @day.base(@plane) } else { legs[leg - 2].to }
  @free_at(leg - 1) + before.wait + @plane.minutes(from, before.to) + 10
}

proof fn leaves_once_free(held: Hold, route: Route, flights: [Flight], leg: Size) {
  require timetable.is_on_time(held.day.opens, route, flights)
  require timetable.is_one_trip(held.plane, held.day.base(held.plane), flights)
  require leg < flights.size and flights.size == held.plan.route(held.plane).legs.size
  require every i in 0..leg {
    earlier = held.plan.route(held.plane).legs[i]
    route.legs[i].wait == earlier.wait and flights[i].to == earlier.to
  }

  claim flights[leg].leaves == held.free_at(leg) + route.legs[leg].wait
  decreases leg

  if leg > 0 { leaves_once_free(held, route, flights, leg - 1) }
}
