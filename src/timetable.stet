// Turns a plan's legs into flights, with their times and fuel.
import ./day { Day, PartyId, Time }
import ./fuel
import ./islands { Island }
import ./plan { Plan, Route }
import ./planes { Plane }

pub const turnaround_minutes = 10

// `fuel` is what's aboard at takeoff.
pub data Flight {
  plane: Plane,
  from: Island,
  to: Island,
  leaves: Time,
  lands: Time,
  fuel: Int,
  riders: List<PartyId>,
}

pub fn Flight.carries(self, party: PartyId) -> Bool { @riders.has(party) }

pub fn Flight.has_runways(self) -> Bool { @plane.can_use(@from) and @plane.can_use(@to) }

pub fn Flight.burn(self) -> Int { @plane.burn(@from, @to) }

// What's aboard beyond this flight's burn and the reserve.
pub fn Flight.fuel_for_later(self) -> Int { @fuel - @burn() - @plane.reserve() }

// One plane's flights follow on from each other, starting at its base.
pub spec fn is_one_trip(plane: Plane, base: Island, flights: [Flight]) -> Bool {
  every i, flight in flights {
    flight.plane == plane
      and flight.lands == flight.leaves + plane.minutes(flight.from, flight.to)
      and if i == 0 {
        flight.from == base
      } else {
        flight.from == flights[i - 1].to and flight.leaves > flights[i - 1].lands
      }
  }
}

pub proof fn flies_in_order(
  plane: Plane,
  base: Island,
  flights: [Flight],
  first: Size,
  last: Size,
) {
  require is_one_trip(plane, base, flights) and last < flights.size
  claim if first < last { flights[first].lands < flights[last].leaves }

  if first < last { flies_in_order(plane, base, flights, first, last - 1) }
}

// Follows the tank through one plane's day. Every landing leaves the reserve, no fuel comes aboard
// where none is sold, and a plane that ends its day on such an island can still reach a pump.
pub spec fn never_runs_short(plane: Plane, flights: [Flight]) -> Bool {
  every i, flight in flights {
    left = flight.fuel - plane.burn(flight.from, flight.to)
    left >= plane.reserve()
      and if not flight.to.sells_fuel {
        if i + 1 < flights.size {
          flights[i + 1].fuel == left
        } else {
          left - plane.burn(flight.to, fuel.nearest_pump(plane, flight.to)) >= plane.reserve()
        }
      }
  }
}

// Each takeoff has the fuel for every flight up to the next pump, and the reserve as well.
pub proof fn reaches_the_next_pump(plane: Plane, flights: [Flight], first: Size, last: Size) {
  require never_runs_short(plane, flights) and first <= last < flights.size
  require every i in first..last { not flights[i].to.sells_fuel }
  claim flights[first].fuel
    >= flights[first..last + 1].sum(flight => plane.burn(flight.from, flight.to)) + plane.reserve()
  decreases last - first

  if first < last { reaches_the_next_pump(plane, flights, first + 1, last) }
}

// These are the stops and riders that the player chose.
spec fn follows(route: Route, flights: [Flight]) -> Bool {
  flights.size == route.legs.size
    and every i, leg in route.legs { flights[i].to == leg.to and flights[i].riders == leg.riders }
}

// A plane leaves when the day opens, and then 10 minutes after each landing, unless it's held. The
// 10 is written out, so that a slip in `turnaround_minutes` can't change the claims along with it.
pub spec fn is_on_time(opens: Time, route: Route, flights: [Flight]) -> Bool {
  flights.size == route.legs.size and every i, flight in flights {
    flight.leaves == route.legs[i].wait + if i == 0 { opens } else { flights[i - 1].lands + 10 }
  }
}

// A plane has just its reserve when it reaches a pump, today or tomorrow, so no fuel displaces a
// rider for nothing.
spec fn wastes_no_fuel(plane: Plane, flights: [Flight]) -> Bool {
  every i, flight in flights {
    spare = flight.fuel - plane.burn(flight.from, flight.to) - plane.reserve()
    if flight.to.sells_fuel {
      spare == 0
    } else {
      i + 1 < flights.size or spare == plane.burn(flight.to, fuel.nearest_pump(plane, flight.to))
    }
  }
}

// The fuel for later is just what the later flights burn on the way to a pump. `last` is the flight
// that reaches one, or else it ends the day, and tomorrow's flight to the nearest counts too.
pub proof fn later_fuel_adds_up(plane: Plane, flights: [Flight], first: Size, last: Size) {
  require never_runs_short(plane, flights) and wastes_no_fuel(plane, flights)
  require first <= last < flights.size
  require every flight in flights { flight.plane == plane }
  require every i in first..last { not flights[i].to.sells_fuel }
  require flights[last].to.sells_fuel or last + 1 == flights.size
  claim flights[first].fuel_for_later()
    == flights[first + 1..last + 1].sum(flight => plane.burn(flight.from, flight.to))
      + fuel.overnight(plane, flights[last].to)
      - plane.reserve()
  decreases last - first

  if first < last { later_fuel_adds_up(plane, flights, first + 1, last) }
}

pub fn fly_route(plane: Plane, base: Island, opens: Time, route: Route) -> List<Flight> {
  claim follows(route, result)
  claim is_on_time(opens, route, result)
  claim is_one_trip(plane, base, result)
  claim never_runs_short(plane, result)
  claim wastes_no_fuel(plane, result)

  stops = route.stops(base)
  loads = fuel.loads(plane, stops)
  var flights = List<Flight>(), free_at = opens
  for i, leg in route.legs {
    invariant every j in 0..i {
      flights[j].fuel == loads[j] and flights[j].from == stops[j] and flights[j].to == stops[j + 1]
    }

    leaves = free_at + leg.wait
    lands = leaves + plane.minutes(stops[i], leg.to)
    flights.push(Flight {
      plane,
      from: stops[i],
      to: leg.to,
      leaves,
      lands,
      fuel: loads[i],
      riders: leg.riders,
    })

    free_at = lands + turnaround_minutes
  }

  flights
}

pub data Timetable { pelican: List<Flight>, tern: List<Flight> }

pub fn Timetable.new(day: Day, plan: Plan) -> Timetable {
  claim follows(plan.pelican, result.pelican) and follows(plan.tern, result.tern)
  claim is_on_time(day.opens, plan.pelican, result.pelican)
  claim is_on_time(day.opens, plan.tern, result.tern)
  claim wastes_no_fuel(:pelican, result.pelican) and wastes_no_fuel(:tern, result.tern)

  Timetable {
    pelican: fly_route(:pelican, day.pelican_base, day.opens, plan.pelican),
    tern: fly_route(:tern, day.tern_base, day.opens, plan.tern),
  }
}

pub fn Timetable.flown_by(self, plane: Plane) -> [Flight] {
  match plane {
    :pelican => @pelican
    :tern => @tern
  }
}

pub fn Timetable.flights(self) -> List<Flight> { @pelican + @tern }
