// Days and plans for the tests, and what's wrong with them.
import ./clearance { Fault }
import ./day { Day, Party, PartyId, at }
import ./islands { Island }
import ./plan { Leg, Plan, Route }
import ./timetable { Timetable }

// Both planes start at Anselm at 15:00, and the sun sets at 18:00.
pub fn day_with(parties: [Party]) -> Day {
  Day { opens: at(15, 0), sunset: at(18, 0), pelican_base: :anselm, tern_base: :anselm, parties }
}

pub fn party(people: u8, weight: u16, from: Island, home: Island) -> Party {
  Party { name: "Baptiste", people, weight, from, home, ready: at(15, 0) }
}

pub fn leg(to: Island, riders: [PartyId] = [], wait: Size = 0) -> Leg { Leg { to, riders, wait } }

pub fn route(legs: [Leg]) -> Route { Route { legs } }

// Each flight's fault, with Pelican's first. This also expects the plan to be cleared just if it
// has no fault.
pub fn faults(day: Day, plan: Plan) -> List<Fault?> {
  flights = Timetable(day, plan).flights()
  found = flights.map(flight => clearance.fault(day, flights, flight))
  expect (clearance.clear(day, plan) is not none) == found.all(each => each is none)
  found
}
