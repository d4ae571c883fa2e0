// Days and plans for the tests.
import ./day { Day, Party, PartyId, at }
import ./islands { Island }
import ./plan { Leg, Route }

// Both planes start at Anselm at 15:00, and the sun sets at 18:00.
pub fn day_with(parties: [Party]) -> Day {
  Day { opens: at(15, 0), sunset: at(18, 0), pelican_base: :anselm, tern_base: :anselm, parties }
}

pub fn party(people: u8, weight: u16, from: Island, home: Island) -> Party {
  Party { name: "Baptiste", people, weight, from, home, ready: at(15, 0) }
}

pub fn leg(to: Island, riders: [PartyId] = [], wait: Size = 0) -> Leg { Leg { to, riders, wait } }

pub fn route(legs: [Leg]) -> Route { Route { legs } }
