// Works out the fuel that a route needs. Fuel for every flight up to the next pump has to be lifted
// off each runway on the way, so a later stop can make an earlier flight too heavy.
import ./islands { Island }
import ./planes { Plane }

// The island that sells fuel which takes the least time to reach.
pub fn nearest_pump(plane: Plane, from: Island) -> Island {
  claim result.sells_fuel and plane.can_use(result)
  claim every pump: Island {
    if pump.sells_fuel { plane.minutes(from, result) <= plane.minutes(from, pump) }
  }

  Island.all.filter(island => island.sells_fuel).min_by(pump => plane.minutes(from, pump))
    else panic("some island sells fuel")
}

// What a plane has to have left when its day ends on this island.
pub fn overnight(plane: Plane, island: Island) -> Int {
  if island.sells_fuel { return plane.reserve() }
  plane.burn(island, nearest_pump(plane, island)) + plane.reserve()
}

// Returns the least fuel that the plane can leave each stop with. The last stop's is what stays
// aboard overnight.
pub fn loads(plane: Plane, stops: [Island]) -> List<Int> {
  require stops.size > 0
  claim result.size == stops.size
  claim every load in result { load >= plane.reserve() }
  claim result[stops.size - 1] == overnight(plane, stops[stops.size - 1])
  claim every i in 0..stops.size - 1 {
    result[i] - plane.burn(stops[i], stops[i + 1])
      == if stops[i + 1].sells_fuel { plane.reserve() } else { result[i + 1] }
  }

  last = stops.size - 1
  var aboard = List.filled(stops.size, overnight(plane, stops[last]))
  for i in reverse 0..last {
    on_landing = if stops[i + 1].sells_fuel { plane.reserve() } else { aboard[i + 1] }
    aboard[i] = plane.burn(stops[i], stops[i + 1]) + on_landing
  }

  aboard
}
