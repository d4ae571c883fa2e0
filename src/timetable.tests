import ./day { at, clock }
import ./plan { Leg }

fn times(flights: [Flight]) -> List<Text> {
  flights.map(flight => "{clock(flight.leaves)}-{clock(flight.lands)}")
}

test "each flight leaves ten minutes after the last one lands, plus its wait" {
  route = Route {
    legs: [Leg { to: :bellerive }, Leg { to: :anselm }, Leg { to: :galleon, wait: 15 }],
  }

  expect times(fly_route(:pelican, :anselm, at(15, 0), route))
    == ["15:00-15:21", "15:31-15:52", "16:17-16:54"]
}

test "each plane starts from its own base when the day opens" {
  today = Day {
    opens: at(15, 0),
    sunset: at(18, 0),
    pelican_base: :anselm,
    tern_base: :galleon,
    parties: [],
  }

  route = Route { legs: [Leg { to: :esperance }] }
  flights = Timetable(today, Plan { pelican: route, tern: route }).flights()
  expect flights.map(flight => flight.from) == [Island.anselm, Island.galleon]
  expect times(flights) == ["15:00-15:22", "15:00-15:19"]
}
