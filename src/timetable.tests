import ./day { at, clock }
import ./fixtures { day_with, leg, route }

fn times(flights: [Flight]) -> List<Text> {
  flights.map(flight => "{clock(flight.leaves)}-{clock(flight.lands)}")
}

test "each flight leaves ten minutes after the last one lands, plus its wait" {
  trip = route([leg(:bellerive), leg(:anselm), leg(:galleon, wait: 15)])
  expect times(fly_route(:pelican, :anselm, at(15, 0), trip))
    == ["15:00-15:21", "15:31-15:52", "16:17-16:54"]
}

test "each plane starts from its own base when the day opens" {
  today = Day { ..day_with([]), tern_base: :galleon }
  trip = route([leg(:esperance)])
  flights = Timetable(today, Plan { pelican: trip, tern: trip }).flights()
  expect flights.map(flight => flight.from) == [Island.anselm, Island.galleon]
  expect times(flights) == ["15:00-15:22", "15:00-15:19"]
}
