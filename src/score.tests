import ./clearance
import ./day { at }
import ./fixtures { day_with, leg, party, route }
import ./plan { Leg, Plan }

// Returns the outcome for the day's only party, and the day's points.
fn flown(traveler: Party, legs: [Leg]) -> (Outcome, Int) {
  today = day_with([traveler])
  cleared = clearance.clear(today, Plan { pelican: route(legs) }) else panic("it wasn't cleared")
  (outcome(today, cleared.timetable.flights(), 0), points(cleared))
}

test "each person who gets home scores 10, and a parcel 5" {
  legs = [leg(:galleon, [0])]
  expect flown(party(3, 250, :anselm, :galleon), legs) == (:home(at(15, 37)), 30)
  expect flown(party(0, 250, :anselm, :galleon), legs) == (:home(at(15, 37)), 5)
}

test "a party that's left behind, dropped short or carried past its home scores nothing" {
  family = party(3, 250, :anselm, :esperance)
  expect flown(family, [leg(:esperance)]) == (:never_left, 0)
  expect flown(family, [leg(:diamant, [0])]) == (:left_at(:diamant), 0)
  expect flown(family, [leg(:esperance, [0]), leg(:galleon, [0])]) == (:left_at(:galleon), 0)
}

test "coming home twice scores once" {
  legs = [leg(:esperance, [0]), leg(:anselm, [0]), leg(:esperance, [0])]
  expect flown(party(3, 250, :anselm, :esperance), legs).1 == 30
}

test "landing at a lit airport at sunset is too late to score" {
  family = party(3, 250, :anselm, :galleon)
  expect flown(family, [leg(:galleon, [0], wait: 142)]) == (:home(at(17, 59)), 30)
  expect flown(family, [leg(:galleon, [0], wait: 143)]) == (:home_after_dark(at(18, 0)), 0)
}

test "stars are for half, three quarters and all of the points" {
  expect [0, 49, 50, 74, 75, 99, 100].map(scored => Int(stars(scored, 100)))
    == [0, 0, 1, 1, 2, 2, 3]
}
