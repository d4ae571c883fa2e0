import ./fixtures { day_with, faults, leg, party, route }
import ./plan { Leg }

fn pelican_faults(day: Day, legs: [Leg]) -> List<Fault?> {
  faults(day, Plan { pelican: route(legs) })
}

test "an empty plan is cleared" { expect faults(day_with([]), Plan {}).is_empty() }

test "a plane may take off at exactly its allowance, and not a kilogram more" {
  // Bellerive allows Pelican 620 kg, and the flight to Anselm needs 153 kg of fuel.
  legs = [leg(:bellerive), leg(:anselm, [0])]
  expect pelican_faults(day_with([party(5, 467, :bellerive, :anselm)]), legs) == [none, none]
  expect pelican_faults(day_with([party(5, 468, :bellerive, :anselm)]), legs)
    == [none, :overweight(1)]
}

test "fuel for a later stop displaces people now" {
  today = day_with([party(4, 400, :bellerive, :diamant)])
  legs = [leg(:bellerive), leg(:anselm, [0]), leg(:diamant, [0])]
  expect pelican_faults(today, legs) == [none, none, none]

  // Flying straight there means lifting the fuel to get back from Diamant.
  expect pelican_faults(today, [leg(:bellerive), leg(:diamant, [0])]) == [none, :overweight(32)]
}

test "people need seats, and parcels don't" {
  today = day_with([
    party(8, 500, :anselm, :galleon),
    party(0, 50, :anselm, :galleon),
    party(1, 50, :anselm, :galleon),
  ])
  expect pelican_faults(today, [leg(:galleon, [0, 1])]) == [none]
  expect pelican_faults(today, [leg(:galleon, [0, 2])]) == [:too_few_seats]
}

test "a route can need more fuel than the tank holds" {
  expect pelican_faults(day_with([]), [leg(:conch_cay), leg(:hermitage), leg(:diamant)])[0]
    == :tank_too_small
}

test "a plane can't land on a runway that doesn't suit it, or leave one" {
  expect faults(day_with([]), Plan { tern: route([leg(:conch_cay), leg(:anselm)]) })
    == [:unusable_runway(:conch_cay), :unusable_runway(:conch_cay)]
}

test "a flight has to go somewhere" {
  expect pelican_faults(day_with([]), [leg(:anselm)]) == [:goes_nowhere]
}

test "an unlit strip closes at the minute of sunset, and a lit one stays open" {
  today = day_with([])
  expect pelican_faults(today, [leg(:bellerive, wait: 158)]) == [none]
  expect pelican_faults(today, [leg(:bellerive, wait: 159)]) == [:after_dark(:bellerive)]
  expect pelican_faults(today, [leg(:bellerive), leg(:anselm, wait: 148)]) == [none, none]
  expect pelican_faults(today, [leg(:bellerive), leg(:anselm, wait: 149)])
    == [none, :after_dark(:bellerive)]
  expect pelican_faults(today, [leg(:esperance, wait: 600)]) == [none]
}

test "the second plane has to wait for a connection" {
  today = day_with([party(2, 170, :conch_cay, :frigate)])
  pelican = route([leg(:conch_cay), leg(:anselm, [0])])
  expect faults(today, Plan { pelican, tern: route([leg(:frigate, [0], wait: 56)]) })
    == [none, none, :missed(0, :in_the_air(15 * 60 + 56))]
  expect faults(today, Plan { pelican, tern: route([leg(:frigate, [0], wait: 57)]) })
    == [none, none, none]
}
