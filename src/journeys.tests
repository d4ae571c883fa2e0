const family = Party {
  name: "Baptiste",
  people: 3,
  weight: 250,
  from: :conch_cay,
  home: :frigate,
  ready: 100,
}

fn ride(from: Island, to: Island, leaves: Time, lands: Time) -> Flight {
  Flight { plane: :pelican, from, to, leaves, lands, fuel: 0, riders: [0] }
}

fn misses(flights: [Flight]) -> List<Miss?> {
  flights.map(flight => miss(flight, family, 0, flights))
}

test "a party sets out from its own island, once it's ready" {
  expect misses([ride(:conch_cay, :anselm, 100, 120)]) == [none]
  expect misses([ride(:conch_cay, :anselm, 99, 120)]) == [:not_ready(100)]
  expect misses([ride(:anselm, :frigate, 100, 120)]) == [:elsewhere(:conch_cay)]
}

test "a connection needs the first plane to land before the second leaves" {
  first = ride(:conch_cay, :anselm, 100, 120)
  expect misses([first, ride(:anselm, :frigate, 121, 150)]) == [none, none]
  expect misses([first, ride(:anselm, :frigate, 120, 150)]) == [none, :in_the_air(120)]
}

test "a connection needs both planes on the same island" {
  expect misses([ride(:conch_cay, :anselm, 100, 120), ride(:diamant, :frigate, 130, 150)])
    == [none, :elsewhere(:anselm)]
}

test "a party can't leave on both planes, even in the same minute" {
  first = ride(:conch_cay, :anselm, 100, 120)
  expect misses([first, Flight { ..first, plane: :tern }]) == [:in_the_air(120), :in_the_air(120)]
}

test "a party that has been flown away can't board where it was" {
  expect misses([ride(:conch_cay, :anselm, 200, 220), ride(:conch_cay, :diamant, 100, 140)])
    == [:elsewhere(:diamant), none]
}
