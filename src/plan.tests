import ./fixtures { leg, route }

test "riders stay aboard through a stop that's added on their way" {
  var trip = route([leg(:galleon, [0], wait: 5)])
  trip.insert_stop(0, :esperance)
  trip.insert_stop(2, :hermitage)
  expect trip == route([leg(:esperance, [0], wait: 5), leg(:galleon, [0]), leg(:hermitage)])
}

test "removing a stop keeps only those who were passing through" {
  var trip = route([leg(:esperance, [0, 1]), leg(:galleon, [0, 2], wait: 5)])
  trip.remove_stop(0)
  expect trip == route([leg(:galleon, [0])])
  trip.remove_stop(0)
  expect trip.legs.is_empty()
}

test "removing a stop undoes adding it" (trip: Route, place: u8, island: Island) {
  var changed = copy trip
  at = Int(place) % (trip.legs.size + 1)
  changed.insert_stop(at, island)
  changed.remove_stop(at)
  expect changed == trip
}

test "swapping two stops keeps where riders get on and off" {
  // 0 is for Bellerive, 1 for Diamant and 2 for Galleon. 3 goes from Bellerive to Diamant, and 4
  // and 5 from each of those to Galleon.
  var trip = route([
    leg(:bellerive, [0, 1, 2]),
    leg(:diamant, [1, 2, 3, 4], wait: 5),
    leg(:galleon, [2, 4, 5], wait: 10),
  ])
  trip.swap_stops(0)
  expect trip == route([
    leg(:diamant, [0, 1, 2]),
    leg(:bellerive, [0, 2, 5], wait: 10),
    leg(:galleon, [2, 4, 5], wait: 5),
  ])
}

test "the last two stops can be swapped" {
  var trip = route([leg(:bellerive, [0, 1]), leg(:diamant, [1])])
  trip.swap_stops(0)
  expect trip == route([leg(:diamant, [0, 1]), leg(:bellerive, [0])])
}

test "a party boards as far as its home, or for one leg if the route doesn't go there" {
  var trip = route([leg(:bellerive), leg(:diamant), leg(:galleon), leg(:diamant)])
  trip.board(0, 0, :diamant)
  trip.board(2, 1, :bellerive)
  expect trip
    == route([leg(:bellerive, [0]), leg(:diamant, [0]), leg(:galleon, [1]), leg(:diamant)])
}

test "letting a party off ends that ride, and leaves a later one alone" {
  var trip = route([
    leg(:bellerive, [0]),
    leg(:diamant, [0, 1]),
    leg(:galleon, [0]),
    leg(:anselm),
    leg(:diamant, [0]),
  ])
  trip.let_off(1, 0)
  expect trip.legs.map(each => each.riders.has(0)) == [true, false, false, false, true]
  expect trip.legs[1].riders == [1]
}
