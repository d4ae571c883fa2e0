import random { Rng }
import ./fixtures { leg, route }

test "riders stay aboard through a stop that's added on their way" {
  var trip = route([leg(:galleon, [0], wait: 5)])
  trip.insert_stop(0, :esperance)
  trip.insert_stop(2, :hermitage)
  expect trip == route([leg(:esperance, [0], wait: 5), leg(:galleon, [0]), leg(:hermitage)])
}

test "removing a stop keeps only those who were passing through" {
  var trip = route([leg(:esperance, [0, 1]), leg(:galleon, [0, 2], wait: 5)])
  trip.remove_stop(:anselm, 0)
  expect trip == route([leg(:galleon, [0])])
  trip.remove_stop(:anselm, 0)
  expect trip.legs.is_empty()
}

test "removing a stop undoes adding it" (trip: Route, base: Island, place: u8, island: Island) {
  var changed = copy trip
  at = Int(place) % (trip.legs.size + 1)
  changed.insert_stop(at, island)
  changed.remove_stop(base, at)
  expect changed == trip
}

test "swapping two stops keeps where riders get on and off" {
  // 0 is for Bellerive, 1 for Diamant and 2 for Galleon. 3 goes from Bellerive to Diamant, and 4
  // and 5 from each of those to Galleon.
  var trip = route([
    leg(:bellerive, [0, 1, 2]),
    leg(:diamant, [1, 2, 3, 4], wait: 5),
    leg(:galleon, [2, 4, 5], wait: 10),
  ])
  trip.swap_stops(:anselm, 0)
  expect trip == route([
    leg(:diamant, [0, 1, 2]),
    leg(:bellerive, [0, 2, 5], wait: 10),
    leg(:galleon, [2, 4, 5], wait: 5),
  ])
}

test "the last two stops can be swapped" {
  var trip = route([leg(:bellerive, [0, 1]), leg(:diamant, [1])])
  trip.swap_stops(:anselm, 0)
  expect trip == route([leg(:diamant, [0, 1]), leg(:bellerive, [0])])
}

test "a party boards as far as its home, or for one leg if the route doesn't go there" {
  var trip = route([leg(:bellerive), leg(:diamant), leg(:galleon), leg(:diamant)])
  trip.board(0, 0, :diamant)
  trip.board(2, 1, :bellerive)
  expect trip
    == route([leg(:bellerive, [0]), leg(:diamant, [0]), leg(:galleon, [1]), leg(:diamant)])
}

test "letting a party off ends that ride, and leaves a later one alone" {
  var trip = route([
    leg(:bellerive, [0]),
    leg(:diamant, [0, 1]),
    leg(:galleon, [0]),
    leg(:anselm),
    leg(:diamant, [0]),
  ])
  trip.let_off(1, 0)
  expect trip.legs.map(each => each.riders.has(0)) == [true, false, false, false, true]
  expect trip.legs[1].riders == [1]
}

// A model of a route that knows nothing of legs. A ticket names the stops where its party gets on
// and off, so it follows them when they move.
data Stop { name: Int, island: Island, wait: Size = 0 }
data Ticket { on: Int, off: Int }
data Tour { stops: List<Stop>, tickets: Map<PartyId, Ticket> }

fn Tour.place_of(self, name: Int) -> Int {
  @stops.find_where(stop => stop.name == name) else panic("a ticket names a stop")
}

fn Tour.route(self) -> Route {
  route(List.filled_by(@stops.size - 1, i => {
    riders =
      @tickets.keys().filter(id => @place_of(@tickets[id].on) <= i < @place_of(@tickets[id].off))
    leg(@stops[i + 1].island, riders, @stops[i].wait)
  }))
}

// The name of the stop at `beside`, if it's on the same island as the one at `place`.
fn Tour.twin(self, place: Size, beside: Int) -> Int? {
  other = try @stops.get(beside)
  if other.island == @stops[place].island { other.name } else { none }
}

// Whoever used the stop uses its twin, or else keeps what they can of their ride.
fn Tour.remove(edit self, place: Size) {
  twin = @twin(place, place - 1) else @twin(place, place + 1)
  gone = @stops.remove(place)
  for id in @tickets.keys() {
    if @tickets[id].off == gone.name { @tickets[id].off = twin else @stops[place - 1].name }
    if @tickets[id].on == gone.name { @tickets[id].on = twin else @stops[place].name }
  }
}

// A ticket from the one stop to the other would go backward, so it uses a twin if there is one.
fn Tour.swap(edit self, place: Size) {
  for id in @tickets.keys() {
    if @tickets[id] != Ticket { on: @stops[place].name, off: @stops[place + 1].name } { continue }
    if @twin(place, place - 1) is some(name) {
      @tickets[id].on = name
    } else if @twin(place + 1, place + 2) is some(name) {
      @tickets[id].off = name
    }
  }

  @stops.swap(place, place + 1)
}

// Drops the tickets that go nowhere or backward, and any wait after the last landing.
fn Tour.tidy(edit self) {
  places = Map.of(@stops, stop => (stop.name, @place_of(stop.name)))
  @tickets.retain((_, ticket) => places[ticket.on] < places[ticket.off])
  @stops[@stops.size - 1].wait = 0
}

fn draw_tour(edit rng: Rng) -> Tour {
  var tour = Tour { stops: [], tickets: Map() }
  for name in 0..rng.between(1, 8) {
    tour.stops.push(Stop { name, island: Island.all[rng.below(8)], wait: 5 * rng.below(4) })
  }

  for id in 0..9 {
    tour.tickets[id] = Ticket { on: rng.below(tour.stops.size), off: rng.below(tour.stops.size) }
  }

  tour.tidy()
  tour
}

type Edit = add(Island) | remove | swap

test "riders and waits follow their stops through any edits" (seed: u32, edits: List<Edit>) {
  var rng = random.new(seed)
  var tour = draw_tour(edit rng), trip = tour.route()
  base = tour.stops[0].island
  for step, change in edits {
    match change {
      :add(island) => {
        at = rng.below(trip.legs.size + 1)
        trip.insert_stop(at, island)
        tour.stops.insert(at + 1, Stop { name: 100 + step, island })
      }
      :remove => if trip.legs.size > 0 {
        at = rng.below(trip.legs.size)
        trip.remove_stop(base, at)
        tour.remove(at + 1)
      }
      :swap => if trip.legs.size > 1 {
        at = rng.below(trip.legs.size - 1)
        trip.swap_stops(base, at)
        tour.swap(at + 1)
      }
    }

    tour.tidy()
    expect trip.legs.map(each => leg(each.to, each.riders.sorted(), each.wait)) == tour.route().legs
  }
}

test "a party that left the plane between two stops stays aboard when they're swapped" {
  var trip = route([leg(:bellerive, [0]), leg(:diamant), leg(:galleon, [0])])
  trip.swap_stops(:anselm, 0)
  expect trip == route([leg(:diamant, [0]), leg(:bellerive, [0]), leg(:galleon, [0])])
}
