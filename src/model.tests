// A slow model of a day, which flies it a minute at a time and keeps track of where everyone is.
// It shares the game's tables of islands and planes, and none of its rules.
import random { Rng }
import ./calendar
import ./clearance
import ./day { Day, Party, PartyId }
import ./islands { Island }
import ./plan { Leg, Plan }
import ./planes { Plane, allowance }
import ./score
import ./timetable { Flight, Timetable }

fn minutes(plane: Plane, from: Island, to: Island) -> Int {
  km = (F64(from.east - to.east).powi(2) + F64(from.south - to.south).powi(2)).sqrt().floor()
  5 + ((km / F64(plane.km_per_minute)).ceil().to_int() else panic("a distance is finite"))
}

// What to fill up to at a pump: enough to fly on until the next one, and 30 minutes more.
fn fill_up(plane: Plane, pump: Island, ahead: [Leg]) -> Int {
  var here = pump, flying = 30
  for leg in ahead {
    flying += minutes(plane, here, leg.to)
    here = leg.to
    if here.sells_fuel { return flying * plane.burn_per_minute }
  }

  (flying + min(minutes(plane, here, :anselm), minutes(plane, here, :galleon)))
    * plane.burn_per_minute
}

// `due` is when it next takes off or lands. `log` ends with the flight that it's on, if it's up.
data Aircraft {
  plane: Plane,
  here: Island,
  flown: Size = 0,
  due: Int,
  is_up: Bool = false,
  fuel: Int = 0,
  log: List<Entry> = [],
}

// A flight as it turned out. `is_legal` leaves out whether its riders were there to board.
pub data Entry { flight: Flight, weight: Int, people: Int, fuel_left: Int, is_legal: Bool }

// `here` is none in the air, and `since` is the first minute in which it can leave.
pub data Traveler { here: Island?, since: Int, has_flown: Bool = false, has_missed: Bool = false }

// `log` has Pelican's flights, and then Tern's.
pub data Flown { log: List<Entry>, travelers: List<Traveler>, points: Int }

pub fn Flown.keeps_the_rules(self) -> Bool {
  @log.all(entry => entry.is_legal) and not @travelers.any(traveler => traveler.has_missed)
}

fn take_off(
  today: Day,
  now: Int,
  ahead: [Leg],
  edit craft: Aircraft,
  edit travelers: List<Traveler>,
) {
  if craft.here.sells_fuel { craft.fuel = fill_up(craft.plane, craft.here, ahead) }
  var weight = 0, people = 0
  for id in ahead[0].riders {
    edit rider = travelers[id]
    if rider.here != craft.here or rider.since > now { rider.has_missed = true }
    rider.here = none
    weight += today.parties[id].weight
    people += today.parties[id].people
  }

  craft.is_up = true
  craft.due = now + minutes(craft.plane, craft.here, ahead[0].to)
  is_legal = allowance(craft.plane, craft.here) is some(limit)
    and craft.fuel + weight <= limit
    and people <= craft.plane.seats
    and craft.fuel <= craft.plane.tank
    and ahead[0].to != craft.here
    and (craft.here.is_lit or now < today.sunset)
  flight = Flight {
    plane: craft.plane,
    from: craft.here,
    to: ahead[0].to,
    leaves: now,
    lands: craft.due,
    fuel: craft.fuel,
    riders: ahead[0].riders,
  }

  craft.log.push(Entry { flight, weight, people, fuel_left: craft.fuel, is_legal })
}

fn land(today: Day, now: Int, leg: Leg, edit craft: Aircraft, edit travelers: List<Traveler>) {
  edit entry = craft.log[craft.flown]
  entry.fuel_left = craft.fuel
  if allowance(craft.plane, leg.to) is none or (not leg.to.is_lit and now >= today.sunset) {
    entry.is_legal = false
  }

  for id in leg.riders {
    travelers[id] = Traveler { ..travelers[id], here: leg.to, since: now + 1, has_flown: true }
  }

  craft = Aircraft { ..craft, here: leg.to, flown: craft.flown + 1, due: now + 10, is_up: false }
}

// Flies on past a broken rule, since the board shows the whole of such a plan.
pub fn fly(today: Day, plan: Plan) -> Flown {
  var travelers = today.parties.map(party => Traveler { here: party.from, since: party.ready })
  var fleet = [
    Aircraft { plane: :pelican, here: today.pelican_base, due: today.opens },
    Aircraft { plane: :tern, here: today.tern_base, due: today.opens },
  ]
  routes = [plan.pelican.legs, plan.tern.legs]
  var now = today.opens
  while fleet[0].flown < routes[0].size or fleet[1].flown < routes[1].size {
    for i in 0..2 {
      edit craft = fleet[i]
      ahead = routes[i][craft.flown..]
      leg = ahead.first() else continue
      if craft.is_up {
        craft.fuel -= craft.plane.burn_per_minute
        expect craft.fuel >= 30 * craft.plane.burn_per_minute
        if now == craft.due { land(today, now, leg, edit craft, edit travelers) }
      } else if now == craft.due + leg.wait {
        take_off(today, now, ahead, edit craft, edit travelers)
      }
    }

    now += 1
  }

  var points = 0
  for id, party in today.parties {
    if travelers[id].here == party.home and travelers[id].since <= today.sunset {
      points += worth(party)
    }
  }

  Flown { log: fleet[0].log + fleet[1].log, travelers, points }
}

fn can_never_fly(flight: Flight) -> Bool {
  allowance(flight.plane, flight.from) is none or allowance(flight.plane, flight.to) is none
}

// Whether the party gets onto this leg, and onto each of its flights before that. It never gets
// past a flight that can never fly.
pub fn really_boards(today: Day, take plan: Plan, plane: Plane, at: Size, id: PartyId) -> Bool {
  flights = fly(today, plan).log.map(entry => entry.flight)
  leaves = flights.filter(flight => flight.plane == plane)[at].leaves
  for each_plane in Plane.all {
    for i, flight in flights.filter(flight => flight.plane == each_plane) {
      if flight.leaves < leaves and flight.riders.has(id) and can_never_fly(flight) { return false }
      if flight.leaves > leaves { plan.route(each_plane).legs[i].riders.clear() }
    }
  }

  not fly(today, plan).travelers[id].has_missed
}

pub fn worth(party: Party) -> Int { max(5, 10 * Int(party.people)) }

// A star each for two, three and four quarters of the day's points.
pub fn stars(today: Day, points: Int) -> Text {
  possible = today.parties.sum(party => worth(party))
  [2, 3, 4].map(quarters => if 4 * points >= quarters * possible { "★" } else { "☆" }).join("")
}

fn change_at_random(edit rng: Rng, today: Day, edit plan: Plan) {
  plane = Plane.all[rng.below(2)]
  edit route = plan.route(plane)
  if route.legs.size < 2 or rng.chance(0.2) {
    return route.insert_stop(rng.below(route.legs.size + 1), Island.all[rng.below(8)])
  }

  at = rng.below(route.legs.size)
  id = rng.below(today.parties.size)
  match rng.below(5) {
    0 => route.remove_stop(today.base(plane), at)
    1 => route.swap_stops(today.base(plane), rng.below(route.legs.size - 1))
    2 => route.board(at, id, today.parties[id].home)
    3 => route.let_off(at, id)
    else => route.legs[at].wait = rng.below(30)
  }
}

// Random plans nearly all break a rule, so these are a few changes away from a winning one.
test "the game times, fuels, clears and scores plans as the model does" {
  set_time_limit(120s)
  var rng = random.new(1), allowed = 0, refused = 0
  for number in 1..=100 {
    puzzle = calendar.puzzle_for(number)
    for _ in 0..50 {
      var plan = copy puzzle.answer
      for _ in 0..=rng.below(3) { change_at_random(edit rng, puzzle.day, edit plan) }
      flown = fly(puzzle.day, plan)
      expect Timetable(puzzle.day, plan).flights() == flown.log.map(entry => entry.flight)
      expect clearance.clear(puzzle.day, plan).map(cleared => score.points(cleared))
        == if flown.keeps_the_rules() { flown.points } else { none }
      if flown.keeps_the_rules() { allowed += 1 } else { refused += 1 }
    }
  }

  expect allowed > 500 and refused > 500
}

test "the model agrees that every day's answer gets everyone home" {
  set_time_limit(120s)
  for number in 1..=calendar.last_day {
    puzzle = calendar.puzzle_for(number)
    flown = fly(puzzle.day, puzzle.answer)
    expect flown.keeps_the_rules() and flown.points == score.full_marks(puzzle.day)
  }
}
