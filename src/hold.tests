import random { Rng }
import ./calendar
import ./day { Party }
import ./desk { Desk, Page }
import ./fixtures
import ./islands { Island }
import ./model
import ./player { Game, down, expect_on_day, left, right, screen_after, up }
import ./puzzle { wins }

test "w waits until a party is ready, as one change that u undoes" {
  var game = Game(3)
  game.expect_after("g4w", ["waits 70 min at Anselm", "17:10 A→G 17:47", "60 of 115 points"])
  game.expect_after("wu", ["16:00 A→G 16:37", "1 flight grounded"])
}

test "w waits to the minute, and + and - step from there" {
  var game = Game(3)
  game.expect_after("c3ag4w", [
    "16:00 A→C", "16:33 C→A", "waits 4 min", "17:10 A→G 17:47", "65 of 115 points",
  ])
  game.expect_after("+", ["waits 9 min", "A→G 17:52", "too late", " 5 of 115 points"])
  game.expect_after("-", ["waits 4 min"])
  game.expect_after("-", ["17:06 A→G", "1 flight grounded"])
  game.expect_after("-u", ["waits 4 min"])
}

test "a wait doesn't adjust itself, and w removes it once it isn't needed" {
  var game = Game(3)
  game.expect_after("c3ag4w{up}{up}+", ["waits 4 min", "17:15 A→G", " 5 of 115 points"])
  game.expect_after("{down}{down}w", ["waits 5 min", "17:11 A→G 17:48", "65 of 115 points"])
  expect game.press("").count("waits") == 1
}

test "[ and then ] can drop a seat and a wait, and u brings them back" {
  var game = Game(3)
  game.expect_after("c3ag4w", ["65 of 115 points"])
  game.expect_after("[]", ["▸17:06 A→G 17:43", " 5 of 115 points"])
  expect game.press("") == screen_after(3, "c3ag")
  game.expect_after("uu", ["waits 4 min", "65 of 115 points"])
}

test "w shortens a wait that's too long" {
  expect screen_after(3, "c3ag4+++w") == screen_after(3, "c3ag4w")
}

test "w does nothing at a base, and removes a wait for nobody" {
  var game = Game(1)
  game.expect_after("b1a2{up}+++{up}", ["waits 15 min", "30 of 65 points"])
  expect game.press("") == game.press("w")
  game.expect_after("{down}w", ["16:45 A→B", "17:16 B→A", "50 of 65 points"])
  game.expect_after("uu", ["waits 10 min"])
}

test "w passes over a rider whom nothing brings to the island" {
  var game = Game(3)
  game.expect_after("g41w", ["waits 70 min", "└ 1 Marchand 4 Steel band", "1 not there"])
}

test "w leaves a minute after the other plane lands, unless another rider comes later" {
  var game = Game(3)
  game.expect_after("ca1{right}af1w", ["waits 18 min at Anselm", "16:57 A→F", "20 of 115 points"])
  game.expect_after("4w", ["waits 31 min at Anselm", "17:10 A→F"])
}

test "w doesn't wait for a flight that the party can't be on" {
  // Each party is seated by mistake on Tern's flight from Galleon.
  expect not screen_after(1, "b1{right}a1{left}w").contains("waits")
  expect not screen_after(3, "g1{right}a1{left}w").contains("waits")
  expect_on_day(3, "g4{right}a4{left}w", ["▸17:10 A→G"])
}

test "w waits for a party that the other plane takes too early, if it lands on their own island" {
  var game = Game(3)
  game.expect_after("g4{right}a4{left}w", [
    "waits 70 min at Anselm",
    "▸17:10 A→G 17:47",
    "1 flight grounded",
  ])
  game.expect_after("\r", ["▸16:00 G→A"])
}

test "w doesn't wait longer for a rider who would come back from such a runway" {
  // Tern takes the ice to Conch Cay and back, and then Steel band to Esperance and back.
  var game = Game(3)
  game.expect_after("{right}ac3a3e4a4{left}g34w", ["▸17:10 A→G"])
}

test "w waits for a flight that's grounded for any other reason" {
  var game = Game(3)
  game.expect_after("{right}e24++++{left}ea2", [
    "no seats",
    "Joseph won't land at Esperance until 16:39. Press w to leave after that.",
  ])
  game.expect_after("w", ["waits 8 min", "▸16:40 E→A 17:02"])
}

test "w doesn't wait for its own plane's later flight" {
  expect not screen_after(3, "ca1{up}1w").contains("waits")
}

test "w waits for a rider to come back, if it's away when another is ready" {
  // Tern takes the ice to Esperance and back, from 16:39 to 17:25.
  var game = Game(3)
  game.expect_after("{right}ae3a3{left}g3w", ["▸16:00 A→G"])
  game.expect_after("4w", ["E→A 17:25", "▸17:26 A→G", " 0 of 115 points"])
}

test "w waits for a rider to come back, even if another misses an earlier flight" {
  // As above, but Steel band is also seated by mistake on Tern's flight from Galleon.
  expect_on_day(3, "{right}a4e3a3{left}g34w", ["▸17:26 A→G"])
}

test "if no one wait suits every rider, w waits for the last to come" {
  // The ice changes planes at Esperance, where Tern leaves before Steel band is ready.
  var game = Game(3)
  game.expect_after("{right}eg3{left}e34w", ["▸17:10 A→E 17:32", "3 not there"])
  game.expect_after("{right}w", ["▸17:33 E→G", " 0 of 115 points"])
}

// Three parties are seated at random, on routes among three islands so that they often meet.
fn drawn_plan(edit rng: Rng, third: Island) -> (Day, Plan) {
  islands: List<Island> = [:anselm, :esperance, third]
  var today = fixtures.day_with([]), plan = Plan {}
  for _ in 0..3 {
    party = fixtures.party(1, 80, islands[rng.below(2)], :galleon)
    today.parties.push(Party { ..party, ready: today.opens + max(0, rng.between(-60, 60)) })
  }

  for plane in Plane.all {
    var here = 0
    for _ in 0..rng.between(1, 3) {
      here = (here + rng.between(1, 2)) % 3
      ids: List<PartyId> = [0, 1, 2]
      riders = ids.filter(_ => rng.chance(0.6))
      plan.route(plane).legs.push(fixtures.leg(islands[here], riders, rng.below(20)))
    }
  }

  (today, plan)
}

// No drawn route takes this long.
const longest_try = 160

// Each wait with which the model gets the party aboard.
fn Hold.try_every_minute(self, id: PartyId) -> List<Wait> {
  var held = copy @plan, waits = List<Wait>()
  for wait in 0..longest_try {
    held.route(@plane).legs[@at].wait = wait
    if model.really_boards(@day, held, @plane, @at, id) { waits.push(wait) }
  }

  waits
}

// Whatever the wait, a rider misses some other flight. The model doesn't say where it is after
// that.
fn Hold.loses_a_rider(self) -> Bool {
  var others = copy @plan
  others.route(@plane).legs.truncate(@at)
  flown = model.fly(@day, others)
  @plan.route(@plane).legs[@at].riders.any(id => flown.travelers[id].has_missed)
}

test "w chooses the wait that the model finds by trying every minute" {
  set_time_limit(120s)
  third: Island = each(:diamant, :conch_cay)  // Tern can't use Conch Cay.
  var rng = random.new(1), seen = Set<Text>()
  for _ in 0..10_000 {
    (today, plan) = drawn_plan(edit rng, third)
    plane = Plane.all[rng.below(2)]
    at = rng.below(plan.route(plane).legs.size)
    (held, riders) = (Hold { day: today, plan, plane, at }, plan.route(plane).legs[at].riders)
    by_rider = riders.map(id => held.try_every_minute(id)).filter(waits => not waits.is_empty())
    for_the_last = by_rider.map(waits => waits[0]).max() else 0

    // It never leaves before a rider can come, and never waits a minute in which none does.
    chosen = held.shortest_wait()
    flight = held.timetable(chosen).flown_by(plane)[at]
    expect chosen >= for_the_last
    expect chosen == 0
      or by_rider.any(waits => waits.has(chosen) and not waits.has(chosen - 1))
      or riders.any(
        id => today.parties[id].from == flight.from and today.parties[id].ready == flight.leaves
      )
    if held.loses_a_rider() { continue }

    for_all = List.filled_by(longest_try, wait => by_rider.all(waits => waits.has(wait))).find(true)
    expect chosen == (for_all else for_the_last)
    seen.add(match for_all {
      none => "no one wait suits all"
      some(0) => "nobody to wait for"
      some(wait) if wait == for_the_last => "the last comes"
      some(_) => "one comes back"
    })
  }

  expect seen.size == 4
}

test "every day is won by its answer's stops and seats, with w on each flight that's grounded" {
  set_time_limit(120s)
  for number in 1..=calendar.last_day {
    puzzle = calendar.puzzle_for(number)
    var hurried = copy puzzle.answer
    for plane in Plane.all {
      for edit leg in hurried.route(plane).legs { leg.wait = 0 }
    }

    var desk = Desk.restore(puzzle, Page { plan: hurried }) else panic("the riders are the day's")
    for _ in desk.timetable().flights() {
      if desk.dispatch() is none { desk.wait_for_riders() }
    }

    expect wins(puzzle.day, desk.plan())
  }
}
