// These tests read the advice, and check it against what w then does.
import random { Rng }
import ./calendar
import ./day { clock }
import ./desk { Desk }
import ./islands { Island }
import ./model { really_boards }
import ./planes { Plane }
import ./player { Game, expect_on_day, left, right }
import ./status

test "she's told to press w for a party that isn't ready, or hasn't landed" {
  (keys, advised) = each(
    ("g4", "Steel band won't be ready until 17:10. Press w to wait."),
    ("ca1{right}af1", "Marchand won't land at Anselm until 16:56. Press w to leave after that."),
  )
  expect_on_day(3, keys, [advised])
}

test "she isn't told to wait for a flight that the party can't be on" {
  // Each party starts at Anselm, and is also seated by mistake on Tern's flight from Galleon.
  (number, keys, explanation) = each(
    (1, "b1{right}a1\r", "Baptiste will be on another flight until 17:14."),
    (3, "g4{right}a4+\r", "Steel band won't be ready until 17:10. Press w to wait."),
  )
  expect_on_day(number, keys, [explanation])
}

test "if w alone wouldn't get a party aboard, she's told what to do first" {
  // Tern would leave Galleon with Steel band before they're ready at Anselm.
  var game = Game(3)
  advised = game.press("{right}h4+{left}g4")
  expect advised.contains("Steel band won't be ready until 17:10. Let them off Tern, then press w.")
  expect game.press("w") == advised
  game.expect_after("{right}4{left}w", ["60 of 115 points"])
}

test "neither w nor its advice waits for a flight from a runway that its plane can't use" {
  // Tern takes Marchand from Conch Cay to Anselm, directly or by way of Esperance.
  var game = Game(3)
  before = game.press("{right}{each("ca1", "ce1a1")}{left}g1")
  expect before.contains("▸16:00 A→G") and before.contains("1 not there")
  expect before.contains("Marchand will be at Conch Cay, and this flight leaves from Anselm.")
  expect game.press("w") == before
}

const hold_tern = "Tern leaves Esperance too soon for Ice. Press w on that flight."

test "if the other plane leaves too soon for a party, she's told to hold that flight" {
  var game = Game(3)
  game.expect_after("{right}eg3{left}e34w", ["▸17:10 A→E", hold_tern])
  expect game.press("").count("3 not there") == 2
  game.expect_after("{right}w", ["waits 64 min", "▸17:33 E→G 17:52"])
  expect not game.press("").contains("grounded")
}

test "she's told so too if the party would be in the air, but not if it isn't ready" {
  var game = Game(3)
  game.expect_after("{right}eg3{left}e3+++++++", ["▸16:35 A→E", hold_tern])
  game.expect_after("{right}w", ["waits 29 min"])
  game.expect_after("r{left}e4{right}eg4{left}", [
    "Steel band won't be ready until 17:10. Let them off Tern, then press w.",
  ])
}

test "she's told that the other plane leaves too soon even where w shortens its wait" {
  var game = Game(3)
  game.expect_after("{right}e2{"+".repeat(10)}{left}ea2g2", [
    "Tern leaves Galleon too soon for Joseph. Press w on that flight.",
  ])
  game.expect_after("{right}w", ["▸16:00 G→E 16:19"])
  expect not game.press("").contains("waits") and not game.press("").contains("grounded")
}

// One party is seated at random, on routes among four islands so that they often meet.
fn drawn_connection(edit rng: Rng, take desk: Desk, id: PartyId) -> Desk {
  islands: List<Island> = [:anselm, :conch_cay, :esperance, :galleon]
  for plane in Plane.all {
    desk.select_plane(plane)
    for _ in 0..rng.between(1, 3) {
      desk.add_stop(islands[rng.below(4)])
      for _ in 0..rng.below(3) { desk.wait_longer() }
      if rng.chance(0.6) { desk.toggle_party(id) }
    }
  }

  desk.select_plane(Plane.all[rng.below(2)])
  if rng.chance(0.5) { desk.select_earlier() }
  desk
}

// Whether the model gets the party onto that plane's selected flight, and all of its earlier ones.
fn Desk.boards_in_the_model(self, plane: Plane, id: PartyId) -> Bool {
  at = @selected_leg(plane) else panic("a flight is selected")
  really_boards(@day(), @plan(), plane, at, id)
}

test "she's told to wait for the other plane just when that gets the party aboard" {
  set_time_limit(120s)
  empty = Desk(calendar.puzzle_for(3))
  var rng = random.new(6), helps = 0, is_futile = 0
  for _ in 0..20_000 {
    id = rng.below(4)
    var desk = drawn_connection(edit rng, empty, id)
    (line, name) = (copy status.lines(desk)[0].text, copy desk.day().parties[id].name)
    if not line.starts_with(name) { continue }

    flight = desk.selected_flight() else panic("a flight's fault is explained")
    others = desk.timetable().flown_by(flight.plane.other()).filter(other => other.carries(id))
    late = others.first_where(
      other => other.to == flight.from and other.lands >= flight.leaves
    ) else {
      expect not line.contains("won't land")
      continue
    }

    while desk.selected_flight() is some(held) and held.leaves <= late.lands { desk.wait_longer() }
    if desk.boards_in_the_model(flight.plane, id) {
      expect line.contains("won't land at {flight.from.title} until {clock(late.lands)}. Press w")
      helps += 1
    } else {
      expect not line.contains("won't land")
      is_futile += 1
    }
  }

  expect helps > 100 and is_futile > 100
}

// The party's flights on the other plane on which w gets it aboard both that and the selected one.
fn flights_that_w_mends(desk: Desk, id: PartyId) -> List<Flight> {
  (plane, other) = (desk.plane(), desk.plane().other())
  var found = List<Flight>(), trying = copy desk
  trying.select_plane(other)
  while trying.selected_leg(other) is not none { trying.select_earlier() }
  for flight in desk.timetable().flown_by(other) {
    trying.select_later()
    var held = copy trying
    held.wait_for_riders()
    if flight.carries(id)
        and held.boards_in_the_model(other, id)
        and held.boards_in_the_model(plane, id) {
      found.push(flight)
    }
  }

  found
}

// A second party is seated too, since w also waits for that one.
fn with_company(edit rng: Rng, take desk: Desk, id: PartyId) -> Desk {
  plane = desk.plane()
  for each_plane in [plane.other(), plane] {
    desk.select_plane(each_plane)
    if rng.chance(0.3) { desk.toggle_party((id + rng.between(1, 3)) % 4) }
  }

  desk
}

test "she's told to hold the other plane just when w there gets the party aboard both flights" {
  set_time_limit(120s)
  empty = Desk(calendar.puzzle_for(3))
  var rng = random.new(7), helps = 0, is_futile = 0
  for _ in 0..30_000 {
    id = rng.below(4)
    desk = with_company(edit rng, drawn_connection(edit rng, empty, id), id)
    (line, name) = (copy status.lines(desk)[0].text, copy desk.day().parties[id].name)
    if not line.starts_with("{name} will be") and not line.contains("too soon for {name}") {
      continue
    }

    if flights_that_w_mends(desk, id).first() is some(early) {
      expect line
        == "{early.plane.title} leaves {early.from.title} too soon for {name}. Press w on that flight."
      helps += 1
    } else {
      expect line.starts_with("{name} will be")
      is_futile += 1
    }
  }

  expect helps > 100 and is_futile > 100
}
