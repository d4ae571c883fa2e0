import random
import ./day { Party }
import ./desk { Desk, Page }
import ./fixtures
import ./model { Entry, Flown }
import ./plan { Leg, Plan }
import ./player { Game, right, win_day_one }
import ./puzzle { Puzzle }
import ./screens { drawn_game }

test "the day plays out on the radio, and ends with the score" {
  var game = Game(1)
  game.expect_after("{win_day_one}\r", ["16:45  Pelican leaves Anselm with Baptiste."])
  expect not game.watch(20).contains("brings Baptiste")
  expect game.watch(1).contains("17:06  Pelican brings Baptiste home to Bellerive.")
  expect game.watch(60).contains("65 of 65 points")
}

test "the radio says so if a party gets home too late to score" {
  var game = Game(1)
  _ = game.press("{right}h++g4++\r")
  expect game.watch(68).contains("17:53  Tern brings Dr Singh home to Galleon after dark.")
}

test "a call that's too long drops names, and still says that it's after dark" {
  (columns, names) =
    each((80, "Castillo and 3 more"), (100, "Castillo, Da Silva, Isaacs, Generator"))
  var game = Game(305, (columns, 24))
  _ = game.press("cb8g78a378e1378\r")
  screen = game.watch(day.at(18, 32) - game.app.desk.day().opens)
  expect screen.contains("18:32  Pelican brings {names} home to Esperance after dark.")
  expect screen.contains("18:10  Pelican leaves Anselm with Castillo, Da Silva, Isaacs, Generator.")
}

test "the radio doesn't bring a party home if it's carried on" {
  var game = Game(1)
  _ = game.press("b1a1\r")
  expect game.watch(21).contains("17:06  Pelican lands at Bellerive, with 153 kg of fuel.")
}

test "a plane can fly on between lit airports after the sun has set" {
  var game = Game(1)
  _ = game.press("ga\r")
  expect game.watch(64).contains("☼ sunset 17:50")
  expect game.watch(1).contains("The unlit airstrips are closed.")
}

fn listed(today: Day, ids: [Size]) -> Text { ids.map(id => today.parties[id].name).join(", ") }

// What the radio says as a flight leaves and as it lands, and when.
fn calls(today: Day, flown: Flown, entry: Entry) -> List<(Int, Text)> {
  flight = entry.flight
  (plane, island) = (flight.plane.title, flight.to.title)
  load = if flight.riders.is_empty() { "empty" } else { "with {listed(today, flight.riders)}" }
  home = flight.riders.filter(
    id => today.parties[id].home == flight.to and flown.travelers[id].since == flight.lands + 1
  )
  landing = if home.is_empty() {
    "{plane} lands at {island}, with {entry.fuel_left} kg of fuel."
  } else if flight.lands < today.sunset {
    "{plane} brings {listed(today, home)} home to {island}."
  } else {
    "{plane} brings {listed(today, home)} home to {island} after dark."
  }

  [(flight.leaves, "{plane} leaves {flight.from.title} {load}."), (flight.lands, landing)]
}

test "the radio calls each takeoff and landing on time, and brings home those who stay there" {
  set_time_limit(120s)
  var rng = random.new(5), late = 0
  for _ in 0..250 {
    var game = drawn_game(edit rng)
    (flown, today) = (game.model(), copy game.app.desk.day())
    if not flown.keeps_the_rules() { continue }

    expected = flown.log.flat_map(entry => calls(today, flown, entry)).sorted_by(call => call.0)
    game.session.resize((screens.columns, 24))
    _ = game.press("\r")
    while game.app.phase is :flying(_, now) {
      if expected.any(call => call.0 == now) {
        so_far = expected.filter(call => call.0 <= now).map(call => "{clock(call.0)}  {call.1}")
        shown = game.press("").lines()[18..23].map(line => "{line.trim()}")
        expect shown.filter(line => not line.is_empty()) == so_far.last_items(5)
      }

      game.app.pass_a_minute()
    }

    late += expected.count(call => call.1.ends_with("after dark."))
  }

  expect late > 0
}

// Of all the ways to drop names from the end, this keeps the most that fit.
fn fullest_call(width: Int, start: Str, riders: [Text], end: Str) -> Text {
  for dropped in 0..riders.size {
    more = if dropped == 0 { "" } else { " and {dropped} more" }
    line = "{start}{riders[..riders.size - dropped].join(", ")}{more}{end}"
    if line.char_count() <= width { return line }
  }

  panic("even one name doesn't fit")
}

// Parcels with drawn names all fly from one island to another, by day or after dark.
test "at any width, a call keeps its ending, and as many names as fit" {
  set_time_limit(120s)
  var rng = random.new(8), shortened = 0
  for _ in 0..2000 {
    (width, is_late) = (rng.between(80, 160), rng.chance(0.5))
    riders =
      List.filled_by(rng.between(1, 9), _ => "{"Steel band".first_bytes(rng.between(3, 10))}")
    today = fixtures.day_with(riders.map(name => Party {
      ..fixtures.party(0, 20, :anselm, :esperance),
      name,
    }))

    leg = fixtures.leg(
      :esperance,
      List.filled_by(riders.size, id => id),
      if is_late { 180 } else { 0 },
    )
    answer = Plan { pelican: fixtures.route([Leg { ..leg, wait: 0 }]) }
    puzzle = Puzzle { title: "", brief: "", day: today, answer }
    var game = Game(1, (width, 24))
    game.app.desk = Desk.restore(puzzle, Page { plan: Plan { pelican: fixtures.route([leg]) } })
      else panic("the riders are the day's")
    flight = game.model().log[0].flight
    game.app.fly()
    for _ in today.opens..flight.lands { game.app.pass_a_minute() }

    ending = if is_late { " home to Esperance after dark." } else { " home to Esperance." }
    expected = [
      fullest_call(width, " {clock(flight.leaves)}  Pelican leaves Anselm with ", riders, "."),
      fullest_call(width, " {clock(flight.lands)}  Pelican brings ", riders, ending),
    ]
    expect game.press("").lines()[18..20].map(line => "{line.trim_end()}") == expected
    shortened += expected.count(line => line.contains(" more"))
  }

  expect shortened > 100
}
