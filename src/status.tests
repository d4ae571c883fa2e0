import random
import ./model { Entry }
import ./player { down, expect_on_day, left, right, up }
import ./screens { drawn_game, read_board }

test "the selected flight's load and fuel are added up" {
  expect_on_day(2, "cba{up}2", [
    "To Bellerive, 0 of 8 seats: 30 kg + 228 fuel, and Conch Cay allows 540.",
    "Fuel 228 kg = 75 for this flight + 63 to go on to a pump + 90 reserve.",
  ])
  expect_on_day(1, "g", ["Fuel 201 kg = 111 for this flight + 90 reserve."])
}

test "each fault is explained" {
  (number, keys, explanation) = each(
    (1, "a", "Pelican is already at Anselm. Press x to remove this stop."),
    (1, "f", "Pelican can't use the runway at Frigate, but Tern can."),
    (1, "bcb", "Conch Cay has no lights, and closes at 17:50."),
    (3, "chd{up}{up}", "The next pump is too far: Pelican's tank holds 420 kg."),
    (3, "{right}ag4", "6 people don't fit in 5 seats, and a party can't be split."),
    (2, "bca{up}1", "44 kg overweight: 430 kg + 234 fuel, and Bellerive allows 620."),
    (1, "b2", "Okoro will be at Bellerive, and this flight leaves from Anselm."),
    (1, "b1{right}h1", "Baptiste will be on another flight until 17:06."),
  )
  expect_on_day(number, keys, [explanation])
}

fn check_status(screen: Str, entry: Entry, is_marked: Bool) {
  [load_line, fuel_line, _] = screen.lines().last_items(3) else panic("the screen has rows")
  flight = entry.flight
  reserve = 30 * flight.plane.burn_per_minute
  onward = if entry.fuel_left > reserve {
    " + {entry.fuel_left - reserve} to go on to a pump"
  } else {
    ""
  }

  expect fuel_line.trim()
    == "Fuel {flight.fuel} kg = {flight.fuel - entry.fuel_left} for this flight{onward} + {reserve} reserve."

  expect load_line.starts_with(" To ") == not is_marked
  limit = allowance(flight.plane, flight.from) else return
  weights = "{entry.weight} kg + {flight.fuel} fuel, and {flight.from.title} allows {limit}."
  if not is_marked {
    expect load_line.trim()
      == "To {flight.to.title}, {entry.people} of {flight.plane.seats} seats: {weights}"
  } else if load_line.contains("overweight") {
    expect load_line.trim() == "{flight.fuel + entry.weight - limit} kg overweight: {weights}"
  }
}

test "the status lines add up the selected flight's load and fuel" {
  set_time_limit(120s)
  var rng = random.new(2)
  for _ in 0..150 {
    var game = drawn_game(edit rng)
    blocks = read_board(game.press("{right}{up.repeat(12)}{left}{up.repeat(12)}"))
    for i, entry in game.model().log {
      side = if entry.flight.plane == :pelican { left } else { right }
      check_status(game.press(side + down), entry, blocks[i].is_marked())
    }
  }
}
