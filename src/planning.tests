import ./player { Game, expect_on_day, right, screen_after, up, win_day_one }

test "Tab swaps the chart and the airfields, and a wide terminal has both" {
  expect_on_day(1, "", ["◆Galleon"])
  expect not screen_after(1, "").contains("lifts kg")
  expect not screen_after(1, "\t").contains("◆Galleon")
  var game = Game(1, (118, 24))
  game.expect_after("", ["◆Galleon", "lifts kg"])
}

test "a plan with a fault isn't flown, and the first fault is selected" {
  expect_on_day(2, "bca{up}1{right}cg\r", [
    "4 flights grounded",
    "▸16:15 G→C",
    "430 B→A         grounded",
  ])
}

test "a day's brief stays until the flights need its rows" {
  expect_on_day(1, win_day_one, ["press Enter to fly the day."])
  expect not screen_after(1, "ea".repeat(4)).contains("Press b to send")
}

test "the third day's brief names w" {
  expect_on_day(3, "", ["Press w to hold a flight until its riders are there."])
}
