import ./player { Game, right, screen_after, up, win_day_one }

test "Tab swaps the chart and the airfields, and a wide terminal has both" {
  expect screen_after(1, "").contains("◆Galleon") and not screen_after(1, "").contains("lifts kg")
  expect not screen_after(1, "\t").contains("◆Galleon")
  var game = Game(1, (118, 24))
  expect game.press("").contains("◆Galleon") and game.press("").contains("lifts kg")
}

test "a plan with a fault isn't flown, and the first fault is selected" {
  screen = screen_after(2, "bca{up}1{right}cg\r")
  expect screen.contains("4 flights grounded") and screen.contains("▸16:15 G→C")
  expect screen.contains("430 B→A         grounded")
}

test "a day's brief stays until the flights need its rows" {
  expect screen_after(1, win_day_one).contains("press Enter to fly the day.")
  expect not screen_after(1, "ea".repeat(4)).contains("Press b to send")
}

test "the third day's brief names w" {
  expect screen_after(3, "").contains("Press w to hold a flight until its riders are there.")
}
