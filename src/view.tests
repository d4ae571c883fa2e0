// These tests play the game with no terminal.
import ./player { Game, escape, left, right, screen_after, up, win_day_one }

test "the airfields are listed from the selected stop" {
  expect screen_after(1, "\t").contains("g Galleon       37      940  fuel lit")
  expect screen_after(1, "\t").contains("f Frigate      can't land")
  expect screen_after(1, "\t{right}a").contains("f Frigate       36      380")
}

test "a terminal that's too small says so" {
  var game = Game(1, (79, 24))
  expect game.press("").contains("at least 80 by 24")
}

test "Tab swaps the chart and the airfields, and a wide terminal has both" {
  expect screen_after(1, "").contains("◆Galleon") and not screen_after(1, "").contains("lifts kg")
  expect not screen_after(1, "\t").contains("◆Galleon")
  var game = Game(1, (118, 24))
  expect game.press("").contains("◆Galleon") and game.press("").contains("lifts kg")
}

test "flying the day shows who got home, and the score" {
  screen = screen_after(1, "{win_day_one}\r\r")
  expect screen.contains("+30  Baptiste    for Bellerive  home at 17:06")
  expect screen.contains("★★★  65 of 65 points")
}

test "Esc leaves each screen, and the verdict follows the stars" {
  var game = Game(1)
  expect game.press("b1?{escape}") == screen_after(1, "b1")
  game.expect_after("\r{escape}", ["☆☆☆  30 of 65 points", "The waiting rooms are still full."])
  game.expect_after(escape, ["▸16:45 A→B"])
  game.expect_after("{right}h3\r\r", ["35 of 65", "A lot of people are looking for a bed tonight."])
  game.expect_after("\r{left}a2\r\r", ["55 of 65", "Nearly! Is there a way to get the rest home?"])
  game.expect_after("\r{right}g4\r\r", ["65 of 65", "Everyone is home before sunset."])
}

test "those who don't get home before sunset score nothing" {
  screen = screen_after(1, "e1{right}h3++g4++\r\r")
  expect screen.contains("stranded at Esperance") and screen.contains("still at Bellerive")
  expect screen.contains("home after dark, at 17:53") and screen.contains("☆☆☆  5 of 65 points")
}

test "a plan with a fault isn't flown, and the first fault is selected" {
  screen = screen_after(2, "bca{up}1{right}cg\r")
  expect screen.contains("4 flights grounded") and screen.contains("▸16:15 G→C")
  expect screen.contains("430 B→A         grounded")
}

test "? shows all of the rules and keys, and goes back" {
  screen = screen_after(1, "b?")
  expect screen.contains("the weight that a runway allows.") and screen.contains("q         quit")
  expect screen.contains("w + -     hold the flight for its riders, or 5 minutes more or less")
  expect screen.contains("u r m     undo, start the day over, or bring back your best plan")
  expect not screen.contains("…")
  expect screen_after(1, "b?" + each("?", "\r")) == screen_after(1, "b")
}

test "a day's advice stays until the flights need its rows" {
  expect screen_after(1, win_day_one).contains("press Enter to fly the day.")
  expect not screen_after(1, "ea".repeat(4)).contains("Press b to send")
}

test "the third day's advice names w" {
  expect screen_after(3, "").contains("Press w to hold a flight until its riders are there.")
}

test "the busiest day's results fit on the smallest screen, above the sunset" {
  screen = screen_after(12, "\r\rs\r\r")
  expect screen.count("home at") == 9
    and screen.contains("▄▄██████▄▄")
    and screen.contains("n next day")
}
