import ./player { screen_after, win_day_one }

test "n and p turn the days, around the year" {
  expect screen_after(1, "n").contains("Day 2: Fuel for later")
  expect screen_after(1, "{win_day_one}\r\rn") == screen_after(2, "")
  expect screen_after(1, "p").contains("Day 365:") and screen_after(365, "n").contains("Day 1:")
}

test "a day is as she left it when she comes back" {
  keys = "{win_day_one}\r\r\rx"
  expect screen_after(1, "{keys}nbcnpp") == screen_after(1, keys)
  expect screen_after(1, "{keys}nbpu").contains("65 of 65 points")
}
