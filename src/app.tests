import ./player { expect_on_day, screen_after, win_day_one }

test "n and p turn the days, around the year" {
  expect_on_day(1, "n", ["Day 2: Fuel for later"])
  expect screen_after(1, "{win_day_one}\r\rn") == screen_after(2, "")
  expect_on_day(1, "p", ["Day 365:"])
  expect_on_day(365, "n", ["Day 1:"])
}

test "a day is as she left it when she comes back" {
  keys = "{win_day_one}\r\r\rx"
  expect screen_after(1, "{keys}nbcnpp") == screen_after(1, keys)
  expect_on_day(1, "{keys}nbpu", ["65 of 65 points"])
}
