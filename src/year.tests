import ./player { Game, down, escape, expect_on_day, left, right, screen_after, up, win_day_one }

// Each day's mark, in order.
fn marks(screen: Str) -> List<Text> {
  screen.lines()[4..16].flat_map(
    line => line.char_list()[12..]
      .chunks(2)
      .map(cell => "{cell.map(each => "{each}").join("").trim()}")
  )
}

test "each mark shows how far a day has got, and whether its answer was seen" {
  (keys, expected, stars, best) = each(
    ("", "·", 0, "Not flown yet."),
    ("np", "·", 0, "Not flown yet."),
    ("bu", "·", 0, "Not flown yet."),
    ("b", "+", 0, "Not flown yet."),
    ("{right}c\r", "+", 0, "Not flown yet."),
    ("\r\r", "0", 0, "Best ☆☆☆ 0 of 65 points."),
    ("\r\rs", "0*", 0, "Best ☆☆☆ 0 of 65 points. You've seen its answer."),
    ("b1{right}h3\r\r", "1", 1, "Best ★☆☆ 35 of 65 points."),
    ("b1a2\r\r\rr", "2", 2, "Best ★★☆ 50 of 65 points."),
    ("b1a2\r\rs\r\r", "2*", 2, "Best ★★☆ 50 of 65 points. You've seen its answer."),
    ("{win_day_one}\r\r", "3", 3, "Best ★★★ 65 of 65 points."),
  )
  screen = screen_after(1, keys + each("y", "ny{left}"))
  expect marks(screen)[0] == expected and marks(screen)[1..] == List.filled(364, "·")
  won = if stars == 3 { "1 day" } else { "0 days" }
  expect screen.contains("The year: {stars} of 1095 stars, and {won} with three")
  expect screen.contains("Day 1, 1 January: First rounds\n {best}\n")
}

test "the selection starts on the open day, and the pointers meet at its mark" {
  var game = Game(40)
  expect game.press("by").lines()[2..6].join("\n") == """
                1         6         11        16        21        26        31
                                ▾
      January   · · · · · · · · · · · · · · · · · · · · · · · · · · · · · · ·
     ▸February  · · · · · · · · + · · · · · · · · · · · · · · · · · · ·
    """

  frame = game.frame()
  expect ui.highlighted_text(frame).trim() == "+"
  expect frame.text().contains("Day 40, 9 February: End of term")
  expect frame.text().contains("* answer seen") and not frame.text().contains("…")
}

test "the arrows move by days and months, around the year" {
  var game = Game(1)
  board = game.press("\r\rs")
  game.expect_after("y{left}", ["Day 365, 31 December"])
  game.expect_after(down, ["Day 31, 31 January"])
  game.expect_after(down, ["Day 59, 28 February"])
  game.expect_after(down, ["Day 87, 28 March"])
  game.expect_after(up.repeat(3), ["Day 362, 28 December"])
  game.expect_after(right.repeat(4), ["Day 1, 1 January"])
  expect game.press(down + escape) == board
  game.expect_after("y{left}\t", ["Day 2, 2 January"])
  expect game.press("\r") == screen_after(2, "")
}

test "Tab passes over a day only if it has three stars, or its answer was seen" {
  (keys, expected) = each(
    ("", 1),
    ("b", 1),
    ("\r\r", 1),
    ("b1a2\r\r", 1),
    ("b1a2\r\rs", 2),
    ("{win_day_one}\r\r", 2),
  )
  expect_on_day(1, "{keys}y{left}\t", ["Day {expected}, "])
}

test "Tab finds the last day that's left, and stays put if there's no other" {
  set_time_limit(120s)
  var game = Game(101)
  for _ in 1..last_day {
    game.app.show_answer()
    game.app.turn_to_day(1)
  }

  game.expect_after("y\t", ["Day 100, "])
  game.expect_after("{right}\t", ["Day 100, "])
  game.expect_after("\r\r\rsy{right}\t", ["Day 101, "])
}

test "leaving the year for the open day shows its plan, with its changes still to undo" {
  expect screen_after(1, "b1\r\ry{each("\r", escape)}u") == screen_after(1, "b1\r\r\ru")
}

test "y is named in both key lines and the help, and none is cut off" {
  (keys, words) = each(("", "y year"), ("\r\r", "y year"), ("?", "or see the whole year"))
  expect_on_day(1, keys, [words])
  expect not screen_after(1, keys).contains("…")
}
