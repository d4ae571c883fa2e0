import ./player { Game, screen_after }

test "every screen says so if a save has failed, and keeps its key line" {
  keys = each("b", "b?", "by", "b\r", "b\r\r")
  var game = Game(12)
  game.storage.is_full = true
  (screen, usual) = (game.press(keys), screen_after(12, keys))
  expect screen.lines()[23].starts_with(" Not saved") and not usual.contains("Not saved")
  expect screen.lines()[22] == usual.lines()[23] and not screen.contains("…")
  game.session.resize((40, 10))
  game.expect_after("", ["Not saved"])
}

test "the first screen says so if the day that --day opened can't be saved" {
  var game = Game(12)
  game.storage.is_full = true
  game.expect_after("", ["Not saved"])
}
