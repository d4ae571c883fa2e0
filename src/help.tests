import ./player { screen_after }

test "? shows all of the rules and keys, and goes back" {
  screen = screen_after(1, "b?")
  expect screen.contains("the weight that a runway allows.") and screen.contains("q         quit")
  expect screen.contains("w + -     hold the flight for its riders, or 5 minutes more or less")
  expect screen.contains("u r m     undo, start the day over, or bring back your best plan")
  expect not screen.contains("…")
  expect screen_after(1, "b?" + each("?", "\r")) == screen_after(1, "b")
}
