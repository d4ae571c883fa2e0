// These tests are of when the game saves. storage.tests has what a save does to the file.
import ./calendar { DayNumber }
import ./player { Game, down, escape, left, right, up }

test "a save is tried once for each change, and for nothing else" {
  var game = Game(1)
  game.storage.is_full = each(false, true)
  _ = game.press("b1{up}{down}\t9??y{right}{escape}")
  expect game.storage.tries == 2
  _ = game.press("\r")
  _ = game.watch(60)
  expect game.storage.tries == 3
}

const all_keys: List<Text> = [
  up,
  down,
  left,
  right,
  "a",
  "b",
  "c",
  "d",
  "e",
  "f",
  "g",
  "h",
  "1",
  "2",
  "3",
  "4",
  "9",
  "x",
  "[",
  "]",
  "+",
  "-",
  "w",
  "u",
  "r",
  "\t",
  "\r",
  "\r",
  "n",
  "p",
  "s",
  "m",
  "y",
  escape,
  "?",
  "q",
]

// Each key redraws the board, so thousands of stops in a row would take minutes.
type Choices = List<u8> where it.size <= 500

test "any keys on any screen leave the selection on a stop, and the year saved" (
  number: DayNumber,
  choices: Choices,
  columns: u8,
  rows: u8,
) {
  set_time_limit(120s)
  var game = Game(number, (70 + Int(columns) / 2, 20 + Int(rows) / 8))
  _ = game.press("")  // The real game draws its first screen before any key.
  for choice in choices {
    _ = game.press(all_keys[choice % all_keys.size])
    _ = game.watch(1)
    desk = game.app.desk
    if desk.selected_leg(desk.plane()) is some(at) {
      expect at < desk.plan().route(desk.plane()).legs.size
    }

    expect game.storage.book == game.app.logbook()
  }

  before = game.app.logbook()
  game.restart()
  expect game.app.logbook() == before
}
