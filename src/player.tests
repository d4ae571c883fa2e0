// Plays the game with no terminal, for the tests.
import extra/term_ui as ui
import extra/tui { Frame }
import ./app { App }
import ./calendar { DayNumber }
import ./flying
import ./logbook { Logbook, Storage }
import ./model { Flown }
import ./pass

pub const up = "\x1b[A"
pub const down = "\x1b[B"
pub const left = "\x1b[D"
pub const right = "\x1b[C"
pub const escape = "\x1b"

// These win the first two days, and their beginnings score less or are grounded.
pub const winning_keys: List<List<Text>> = [
  ["b", "1", "a", "2", right, "h", "3", "g", "4"],
  ["b", "c", "a", up, "[", down, "2", down, "1", right, "f", "h", "g", "3", up, "4"],
]

pub const win_day_one = winning_keys[0].join("")

expect screen_after(1, win_day_one).contains("65 of 65 points")
expect screen_after(2, winning_keys[1].join("")).contains("90 of 90 points")

// Keeps the logbook in memory.
pub data FakeStorage { book: Logbook = Logbook {}, is_full: Bool = false, tries: Int = 0 }

pub FakeStorage is Storage {
  fn save(edit self, book: Logbook) -> Storage.save {
    @tries += 1
    if @is_full { return :failed }
    @book = book
    :saved
  }
}

pub data Game { app: App, session: ui.Session, storage: FakeStorage = FakeStorage {} }

pub fn Game.new(number: DayNumber, size: (Int, Int) = (80, 24)) -> Game {
  Game { app: App(number), session: ui.Session.new(size) }
}

// Starts a game on a logbook's bytes.
pub fn Game.load(contents: [u8]) -> Game {
  book = logbook.decode(contents)
  Game { app: App.restore(book), session: ui.Session.new((80, 24)), storage: FakeStorage { book } }
}

// Kills the game, and starts another on what it had saved.
pub fn Game.restart(edit self) { self = Game.load(logbook.encode(@storage.book)) }

// How the slow model flies the plan on the board.
pub fn Game.model(self) -> Flown { model.fly(@app.desk.day(), @app.desk.plan()) }

pub fn Game.frame(edit self) -> Frame {
  @session.render((edit provider) => with ui.View = edit provider, Storage = edit @storage {
    pass.run(edit @app)
  })
}

// Types the keys, and returns the text on the screen.
pub fn Game.press(edit self, keys: Str) -> Text {
  @session.send_keys(keys, uses_alt: false)
  @frame().text()
}

// Types the keys, and expects each of the texts to be on the screen.
pub fn Game.expect_after(edit self, keys: Str, texts: [Str]) {
  screen = @press(keys)
  for text in texts { expect screen.contains(text) }
}

// Lets some of the day's minutes pass, and returns the text on the screen.
pub fn Game.watch(edit self, minutes: Int) -> Text {
  for _ in 0..minutes {
    @session.advance(flying.minute)
    _ = @press("")
  }

  @press("")
}

pub fn screen_after(number: DayNumber, keys: Str) -> Text {
  var game = Game(number)
  game.press(keys)
}

// This is `expect_after`, in a fresh game.
pub fn expect_on_day(number: DayNumber, keys: Str, texts: [Str]) {
  var game = Game(number)
  game.expect_after(keys, texts)
}
