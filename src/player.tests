// Plays the game with no terminal, for the tests.
import extra/term_ui as ui
import ./app { App }
import ./calendar { DayNumber }
import ./flying
import ./logbook
import ./view

pub const up = "\x1b[A"
pub const down = "\x1b[B"
pub const left = "\x1b[D"
pub const right = "\x1b[C"
pub const escape = "\x1b"

pub data Game { app: App, session: ui.Session }

pub fn Game.new(number: DayNumber, size: (Int, Int) = (80, 24)) -> Game {
  Game { app: App(number), session: ui.Session.new(size) }
}

// Starts a game on a logbook's bytes.
pub fn Game.load(contents: [u8]) -> Game {
  Game { app: App.restore(logbook.decode(contents)), session: ui.Session.new((80, 24)) }
}

// Types the keys, and returns the text on the screen.
pub fn Game.press(edit self, keys: Str) -> Text {
  @session.send_keys(keys, uses_alt: false)
  @session.render((edit provider) => with ui.View = edit provider { view.show(edit @app) }).text()
}

// Lets some of the day's minutes pass, and returns the text on the screen.
pub fn Game.watch(edit self, minutes: Int) -> Text {
  for _ in 0..minutes {
    @session.advance(flying.minute)
    _ = @press("")
  }

  @press("")
}

pub fn screen_after(number: DayNumber, keys: Str) -> Text {
  var game = Game(number)
  game.press(keys)
}
