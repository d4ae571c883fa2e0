// The state of the game, and what the player can do to it. It knows nothing about the screen.
import ./calendar { DayNumber }
import ./desk { Desk }

pub type App { pub readonly number: DayNumber, pub desk: Desk, pub shows_airfields: Bool = false }

pub fn App.new(number: DayNumber) -> App { App { number, desk: Desk(calendar.puzzle_for(number)) } }
