// The state of the game, and what the player can do to it. It knows nothing about the screen.
import ./calendar { DayNumber }
import ./clearance { Cleared }
import ./desk { Desk }

pub type Phase = planning | results(Frozen<Cleared>)

pub type App {
  pub readonly number: DayNumber,
  pub readonly phase: Phase = :planning,
  pub desk: Desk,
  pub shows_airfields: Bool = false,
}

pub fn App.new(number: DayNumber) -> App { App { number, desk: Desk(calendar.puzzle_for(number)) } }

pub fn App.fly(edit self) {
  if @desk.dispatch() is some(cleared) { @phase = :results(Frozen.of(cleared)) }
}

pub fn App.back_to_planning(edit self) { @phase = :planning }
