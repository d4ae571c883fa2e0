// The state of the game, and what the player can do to it. It knows nothing about the screen.
import ./planes { Plane }

pub type App { pub readonly plane: Plane = :pelican }

pub fn App.new() -> App { App {} }

pub fn App.switch_plane(edit self) { @plane = @plane.other() }
