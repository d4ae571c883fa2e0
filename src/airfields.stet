// The table of airfields, as one plane sees them from one island.
import extra/tui { Frame, Style }
import ./islands { Island }
import ./planes { Plane, allowance }

pub const columns = 38

pub fn draw(edit frame: Frame, plane: Plane, from: Island) {
  heading = "{plane.title} from {from.letter()}"
  frame.put(0, 0, "{heading.pad_end(14)} min lifts kg", Style { dim: true })
  for row, island in Island.all {
    frame.put(0, row + 1, line(plane, from, island), Style { dim: not plane.can_use(island) })
  }
}

fn line(plane: Plane, from: Island, island: Island) -> Text {
  name = "{island.letter().lower_ascii()} {island.title}".pad_end(14)
  allowed = allowance(plane, island) else return "{name} can't land"
  minutes = if island == from { "" } else { "{plane.minutes(from, island)}" }
  fuel = if island.sells_fuel { "fuel" } else { "    " }
  lights = if island.is_lit { "lit" } else { "" }
  "{name} {minutes.pad_start(3)} {"{allowed}".pad_start(8)}  {fuel} {lights}"
}
