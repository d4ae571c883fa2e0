// The chart of the islands. Land and tracks are drawn in braille, whose cells are 2 dots by 4.
import extra/tui { Frame, Style }
import ./islands { Island }
import ./look

pub const legend = "◆ fuel, lit  ● lit  ○ unlit"

const width_km = 180
const height_km = 80

// Room to the right of the last island for its name.
const label_columns = 11

pub const sea = Style { color: :blue, dim: true }
const land = Style { color: :green }
const blank_braille = 0x2800
const dot_bits: [[u32; 2]; 4] = [[0x01, 0x08], [0x02, 0x10], [0x04, 0x20], [0x40, 0x80]]

// The part of a flight that has been flown, as `flown` out of `length`.
pub data Track { from: Island, to: Island, style: Style, flown: Int = 1, length: Int = 1 }
  where 0 <= flown <= length and length > 0

data Dot { x: Int, y: Int }

// The braille dots in each cell, by column and row.
type Ink = Map<(Int, Int), u32>

// Later tracks are drawn over earlier ones.
pub fn draw(edit frame: Frame, tracks: [Track]) {
  draw_sea(edit frame)
  for island in Island.all { paint(edit frame, outline(frame, island), land) }
  for track in tracks {
    paint(edit frame, line(place(frame, track.from), tip(frame, track)), track.style)
  }

  for island in Island.all { draw_name(edit frame, island) }
}

// Puts a label at the end of a track.
pub fn mark(edit frame: Frame, track: Track, text: Str) {
  dot = tip(frame, track)
  frame.put(dot.x / 2, dot.y / 4, text, Style { ..track.style, bold: true, reverse: true })
}

fn margin(frame: Frame) -> (Int, Int) { (1 + frame.columns / 16, frame.rows / 12) }

// The middle of the cell that the island's airstrip is in.
fn place(frame: Frame, island: Island) -> Dot {
  (left, top) = margin(frame)
  column = left + island.east * max(0, frame.columns - left - label_columns) / width_km
  row = top + island.south * max(0, frame.rows - 2 * top - 1) / height_km
  Dot { x: column * 2 + 1, y: row * 4 + 2 }
}

fn tip(frame: Frame, track: Track) -> Dot {
  part_way(place(frame, track.from), place(frame, track.to), track.flown, track.length)
}

fn part_way(from: Dot, to: Dot, done: Int, total: Int) -> Dot {
  Dot { x: from.x + (to.x - from.x) * done / total, y: from.y + (to.y - from.y) * done / total }
}

fn line(from: Dot, to: Dot) -> List<Dot> {
  steps = max(1, max((to.x - from.x).abs(), (to.y - from.y).abs()))
  List.filled_by(steps + 1, step => part_way(from, to, step, steps))
}

// A blob of land, which lies west of the airstrip so that the name doesn't hide it.
fn outline(frame: Frame, island: Island) -> List<Dot> {
  middle = place(frame, island)
  radius = min(frame.columns / 20, frame.rows / 3)
  if radius < 2 { return [] }  // It would only look like a stray dot.

  var dots = List<Dot>()
  for y in -radius..=radius {
    for x in -2 * radius..=2 * radius {
      coast = radius * radius + (x * 7 + y * 13 + island.east).floor_mod(2 * radius + 1) - radius
      if x * x / 2 + y * y * 2 <= coast {
        dots.push(Dot { x: middle.x - radius + x, y: middle.y + y })
      }
    }
  }

  dots
}

fn paint(edit frame: Frame, dots: [Dot], style: Style) {
  var ink = Ink()
  for dot in dots {
    ink.get_or_insert((dot.x.floor_div(2), dot.y.floor_div(4)), 0) |= dot_bits[dot.y.floor_mod(
      4
    )][dot.x.floor_mod(2)]
  }

  for (column, row), bits in ink {
    glyph = Char.of(blank_braille + bits) else panic("every braille pattern is a character")
    frame.put(column, row, "{glyph}", style)
  }
}

fn draw_sea(edit frame: Frame) {
  for row in 0..frame.rows {
    for column in (row * row * 7 + 3) % 31..frame.columns by 31 { frame.put(column, row, "~", sea) }
  }
}

fn draw_name(edit frame: Frame, island: Island) {
  dot = place(frame, island)
  (column, row) = (dot.x / 2, dot.y / 4)
  symbol = if island.sells_fuel { "◆" } else if island.is_lit { "●" } else { "○" }
  frame.put(column, row, symbol, if island.sells_fuel { look.fuel } else { look.plain })
  frame.put(column + 1, row, island.title, look.plain)
  frame.put(column + 1, row, "{island.letter()}", Style { bold: true, underline: true })
}
