// The game's colors. They're the terminal's own, so they suit a light or a dark background, and
// nothing is told by color alone.
import extra/tui { Color, Run, Style }
import ./planes { Plane }

pub const plain = Style {}
pub const faint = Style { dim: true }
pub const strong = Style { bold: true }
pub const fuel = Style { color: :yellow }
pub const good = Style { color: :green }
pub const bad = Style { color: :red, bold: true }

pub table color(plane: Plane) -> Color {
  :pelican => :cyan
  :tern    => :magenta
}

pub fn livery(plane: Plane) -> Style { Style { color: color(plane) } }

pub fn run(text: Str, style: Style = plain) -> Run { Run { text, style } }
