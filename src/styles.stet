// The game's colors. Whatever a color says, a shape or a letter says too.
import extra/tui { Color, Style }
import ./valley { Tool }

pub const plain = Style {}
pub const faint = Style { dim: true }
pub const strong = Style { bold: true }
pub const clean = Style { color: :green }
pub const blight = Style { color: :red, bold: true }
pub const lab_clean = Style { color: :green, bold: true, reverse: true }
pub const lab_positive = Style { color: :red, bold: true, reverse: true }
pub const attention = Style { color: :yellow, bold: true }

pub table tool_color(tool: Tool) -> Color {
  :shears  => :cyan
  :sprayer => :magenta
  :bins    => :yellow
  :ladder  => :numbered(12)
  :cart    => :green
}
