// The station's colors, and the space that the game is drawn in.
import extra/tui { Color, Frame, Style }

pub const columns = 72
pub const rows = 24

// A terminal may report any size, and each cell of a frame takes memory.
const max_side = 1000

// The game paints its own background, so that it looks the same on a light terminal.
const night: Color = :rgb(14, 16, 24)
pub const slate: Color = :rgb(44, 48, 60)
pub const gray: Color = :rgb(128, 132, 146)
pub const cream: Color = :rgb(236, 230, 214)
pub const amber: Color = :rgb(255, 190, 60)
pub const green: Color = :rgb(110, 230, 130)
pub const pink: Color = :rgb(255, 130, 220)
pub const red: Color = :rgb(240, 90, 80)

pub fn ink(color: Color) -> Style { Style { color, background: night } }
pub fn bold(color: Color) -> Style { Style { color, background: night, bold: true } }

pub fn blank(size: (Int, Int)) -> Frame {
  var frame = Frame((min(size.0, max_side), min(size.1, max_side)))
  spaces = " ".repeat(frame.columns)
  for y in 0..frame.rows { frame.put(0, y, spaces, ink(cream)) }
  frame
}

pub fn centered(edit frame: Frame, y: Int, text: Str, style: Style) {
  frame.put(max(frame.columns - text.char_count(), 0) / 2, y, text, style)
}
