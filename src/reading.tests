// Reads the screen as a player would.
import extra/tui { Frame, Style }
import ./font
import ./row { Letter }

pub data Cell { symbol: Char, style: Style }

pub fn cells(frame: Frame) -> List<List<Cell>> {
  frame.runs().map(line => {
    line.flat_map(run => run.text.chars.map(symbol => Cell { symbol, style: run.style }))
  })
}

// Reads the large letter on a flap.
pub fn letter_on_flap(text: Str, column: Int) -> Letter {
  drawn = text.lines()[12..15].map(line => copy line.pad_end(72).char_list()[5 + 8 * column..][..5])
  for letter in u8('a')..='z' {
    if font.glyph(letter).map(line => line.char_list()) == drawn { return letter }
  }

  panic("flap {column} shows no letter")
}

// Reads whether a flap is lit, or caught.
pub fn flap_style(frame: Frame, column: Int) -> Style {
  var left = 0
  for run in frame.runs()[12] {
    left += run.text.char_count()
    if left > 5 + 8 * column { return run.style }
  }

  panic("flap {column} isn't drawn")
}
