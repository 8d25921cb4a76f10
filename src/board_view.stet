// Draws the flaps, the letters that are coming up on each, and the brake.
import extra/tui { Frame, Style }
import ./evening { Evening }
import ./font
import ./paint { amber, bold, cream, gray, green, ink, red, slate }
import ./row { Column, Flap, Letter, next_letter }

const letters_ahead = 4
const flap_width = 7
const flap_top = 11

fn left_edge(column: Column) -> Int { 4 + column * (flap_width + 1) }

pub fn draw(edit frame: Frame, game: Evening) {
  for column, flap in game.row.flaps {
    draw_flap(edit frame, column, flap.letter, flap_style(game, column, flap))
    if not flap.is_stopped { draw_coming(edit frame, game, column, flap.letter) }
  }

  brake = game.row.brake
  under_brake = small_letter(game, brake, game.row.flaps[brake].letter)
  frame.put(left_edge(brake) - 1, flap_top + 4, "╚══╡{under_brake}╞══╝", bold(cream))
  for y in flap_top..flap_top + 4 {
    frame.put(left_edge(brake) - 1, y, "║", bold(cream))
    frame.put(left_edge(brake) + flap_width, y, "║", bold(cream))
  }
}

fn letter_style(game: Evening, column: Column, letter: Letter) -> Style {
  if game.useful.has(column, letter) { bold(green) } else { Style { ..ink(gray), dim: true } }
}

fn flap_style(game: Evening, column: Column, flap: Flap) -> Style {
  if not flap.is_stopped {
    return Style { ..letter_style(game, column, flap.letter), background: slate }
  }

  Style { ..ink(if game.useful.has(column, flap.letter) { amber } else { red }), reverse: true }
}

// A lit letter is also a capital, so that the game can be played without colors.
fn small_letter(game: Evening, column: Column, letter: Letter) -> Char {
  Char(if game.useful.has(column, letter) { letter.upper_ascii() } else { letter })
}

fn draw_flap(edit frame: Frame, column: Column, letter: Letter, style: Style) {
  face = if style.reverse { style.color } else { style.background }
  frame.put(left_edge(column), flap_top, "▄".repeat(flap_width), ink(face))
  for y, line in font.glyph(letter) {
    frame.put(left_edge(column), flap_top + 1 + y, " {line} ", style)
  }
}

// The letters fall toward the flap, so the next one is the lowest.
fn draw_coming(edit frame: Frame, game: Evening, column: Column, shown: Letter) {
  var letter = shown
  for distance in 1..=letters_ahead {
    letter = next_letter(letter)
    text = "{small_letter(game, column, letter)}"
    frame.put(left_edge(column) + 3, flap_top - distance, text, letter_style(game, column, letter))
  }
}
