// Draws the flaps, the letters that are coming up on each, and the brake.
import extra/tui { Frame, Style }
import ./app { Crossing, crossing_ticks }
import ./evening { Evening }
import ./font
import ./hints
import ./paint { amber, bold, cream, gray, green, ink, pink, red, slate }
import ./poem
import ./row { Column, Flap, Letter, next_letter }
import ./words { Spelling, Word }

const letters_ahead = 4
const flap_width = 7
const flap_top = 11

const alphabet: List<Letter> = List.filled_by(26, at => Letter('a' + at))

const unlit = Style { ..ink(gray), dim: true }
const unlit_flap = Style { ..unlit, background: slate }
const caught_flap = Style { ..ink(amber), reverse: true }
const dead_end_flap = Style { ..caught_flap, color: red }

fn left_edge(column: Column) -> Int { 4 + column * (flap_width + 1) }

pub fn draw(edit frame: Frame, game: Evening) {
  for column, flap in game.row.flaps {
    draw_flap(edit frame, left_edge(column), flap_top, flap.letter, flap_style(game, column, flap))
    if not flap.is_stopped {
      draw_coming(edit frame, game, column, flap.letter)
      draw_choices(edit frame, game, column)
    }
  }

  brake = game.row.brake
  under_brake = small_letter(game, brake, game.row.flaps[brake].letter)
  frame.put(left_edge(brake) - 1, flap_top + 4, "╚══╡{under_brake}╞══╝", bold(cream))
  for y in flap_top..flap_top + 4 {
    frame.put(left_edge(brake) - 1, y, "║", bold(cream))
    frame.put(left_edge(brake) + flap_width, y, "║", bold(cream))
  }
}

// The word fits this letter, and every letter that's stopped.
spec fn leads_to(word: Word, game: Evening, column: Column, letter: Letter) -> Bool {
  hints.has_letter(word.text, column, letter) and hints.agrees_with(word.text, game.row.stops())
}

spec fn makes_word(game: Evening, column: Column, letter: Letter) -> Bool {
  any word in game.list { leads_to(word, game, column, letter) }
}

spec fn makes_double(game: Evening, column: Column, letter: Letter) -> Bool {
  any word in game.list {
    leads_to(word, game, column, letter) and poem.doubles(game.poem, word)
  }
}

fn letter_style(game: Evening, column: Column, letter: Letter) -> Style {
  // Pink leads to a word that doubles, green only to other words, and gray to nothing.
  claim (result.color == pink) == makes_double(game, column, letter)
  claim (result.color == green)
    == (makes_word(game, column, letter) and not makes_double(game, column, letter))
  claim (result.color == gray) == not makes_word(game, column, letter)

  if not game.outlook.useful.has(column, letter) { return unlit }
  bold(if game.outlook.doubling.has(column, letter) { pink } else { green })
}

fn flap_style(game: Evening, column: Column, flap: Flap) -> Style {
  // Only a stopped flap is filled in, with red if no word fits.
  claim result.reverse == flap.is_stopped
  claim if flap.is_stopped {
    result.color == if makes_word(game, column, flap.letter) { amber } else { red }
  } else {
    result.color == letter_style(game, column, flap.letter).color
  }

  if not flap.is_stopped {
    return Style { ..letter_style(game, column, flap.letter), background: slate }
  }

  if game.outlook.useful.has(column, flap.letter) { caught_flap } else { dead_end_flap }
}

// A lit letter is also a capital, so that the game can be played without colors.
fn small_letter(game: Evening, column: Column, letter: Letter) -> Char {
  claim Int(result) == letter - 'a' + if makes_word(game, column, letter) { 'A' } else { 'a' }

  Char(if game.outlook.useful.has(column, letter) { letter.upper_ascii() } else { letter })
}

fn draw_flap(edit frame: Frame, left: Int, top: Size, letter: Letter, style: Style) {
  face = if style.reverse { style.color } else { style.background }
  frame.put(left, top, "▄".repeat(flap_width), ink(face))
  for y, line in font.glyph(letter) { frame.put(left, top + 1 + y, " {line} ", style) }
}

// The letters fall toward the flap, so the next one is the lowest.
fn draw_coming(edit frame: Frame, game: Evening, column: Column, shown: Letter) {
  var letter = shown
  for distance in 1..=letters_ahead {
    letter = next_letter(letter)
    text = "{small_letter(game, column, letter)}"
    frame.put(left_edge(column) + 3, flap_top - distance, text, letter_style(game, column, letter))
  }
}

// Lists a column's useful letters below it, once there are few enough.
fn draw_choices(edit frame: Frame, game: Evening, column: Column) {
  choices = alphabet.filter(letter => game.outlook.useful.has(column, letter))
  if choices.size > flap_width { return }
  left = left_edge(column) + (flap_width - choices.size) / 2
  for at, letter in choices {
    text = "{small_letter(game, column, letter)}"
    frame.put(left + at, flap_top + 5, text, letter_style(game, column, letter))
  }
}

// Shows a word on flaps, in the middle of the frame.
pub fn draw_sign(edit frame: Frame, top: Size, text: Spelling) {
  left = (frame.columns - text.size * (flap_width + 1)) / 2
  for at, letter in text.bytes {
    draw_flap(edit frame, left + at * (flap_width + 1), top, letter, caught_flap)
  }
}

const carriage_width = 2 * row.width + 3
const engine_width = 13

const engine: List<Text> = [
  " ▄▄▄▄▄    ▄▄ ",
  " █▀▀██▄▄▄▄██▄",
  "▄████████████",
  " (O)(O) o o ◣",
]

// The train runs over the flaps with `cargo` in its carriage, and lets go of those that it passes.
pub fn draw_crossing(edit frame: Frame, train: Crossing, cargo: Str) {
  window = cargo.chars.map(letter => "{letter} ").join("").pad_end(2 * row.width)
  length = carriage_width + engine_width
  tail = (paint.columns + length) * train.ticks / crossing_ticks - length
  stopped = if train.has_fit { caught_flap } else { dead_end_flap }
  for column, flap in train.row.flaps {
    style = if flap.is_stopped and left_edge(column) > tail { stopped } else { unlit_flap }
    draw_flap(edit frame, left_edge(column), flap_top, flap.letter, style)
  }

  edge = "▄".repeat(window.size + 1)
  carriage = ["▄{edge}▄", "█ {window}█", "█{edge}█", " o o{" ".repeat(window.size - 5)}o o "]
  for y, part in engine {
    frame.put(tail, flap_top + y, carriage[y] + part, ink(cream))
  }

  frame.put(tail + 2, flap_top + 1, window, bold(amber))
}
