import ./evening { catch_letters, evening_with }
import ./reading { Cell, cells, letter_on_flap }
import ./samples { rhyming_list }

fn board(game: Evening) -> Frame {
  var frame = paint.blank((72, 24))
  draw(edit frame, game)
  frame
}

const doubling_words = "june soon spoon tune balloon macaroon"
const other_words = "a cab moon sea star zebra quiz platform"

// The poem has "moon" in it, so the board has pink letters as well as green.
fn after_moon() -> Evening {
  var game = evening_with("oon: {doubling_words}\n{other_words}")
  catch_letters(edit game, "moon")
  game.send()
  game
}

fn expected_color(caught: Str, column: Int, letter: u8) -> tui.Color {
  fitting = "{doubling_words} {other_words}".words().filter(word => {
    word.get(column) == letter
      and List
        .filled_by(caught.size, at => at)
        .all(at => caught[at] == '.' or word.get(at) == caught[at])
  })

  if fitting.any(word => doubling_words.words().has(word)) { return pink }
  if fitting.is_empty() { gray } else { green }
}

fn expect_letter(cell: Cell, letter: u8, color: tui.Color) {
  expect cell.symbol == Char(if color == gray { letter } else { letter.upper_ascii() })
  expect cell.style.color == color
}

const two_laps = "abcdefghijklmnopqrstuvwxyzabcdefghijklmnopqrstuvwxyz"

// Checks a spinning flap's color, the letters above it and the choices below it.
fn expect_spinning(grid: [List<Cell>], caught: Str, column: Int, shown: u8) {
  middle = 7 + 8 * column
  expect grid[13][middle].style.color == expected_color(caught, column, shown)
  for distance in 1..=4 {
    letter = two_laps[shown - 'a' + distance]
    expect_letter(grid[11 - distance][middle], letter, expected_color(caught, column, letter))
  }

  useful = two_laps[..26].bytes.filter(letter => expected_color(caught, column, letter) != gray)
  listed = grid[16][middle - 3..middle + 4].filter(cell => cell.symbol != ' ')
  expect listed.size == if useful.size > 7 { 0 } else { useful.size }
  for at, cell in listed {
    expect_letter(cell, useful[at], expected_color(caught, column, useful[at]))
  }
}

fn expect_stopped(grid: [List<Cell>], caught: Str, column: Int, shown: u8) {
  middle = 7 + 8 * column
  is_dead_end = expected_color(caught, column, shown) == gray
  expect shown == caught[column]
  expect grid[13][middle].style.color == if is_dead_end { red } else { amber }
  expect [7, 8, 9, 10, 16].all(y => grid[y][middle].symbol == ' ')
}

test "every column shows its own letters in their colors, all the way round the alphabet" {
  caught = each("........", "s.......", "..o.....", "...e....", ".......m", "soon....", "sz......")
  var game = after_moon()
  catch_letters(edit game, caught)

  // No flap turns twice in 9 ticks, and the slowest has been round after 47 such looks.
  for _ in 0..47 {
    for _ in 0..9 { game.tick() }
    frame = board(game)
    (text, grid) = (frame.text(), cells(frame))
    for column, stop in caught.bytes {
      shown = letter_on_flap(text, column)
      if stop == '.' {
        expect_spinning(grid, caught, column, shown)
      } else {
        expect_stopped(grid, caught, column, shown)
      }
    }
  }
}

test "in a form, only the letters of an answer are pink" {
  var game = evening_with(rhyming_list, form: :terza)
  for word in ["moon", "night", "june"] {
    catch_letters(edit game, word)
    game.send()
  }

  (color, letters) = each((pink, "kl"), (green, "bcfgjmnorst"))
  expect alphabet
      .filter(letter => letter_style(game, 0, letter).color == color)
      .map(letter => Char(letter))
    == letters.char_list()
}

fn places_of(symbol: Char, line: [Cell]) -> List<Int> {
  List.filled_by(line.size, x => Int(x)).filter(x => line[x].symbol == symbol)
}

test "the flap that's caught is the one that the brake is drawn around" {
  column = each(0..8)
  var game = after_moon()
  for _ in 0..column { game.move_right() }
  before = cells(board(game))
  middle = 7 + 8 * column
  for y in 11..15 { expect places_of('║', before[y]) == [middle - 4, middle + 4] }
  expect places_of('╡', before[15]) == [middle - 1]

  seen = letter_on_flap(board(game).text(), column)
  is_useful = expected_color("", column, seen) != gray
  expect before[15][middle].symbol == Char(if is_useful { seen.upper_ascii() } else { seen })

  game.pull_brake()
  for _ in 0..20 { game.tick() }
  after = cells(board(game))
  expect letter_on_flap(board(game).text(), column) == seen
  for other in 0..8 {
    expect after[13][7 + 8 * other].style.reverse == (other == column)
  }
}

// The other tests read flaps by the font, so they wouldn't notice if two of its letters were
// swapped.
test "the large letters look like the alphabet" {
  var frame = Frame((56, 16))
  for line, letters in ["abcdefg", "hijklmn", "opqrstu", "vwxyz"] {
    draw_sign(edit frame, 4 * line, letters)
  }

  expect frame.text() == """
    ▄▄▄▄▄▄▄ ▄▄▄▄▄▄▄ ▄▄▄▄▄▄▄ ▄▄▄▄▄▄▄ ▄▄▄▄▄▄▄ ▄▄▄▄▄▄▄ ▄▄▄▄▄▄▄
     ▄▀▀▀▄   █▀▀▀▄   ▄▀▀▀▀   █▀▀▀▄   █▀▀▀▀   █▀▀▀▀   ▄▀▀▀▀
     █▀▀▀█   █▀▀▀▄   █       █   █   █▀▀▀    █▀▀▀    █  ▀█
     ▀   ▀   ▀▀▀▀     ▀▀▀▀   ▀▀▀▀    ▀▀▀▀▀   ▀        ▀▀▀▀
    ▄▄▄▄▄▄▄ ▄▄▄▄▄▄▄ ▄▄▄▄▄▄▄ ▄▄▄▄▄▄▄ ▄▄▄▄▄▄▄ ▄▄▄▄▄▄▄ ▄▄▄▄▄▄▄
     █   █    ▀█▀        █   █  ▄▀   █       █▄ ▄█   █▄  █
     █▀▀▀█     █     ▄   █   █▀▀▄    █       █ ▀ █   █ ▀▄█
     ▀   ▀    ▀▀▀     ▀▀▀    ▀   ▀   ▀▀▀▀▀   ▀   ▀   ▀   ▀
    ▄▄▄▄▄▄▄ ▄▄▄▄▄▄▄ ▄▄▄▄▄▄▄ ▄▄▄▄▄▄▄ ▄▄▄▄▄▄▄ ▄▄▄▄▄▄▄ ▄▄▄▄▄▄▄
     ▄▀▀▀▄   █▀▀▀▄   ▄▀▀▀▄   █▀▀▀▄   ▄▀▀▀▀   ▀▀█▀▀   █   █
     █   █   █▀▀▀    █ ▀▄▀   █▀▀█     ▀▀▀▄     █     █   █
      ▀▀▀    ▀        ▀▀ ▀   ▀   ▀   ▀▀▀▀      ▀      ▀▀▀
            ▄▄▄▄▄▄▄ ▄▄▄▄▄▄▄ ▄▄▄▄▄▄▄ ▄▄▄▄▄▄▄ ▄▄▄▄▄▄▄
             █   █   █   █   ▀▄ ▄▀   ▀▄ ▄▀   ▀▀▀█▀
             ▀▄ ▄▀   █▄▀▄█    ▄▀▄      █      ▄▀
               ▀     ▀   ▀   ▀   ▀     ▀     ▀▀▀▀▀
    """
}
