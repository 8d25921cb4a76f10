// What the screen shows.
import extra/tui { Frame }
import ./app { App }
import ./board_view
import ./evening { Evening }
import ./paint { amber, bold, centered, cream, gray, green, ink, red, slate }
import ./poem { Line }
import ./timetable { train_count }

const margin = 4
const status_row = 17
const track_row = 22
const help_row = 23

pub fn draw(state: App, size: (Int, Int)) -> Frame {
  var stage = paint.blank((paint.columns, paint.rows))
  if not state.evening.is_over() { draw_game(edit stage, state.evening) }

  var frame = paint.blank(size)
  left = max(frame.columns - paint.columns, 0) / 2
  frame.put_frame(left, max(frame.rows - paint.rows, 0) / 2, stage)
  frame
}

fn draw_game(edit frame: Frame, game: Evening) {
  draw_header(edit frame, game.train(), game.poem.score())
  draw_verse(edit frame, game)
  board_view.draw(edit frame, game)
  draw_status(edit frame, game)
  draw_track(edit frame, game)
  centered(
    edit frame,
    help_row,
    "←→ move  Space catch/let go  Enter send  x clear  q quit",
    ink(gray),
  )
}

fn draw_header(edit frame: Frame, train: Size, score: Int) {
  frame.put(margin, 0, "POEMS NOW DEPARTING", bold(amber))
  progress = "Train {train + 1} of {train_count}   Score {score}"
  frame.put(paint.columns - margin - 1 - progress.size, 0, progress, ink(cream))
}

fn draw_line(edit frame: Frame, index: Size, line: Line) {
  y = 2 + index % poem.verse_size
  frame.put(margin, y, "{poem.departure_time(index)}  {line.text()}", ink(gray))
  points = if line.word is none { "wiped" } else { "+{line.points}" }
  frame.put(paint.columns - margin - 1 - points.size, y, points, ink(gray))
}

// The verse so far, and then the line that's being caught.
fn draw_verse(edit frame: Frame, game: Evening) {
  verse = game.poem.verse()
  for at, line in verse { draw_line(edit frame, game.train() - verse.size + at, line) }

  opening = "{poem.departure_time(game.train())}  {game.announcement()} "
  caught = game.row.stops().map(stop => {
    if stop is some(letter) { "{Char(letter.upper_ascii())}" } else { "·" }
  })

  frame.put(margin, 2 + verse.size, opening, ink(cream))
  frame.put(margin + opening.size, 2 + verse.size, caught.join(""), bold(amber))
}

fn draw_status(edit frame: Frame, game: Evening) {
  if game.spelled is some(word) {
    rhyme = if game.poem.would_rhyme(word) { ", and it rhymes" } else { "" }
    text = "{word.text.upper_ascii()}{rhyme}! Enter sends it for {game.poem.points_for(word)}."
    centered(edit frame, status_row, text, bold(green))
  }
}

// The train creeps toward the signal, and wipes the row when it gets there.
fn draw_track(edit frame: Frame, game: Evening) {
  signal = paint.columns - margin - 2
  nose = margin + (signal - margin) * game.ticks_waited / timetable.ticks_for(game.train())
  is_close = game.ticks_left() < timetable.warning_ticks
  frame.put(0, track_row, "═".repeat(paint.columns), ink(slate))
  for y, line in ["▗▄▄▄▖▗▄▄▄▖▗█▄▄▟▖", "▝o▀o▘▝o▀o▘▝O▀oo◣"] {
    frame.put(
      nose - line.char_count(),
      track_row - 1 + y,
      line,
      ink(if is_close { red } else { amber }),
    )
  }

  frame.put(signal, track_row - 1, "●", bold(if is_close { red } else { green }))
  frame.put(signal, track_row, "╩", ink(gray))
}
