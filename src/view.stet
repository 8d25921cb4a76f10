// What the screen shows.
import extra/tui { Frame }
import ./app { App, Crossing }
import ./board_view
import ./evening { Evening }
import ./forms { Form }
import ./paint { amber, bold, centered, cream, gray, green, ink, pink, red, slate }
import ./poem { Poem }
import ./timetable
import ./words { Word }

const margin = 4
const form_row = 1
const status_row = 17
const call_back_row = 20
const track_row = 22
const help_row = 23

pub fn has_room(size: (Int, Int)) -> Bool { size.0 >= paint.columns and size.1 >= paint.rows }

pub fn draw(state: App, size: (Int, Int)) -> Frame {
  // The frame fills the terminal, up to 1,000 each way.
  claim result.columns == size.0.clamp(0, 1000) and result.rows == size.1.clamp(0, 1000)

  // Whenever the keys work on the board, it's drawn.
  claim if state.is_in_play() and has_room(size) { board_view.draw called }

  var frame = paint.blank(size)
  if not has_room(size) {
    frame.put(0, 0, "The board needs {paint.columns} by {paint.rows}.", ink(cream))
    frame.put(0, 1, "Make room, or press q to quit.", ink(gray))
    return frame
  }

  var stage = paint.blank((paint.columns, paint.rows))
  match state.scene {
    :welcome => draw_welcome(edit stage, state.evening, state.skipped_words)
    :playing | :paused => draw_game(edit stage, state)
    :crossing(train) => draw_crossing(edit stage, state, train)
    :closing | :closing_paused => draw_closing(edit stage, state)
  }

  frame.put_frame((frame.columns - paint.columns) / 2, (frame.rows - paint.rows) / 2, stage)
  frame
}

const instructions = """
  The board has come loose. Run the brake along it with ← and →,
  and press Space to catch a flap, or to let it go again.

  Spell a word from the left, in any order, before the train wipes
  the row. Green capitals can still make a word. Enter sends one.
  Once an evening, u calls back the latest row for another try.
  The last row saves the poem, and then it's too late.
  """

fn scoring(form: Form) -> Text {
  if form is :free {
    return """
      Long words score most, and a rhyme within a verse scores double.
      Pink capitals lead to a rhyme.
      """
  }

  """
    Long words score most. Each letter needs a rhyme of its own: one
    word sets it, and new words answer it, for double. Pink capitals
    lead to an answer. Any other word, or a wiped row, breaks the
    form. Keep it to the end for a bonus of {form.bonus()}.
    """
}

fn draw_welcome(edit frame: Frame, game: Evening, skipped_words: Int) {
  board_view.draw_sign(edit frame, 0, "poems")
  centered(edit frame, 4, "N O W   D E P A R T I N G", bold(amber))
  for y, line in instructions.lines() { frame.put(margin, 6 + y, line, ink(cream)) }

  form = game.poem.form
  draw_forms(edit frame, 14, form)
  centered(
    edit frame,
    15,
    if form is :free { "Verses of four, with no scheme" } else { form.verses() },
    ink(amber),
  )
  for y, line in scoring(form).lines() { frame.put(margin, 17 + y, line, ink(cream)) }

  tonight = "Tonight: {form.line_count} trains and {game.list.size.with_noun("word", "words")}"
  centered(edit frame, 21, tonight, ink(gray))
  if skipped_words > 0 {
    left_out = "({skipped_words.with_commas()} left out, as too long or not A to Z)"
    centered(edit frame, 22, left_out, ink(gray))
  }

  centered(edit frame, 23, "Press Enter to begin, or q to quit", bold(green))
}

// The chosen form is in brackets, so that it shows without colors.
fn draw_forms(edit frame: Frame, y: Int, chosen: Form) {
  var text = "←→ choose a form: "
  frame.put(margin, y, text, ink(cream))
  for form in Form.all {
    name = if form == chosen { "[{form.name}]" } else { " {form.name} " }
    frame.put(
      margin + text.char_count(),
      y,
      name,
      if form == chosen { bold(amber) } else { ink(gray) },
    )
    text.add("{name} ")
  }
}

fn draw_game(edit frame: Frame, state: App) {
  require state.scene is :playing | :paused

  game = state.evening
  draw_header(edit frame, game.poem, game.train())
  draw_word_to_answer(edit frame, game)
  draw_verse(edit frame, game)
  board_view.draw(edit frame, game)
  if state.scene is :paused {
    centered(edit frame, status_row, "Held at a signal. Press p to go on.", bold(amber))
  } else {
    draw_status(edit frame, game)
  }

  draw_call_back(edit frame, state)
  draw_track(edit frame, game)
  help = "←→ move  Space catch/let go  Enter send  x clear  p pause  q quit"
  centered(edit frame, help_row, help, ink(gray))
}

fn draw_crossing(edit frame: Frame, state: App, train: Crossing) {
  require state.evening.train() > 0

  game = state.evening
  lines = game.poem.lines
  last = lines.size - 1
  draw_header(edit frame, game.poem, last)
  for index in game.poem.form.verse_start(last)..=last { draw_line(edit frame, game.poem, index) }

  cargo = if lines[last].word is some(word) { word.text.upper_ascii() } else { "" }
  board_view.draw_crossing(edit frame, train, cargo)
  if cargo.is_empty() {
    centered(edit frame, status_row, "The {poem.departure_time(last)} leaves empty.", bold(red))
  } else {
    news = "{cargo} is now departing. +{lines[last].points}"
    centered(edit frame, status_row, news, bold(green))
  }

  draw_call_back(edit frame, state)
}

fn draw_closing(edit frame: Frame, state: App) {
  finished = state.evening.poem
  text = finished.text() else "The last train has gone, and not a word was caught."
  lines = text.lines()
  height = lines.size + if finished.is_kept() { 1 } else { 0 }
  top = (help_row - height) / 2
  for y, line in lines {
    centered(edit frame, top + y, line, if y == 0 { bold(amber) } else { ink(cream) })
  }

  if finished.is_kept() {
    bonus = "That includes a bonus of {finished.form.bonus()} for keeping the form."
    centered(edit frame, top + lines.size, bonus, bold(amber))
  }

  // A sonnet leaves no room for a blank row above the help.
  save_row = max(help_row - 2, top + height)
  match state.save {
    :not_due => {}
    :waiting(_) => centered(edit frame, save_row, "Saving the poem...", ink(gray))
    :saved => centered(edit frame, save_row, "The poem is saved.", bold(green))
    :failed(_) => {
      centered(edit frame, save_row, "The poem isn't saved yet. Leaving tries again.", bold(red))
    }
  }

  centered(edit frame, help_row, closing_help(state), ink(gray))
}

fn closing_help(state: App) -> Text {
  help = "All change, please. Press q to leave."
  if not state.can_call_back() { return help }

  // Nothing else on this screen shows a pause, in which u does nothing.
  keys = if state.scene is :closing_paused { "p, then u," } else { "u" }
  "{help} Or {keys} to call back."
}

fn draw_call_back(edit frame: Frame, state: App) {
  game = state.evening
  (text, color) = if not game.has_call_back {
    ("Your call-back (u) is used.", gray)
  } else if game.is_over() and not state.can_call_back() {
    ("It's too late for your call-back (u).", gray)
  } else if game.train() == game.poem.form.line_count - 1 {
    ("You have your call-back (u), until the last row saves the poem.", cream)
  } else {
    ("You have your call-back (u).", cream)
  }

  centered(edit frame, call_back_row, text, ink(color))
}

fn draw_header(edit frame: Frame, so_far: Poem, train: Size) {
  frame.put(margin, 0, "POEMS NOW DEPARTING", bold(amber))
  progress = "Train {train + 1} of {so_far.form.line_count}   Score {so_far.score()}"
  right_aligned(edit frame, 0, progress, ink(cream))
  if so_far.form is :free { return }
  state = if so_far.is_broken() { "broken" } else if so_far.is_kept() { "kept" } else { "unbroken" }
  color = if so_far.is_broken() { red } else { green }
  frame.put(margin, form_row, "The {so_far.form.name} is {state}.", ink(color))
}

fn right_aligned(edit frame: Frame, y: Int, text: Str, style: tui.Style) {
  frame.put(paint.columns - margin - 1 - text.size, y, text, style)
}

fn draw_word_to_answer(edit frame: Frame, game: Evening) {
  setter = game.poem.word_to_answer() else return
  name = setter.text.upper_ascii()
  if game.outlook.answers_to_line == 0 {
    right_aligned(edit frame, form_row, "No answer to {name} is left.", bold(red))
  } else {
    right_aligned(edit frame, form_row, "Rhyme with {name}.", bold(amber))
  }
}

fn verse_row(form: Form, line: Size) -> Int { 2 + line % form.verse_size }

fn draw_scheme_letter(edit frame: Frame, form: Form, line: Size) {
  letter = form.letter(line) else return
  frame.put(margin - 2, verse_row(form, line), "{Char(letter)}", bold(amber))
}

fn draw_line(edit frame: Frame, so_far: Poem, index: Size) {
  require index < so_far.lines.size

  line = so_far.lines[index]
  y = verse_row(so_far.form, index)
  draw_scheme_letter(edit frame, so_far.form, index)
  frame.put(margin, y, "{poem.departure_time(index)}  {line.text()}", ink(gray))
  points = if line.word is none { "wiped" } else { "+{line.points}" }
  right_aligned(edit frame, y, points, ink(gray))
}

// The verse so far, and then the line that's being caught.
fn draw_verse(edit frame: Frame, game: Evening) {
  require not game.is_over()

  verse = game.poem.verse()
  for index in game.train() - verse.size..game.train() { draw_line(edit frame, game.poem, index) }

  opening = "{poem.departure_time(game.train())}  {game.announcement()} "
  caught = game.row.stops().map(stop => {
    if stop is some(letter) { "{Char(letter.upper_ascii())}" } else { "·" }
  })

  y = verse_row(game.poem.form, game.train())
  draw_scheme_letter(edit frame, game.poem.form, game.train())
  frame.put(margin, y, opening, ink(cream))
  frame.put(margin + opening.size, y, caught.join(""), bold(amber))
}

fn draw_status(edit frame: Frame, game: Evening) {
  if game.outlook.spelled is some(word) {
    draw_finished_word(edit frame, game, word)
  } else if game.outlook.fit_count == 0 {
    centered(
      edit frame,
      status_row,
      "No word fits. Space lets a flap go, and x lets them all go.",
      bold(red),
    )
  } else {
    centered(
      edit frame,
      status_row,
      game.outlook.fit_count.with_noun("word fits", "words fit"),
      ink(gray),
    )
  }

  draw_ideas(edit frame, status_row + 1, "Rhymes:", game.outlook.doubling_ideas, pink)
  draw_ideas(edit frame, status_row + 2, " Ideas:", game.outlook.other_ideas, cream)
}

fn draw_finished_word(edit frame: Frame, game: Evening, word: Word) {
  role = game.poem.role_of(word)
  effect = match role {
    :plain => ""
    :answers if game.poem.form is :free => ", and it rhymes"
    :answers => " answers the rhyme"
    :sets => " sets a rhyme"
    :breaks => " breaks the form"
  }

  text = "{word.text.upper_ascii()}{effect}! Enter sends it for {game.poem.points_for(word)}."
  centered(edit frame, status_row, text, bold(if role is :breaks { red } else { green }))

  // This row is free, since a line whose rhyme isn't set has no doubling ideas.
  if game.outlook.answers_to_spelled is some(count) {
    answers = if count == 0 { "No word" } else { count.with_noun("word", "words") }
    color = if count == 0 { red } else { cream }
    centered(edit frame, status_row + 1, "{answers} could answer it.", ink(color))
  }
}

// Shows as many of the words as there's room for.
fn draw_ideas(edit frame: Frame, y: Int, label: Str, ideas: [Text], color: tui.Color) {
  if ideas.is_empty() { return }
  frame.put(margin, y, label, ink(gray))
  var left = margin + label.size + 1
  for idea in ideas {
    if left + idea.size >= paint.columns - margin { return }
    frame.put(left, y, idea, ink(color))
    left += idea.size + 2
  }
}

// The train creeps toward the signal, and wipes the row when it gets there.
fn draw_track(edit frame: Frame, game: Evening) {
  require not game.is_over()

  signal = paint.columns - margin - 2
  nose = margin + (signal - margin) * game.ticks_waited / timetable.ticks_for(game.train())
  is_close = game.ticks_left() < timetable.warning_ticks
  frame.put(0, track_row, "═".repeat(paint.columns), ink(slate))
  for y, line in ["▗▄▄▄▖▗▄▄▄▖▗█▄▄▟▖", "▝o▀o▘▝o▀o▘▝O▀oo◣"] {
    frame.put(
      nose - line.char_count(),
      track_row - 1 + y,
      line,
      ink(if is_close { red } else { amber }),
    )
  }

  frame.put(signal, track_row - 1, "●", bold(if is_close { red } else { green }))
  frame.put(signal, track_row, "╩", ink(gray))
}
