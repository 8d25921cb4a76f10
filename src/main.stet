// departing
//
// Poems Now Departing, a word game on a departure board.
must only panic explicitly

import cli
import io
import screen_io { ScreenIo }
import terminal
import extra/tui
import ./app { App }
import ./book
import ./evening { Evening }
import ./forms { Form }
import ./play
import ./row
import ./view
import ./words { WordList }

// Catch the flaps of a departure board on letters that make words.
data Options {
  words: cli.File?,     // play with this list of words in place of the built-in one
  poems: cli.File?,     // add the poem to this file in place of poems.txt
  form: Form = :free,   // the kind of poem to aim at
  pace: Pace = :local,  // how fast the flaps and the trains run
  seed: u64?,           // the same number gives the same evening
}

Options is cli.Cli {
  words as "--words FILE",
  poems as "--poems FILE",
  form as "--form",
  pace as "--pace",
  seed as "--seed N"
}

pub table Pace | tick: Duration {
  sleeper      | 40ms
  local        | 25ms
  express      | 16ms
}

type Failure { message: LogLine }

// How long the program has to finish after a signal such as SIGTERM.
const time_to_stop = 10s

// No file is ever changed except by adding to its end, so an earlier poem can't be overwritten. The
// last two of these only open a file, and nothing may write through what they return.
claim never uses files except [files.read, io.append_lines, io.open_appender, io.open_to_write]

// Whatever size the terminal reports, no frame has over a million cells.
claim before tui.Frame.new(size) { size.0 <= 1000 and size.1 <= 1000 }

fn unusable_poems(e: io.Error) -> Failure {
  Failure { message: "can't add to the file of poems: {e}. Choose another file with --poems" }
}

fn read_words(path: Path, poems: Path) -> WordList {
  bytes = io.read(path) catch e { fail Failure { message: "can't read the word list: {e}" } }
  is_poem_file = io.is_same_file(path, poems) catch e { fail unusable_poems(e) }
  if is_poem_file {
    fail Failure {
      message: "the poem would be saved in the word list, so choose another file with --poems",
    }
  }

  list = words.parse(bytes) catch bad {
    fail Failure { message: "line {bad.number} of the word list {bad.fault.message}" }
  }

  if list.words.is_empty() {
    fail Failure { message: "the word list has no word of 1 to {row.width} letters from A to Z" }
  }

  list
}

// No more can be added to the poem, and all of it is in the file.
spec fn is_saved(game: Evening) -> Bool {
  game.is_over() and game.poem.text() is some(text) and book.save(text: text) returned _
}

fn end_evening(edit state: App, poems: Path) {
  // A finished word that's still on the board goes into the poem, and then all of that is saved.
  claim if (old state.evening).has_word_to_send() {
    evening.has_departed(old state.evening, state.evening)
  } else {
    identical(state.evening.poem, old state.evening.poem)
  }

  claim if succeeds and old state.save is not :saved and state.evening.poem.text() is some(text) {
    book.save(text: text) returned _
  }

  state.send()
  if state.save is :saved { return }
  text = state.evening.poem.text() else return
  if state.save is :failed(e) and book.was_left_behind(poems, text, e) { fail e }
  book.save(poems, text, book.lock_wait)
}

// Plays the evening, sees that its poem is saved, and prints it. Returns the exit code.
fn play_on_screen(edit state: App, tick: Duration, poems: Path) -> u8 {
  var save_error: io.Error? = none
  (exit_code, received) = terminal.full_screen(time_to_stop, screen => {
    ending = with ScreenIo = screen.io() { play.run(edit state, tick, poems) }
    end_evening(edit state, poems) catch e { save_error = e }

    ending.exit_code
  }) catch e {
    (io.report(1, "departing: can't use the terminal: {e}"), none)
  }

  // If a signal stopped the program, it exits by that signal once main has returned.
  if save_error is none and received is some(signal) { Signals.exit_with_signal(signal) }
  text = state.evening.poem.text()
  if text is some(poem) { Console.print(poem) }
  if save_error is some(e) {
    return io.report(1, "departing: can't save the poem, so it's only printed above: {e}")
  }

  if text is not none { Console.print("Saved in {poems.display()}") }
  exit_code
}

fn main() -> u8 {
  // However the game ends, the poem is saved, and only once.
  claim after play.run(_, _, _) returned _ { end_evening called }
  claim before end_evening(ended, _) {
    if ended.save is :saved { is_saved(ended.evening) }
  }

  claim before io.append_lines(_, _, _, _) { io.append_lines never returned _ }

  // The screen is told that the poem is saved exactly when it is.
  claim before view.draw(shown, _) {
    if shown.save is :saved { is_saved(shown.evening) } else { io.append_lines never returned _ }
  }

  // The save of a finished poem begins before the next frame, so it waits for no key or terminal.
  claim before view.draw(shown, _) {
    if shown.evening.is_over() and shown.evening.poem.text() is some(text) {
      book.save(text: text) called
    }
  }

  // Giving the screen back can block for good, and after that a signal kills the program outright.
  claim before io.append_lines(_, _, _, _) { terminal.full_screen never returned _ }

  // Waiting for the file leaves time to print the poem, even after a signal.
  claim before io.append_lines(_, _, _, wait) { wait <= time_to_stop / 2 }

  // A poem that wasn't saved always gives exit code 1, which exiting by a signal would hide.
  claim if end_evening failed _ { result == 1 and Signals.exit_with_signal never called }

  options = cli.read<Options>("departing") catch e { return cli.report(e) }
  poems: Path = if options.poems is some(file) { file.path() } else { "poems.txt" }
  list = (if options.words is some(file) {
    read_words(file.path(), poems)
  } else {
    words.built_in()
  }) catch e {
    return io.report(2, "departing: {e.message}")
  }

  book.check(poems) catch e {
    return io.report(2, "departing: {unusable_poems(e).message}")
  }

  seed = options.seed else Random.bytes(8).load_le64(0)
  var state = App(Evening(list.words, seed, options.form), list.skipped)
  play_on_screen(edit state, options.pace.tick, poems)
}
