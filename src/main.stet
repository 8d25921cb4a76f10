// departing
//
// Poems Now Departing, a word game on a departure board.
import cli
import io
import screen_io { ScreenIo }
import terminal
import ./app { App }
import ./evening { Evening }
import ./play
import ./row
import ./words { WordList }

// Catch the flaps of a departure board on letters that make words.
data Options {
  words: cli.File?,     // play with this list of words in place of the built-in one
  pace: Pace = :local,  // how fast the flaps and the trains run
  seed: u64?,           // the same number gives the same evening
}

Options is cli.Cli {
  words as "--words FILE", pace as "--pace", seed as "--seed N"
}

table Pace | tick: Duration {
  sleeper  | 40ms
  local    | 25ms
  express  | 16ms
}

type Failure { message: LogLine }

// How long the program has to finish after a signal such as SIGTERM.
const time_to_stop = 5s

fn read_words(path: Path) -> WordList {
  bytes = io.read(path) catch e { fail Failure { message: "can't read the word list: {e}" } }

  // A word in another encoding is skipped like any other that isn't A to Z.
  list = words.parse(bytes.utf8_lossy())
  if list.words.is_empty() {
    fail Failure { message: "the word list has no word of 1 to {row.width} letters from A to Z" }
  }

  list
}

fn play_on_screen(edit state: App, tick: Duration) -> play.Ending {
  (ending, received) = terminal.full_screen(time_to_stop, screen => with ScreenIo = screen.io() {
    play.run(edit state, tick)
  })

  // If a signal stopped the program, it exits by that signal once main has returned.
  if received is some(signal) { Signals.exit_with_signal(signal) }
  ending
}

fn main() -> u8 {
  options = cli.read<Options>("departing") catch e { return cli.report(e) }
  list = (if options.words is some(file) {
    read_words(file.path())
  } else {
    words.built_in()
  }) catch e {
    return io.report(2, "departing: {e.message}")
  }

  seed = options.seed else Random.bytes(8).load_le64(0)
  var state = App { evening: Evening(list.words, seed), skipped_words: list.skipped }
  ending = play_on_screen(edit state, options.pace.tick) catch e {
    return io.report(1, "departing: can't use the terminal: {e}")
  }

  match ending {
    :quit => 0
    :interrupted => 130  // as a shell reports Ctrl-C
  }
}
