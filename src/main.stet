// departing
//
// Poems Now Departing, a word game on a departure board.
import cli
import io
import screen_io { ScreenIo }
import terminal
import ./app { App }
import ./evening { Evening }
import ./play
import ./words

// Catch the flaps of a departure board on letters that make words.
data Options is cli.Cli {}

// How long the program has to finish after a signal such as SIGTERM.
const time_to_stop = 5s

fn play_on_screen(edit state: App, tick: Duration) -> play.Ending {
  (ending, received) = terminal.full_screen(time_to_stop, screen => with ScreenIo = screen.io() {
    play.run(edit state, tick)
  })

  // If a signal stopped the program, it exits by that signal once main has returned.
  if received is some(signal) { Signals.exit_with_signal(signal) }
  ending
}

fn main() -> u8 {
  _ = cli.read<Options>("departing") catch e { return cli.report(e) }
  var state = App { evening: Evening(words.built_in().words, Random.bytes(8).load_le64(0)) }
  ending = play_on_screen(edit state, 25ms) catch e {
    return io.report(1, "departing: can't use the terminal: {e}")
  }

  match ending {
    :quit => 0
    :interrupted => 130  // as a shell reports Ctrl-C
  }
}
