// Reads what the terminal sends, one key at a time. Pastes are ignored.
import screen_io { ScreenIo }
import extra/tui { InputParser, Key }

const read_size = 4096

// A paste whose closing mark never comes is over once nothing has arrived for this long.
const paste_timeout = 2s

const ctrl_c: u8 = 3

pub type Input =
  | key(Key)
  | interrupt  // Ctrl-C, or the terminal has closed
  | repaint    // Ctrl-L
  | suspend    // Ctrl-Z
  | ignored    // anything else, or only part of something
  | nothing    // no key is waiting

fn meaning_of(event: tui.Event) -> Input {
  claim result is not :nothing

  match event {
    :key(:char('c'), :ctrl) => :interrupt
    :key(:char('l'), :ctrl) => :repaint
    :key(:char('z'), :ctrl) => :suspend
    :key(:char('h'), :ctrl) => :key(:backspace)  // as some terminals send it
    :key(key, :plain) => :key(key)
    else => :ignored
  }
}

pub type Keyboard {
  parser: InputParser = InputParser(read_size),
  last_input: MonotonicTime,
  has_read_ctrl_c: Bool = false,
}

pub fn Keyboard.new() -> Keyboard { Keyboard { last_input: Clock.monotonic() } }

// Returns one input, waiting until something is typed or the wait is interrupted.
pub fn Keyboard.next(edit self) -> Input {
  if @parser.next_without_alt() is some(event) { return meaning_of(event) }
  if @has_read_ctrl_c { return :interrupt }

  // This is measured before the read, since more may arrive if the game is stopped during that.
  was_quiet = Clock.monotonic() - @last_input >= paste_timeout
  match ScreenIo.read(read_size) {
    :bytes(bytes) => {
      // The parser never gets Ctrl-C, which it would take for part of an unfinished paste.
      (keys, after_ctrl_c) = bytes.cut(ctrl_c)
      @parser.push(keys)
      @has_read_ctrl_c = after_ctrl_c is not none
      @last_input = Clock.monotonic()
      return if @parser.next_without_alt() is some(event) { meaning_of(event) } else { :ignored }
    }
    :timed_out if was_quiet and @parser.bytes_to_end_paste() is not none => {
      @parser = InputParser(read_size)
    }
    :timed_out | :canceled => {
      waited = Clock.monotonic() - @last_input
      if @parser.next_timeout() is some(limit) and waited >= limit { @parser.flush() }
    }
    :closed | :malformed => return :interrupt
  }

  if @parser.next_without_alt() is some(event) { meaning_of(event) } else { :nothing }
}
