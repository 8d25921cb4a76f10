// The loop that runs the game on a terminal.
//
// Each round paints a frame and handles one key, and the flaps turn only when no key is left. So a
// key acts on the letters that were on the screen. That's why this doesn't use extra/term_ui, which
// fires a timer that's due before it handles the keys that are waiting.
import io
import screen_io { ScreenIo }
import tasks
import extra/tui { Display, InputParser }
import ./app { App }
import ./book
import ./row
import ./view

const read_size = 4096

// Keys get this long even when a tick is overdue, so that a slow terminal can't shut them out.
const min_wait = 5ms

// A paste whose closing mark never comes is over once nothing has arrived for this long.
const paste_timeout = 2s

const ctrl_c: u8 = 3

pub table Ending | exit_code: u8 {
  quit           | 0
  interrupted    | 130  // as a shell reports Ctrl-C
}

type Keyboard {
  parser: InputParser = InputParser(read_size),
  last_input: MonotonicTime,
  has_read_ctrl_c: Bool = false,
}

type Input = event(tui.Event) | part_of_event | nothing | closed

// Returns one event, waiting until something is typed or the wait is interrupted.
fn Keyboard.next(edit self) -> Input {
  if @parser.next_without_alt() is some(event) { return :event(event) }
  if @has_read_ctrl_c { return :event(:key(:char('c'), :ctrl)) }

  // This is measured before the read, since more may arrive if the game is stopped during that.
  was_quiet = Clock.monotonic() - @last_input >= paste_timeout
  match ScreenIo.read(read_size) {
    :bytes(bytes) => {
      // The parser never gets Ctrl-C, which it would take for part of an unfinished paste.
      (keys, after_ctrl_c) = bytes.cut(ctrl_c)
      @parser.push(keys)
      @has_read_ctrl_c = after_ctrl_c is not none
      @last_input = Clock.monotonic()
      return if @parser.next_without_alt() is some(event) { :event(event) } else { :part_of_event }
    }
    :timed_out if was_quiet and @parser.bytes_to_end_paste() is not none => {
      @parser = InputParser(read_size)
    }
    :timed_out | :canceled => {
      waited = Clock.monotonic() - @last_input
      if @parser.next_timeout() is some(limit) and waited >= limit { @parser.flush() }
    }
    :closed | :malformed => return :closed
  }

  if @parser.next_without_alt() is some(event) { :event(event) } else { :nothing }
}

// It writes nothing as it ends, since a frozen terminal would keep the poem from being saved.
// `terminal.full_screen` turns the display's modes off afterward.
pub fn run(edit state: App, tick: Duration, poems: Path) -> Ending {
  // A key acts on the very state that was last drawn, which knows whether that frame had room.
  claim before App.press(pressed, _) {
    last view.draw(drawn, size) returned _
      and identical(drawn, pressed)
      and pressed.has_room == view.has_room(size)
  }

  // A flap turns only from a letter that was drawn, so none goes by unseen.
  claim before App.tick(turning) {
    last view.draw(drawn, _) returned _
      and row.has_same_letters(drawn.evening.row, turning.evening.row)
  }

  // No flap turns while a key is waiting, since that key was aimed at the letters before the turn.
  claim before App.tick(_) { last Keyboard.next returned :nothing }

  state.save = :not_due
  var display = Display(tui.Modes { palette: ScreenIo.palette() })
  var keyboard = Keyboard { last_input: Clock.monotonic() }, next_tick = Clock.monotonic() + tick
  while not tasks.is_canceled() {
    invariant (state.save is :saved) == (io.append_lines returned _)
    invariant if state.save is not :not_due {
      state.evening.is_over()
        and state.evening.poem.text() is some(text)
        and book.save(text: text) called
    }

    round_start = Clock.monotonic()
    state.save = book.save_if_due(poems, state.evening, state.save)
    size = ScreenIo.size()
    state.set_room(view.has_room(size))

    // Unlike `ScreenIo.draw`, this gives up on a frozen terminal once a signal has come.
    io.write_stdout(display.draw(view.draw(state, size))) catch _ { return :interrupted }
    wait = max(next_tick - Clock.monotonic(), min_wait)
    input = tasks.limit_waits(wait, () => {
      tasks.cancel_when_with(
        edit display,
        () => keyboard.next(),
        lent => {
          if ScreenIo.wait_for_resize() is :resized { lent.invalidate() }
        },
      )
    })

    timed_train = state.timed_train()
    match input {
      :closed | :event(:key(:char('c'), :ctrl)) => return :interrupted
      :event(:key(:char('l'), :ctrl)) => display.invalidate()
      :event(:key(:char('z'), :ctrl)) => {
        state.pause()
        ScreenIo.write(display.restore())
        _ = ScreenIo.suspend()
      }
      :event(:key(:char('h'), :ctrl)) => state.press(:backspace)  // as some terminals send it
      :event(:key(key, :plain)) => state.press(key)
      :event(_) | :part_of_event | :nothing => {}
    }

    // A save that has begun gets the whole of its wait before q leaves.
    if state.has_quit and state.save is not :waiting(_) { return :quit }

    // After a stall the game carries on where it was, and doesn't rush to catch up. But ticks that
    // were only held up by a run of keys are made up, so that the train is on time.
    now = Clock.monotonic()
    if now - max(round_start, next_tick) >= tick { next_tick = now }
    if input is :nothing and now >= next_tick {
      state.tick()
      next_tick += tick
    }

    // Whenever a train's time starts or stops, any ticks that are still held up are dropped.
    if state.timed_train() != timed_train { next_tick = Clock.monotonic() + tick }
  }

  :interrupted
}
