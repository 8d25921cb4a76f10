// The loop that runs the game on a terminal.
//
// Each round paints a frame and handles one key, and the flaps turn only when no key is left. So a
// key acts on the letters that were on the screen. That's why this doesn't use extra/term_ui, which
// fires a timer that's due before it handles the keys that are waiting.
import io
import screen_io { ScreenIo }
import tasks
import extra/tui { Display }
import ./app { App }
import ./book
import ./keyboard { Input, Keyboard }
import ./row
import ./ticker { Ticker }
import ./view

pub table Ending | exit_code: u8 {
  quit           | 0
  interrupted    | 130  // as a shell reports Ctrl-C
}

// It writes nothing as it ends, since a frozen terminal would keep the poem from being saved.
// `terminal.full_screen` turns the display's modes off afterward.
pub fn run(edit state: App, tick: Duration, poems: Path) -> Ending {
  // A key acts on the very state that was last drawn, which knows whether that frame had room.
  claim before App.press(pressed, _) {
    last view.draw(drawn, size) returned _
      and identical(drawn, pressed)
      and pressed.has_room == view.has_room(size)
  }

  // A flap turns only from a letter that was drawn, so none goes by unseen.
  claim before App.tick(turning) {
    last view.draw(drawn, _) returned _
      and row.has_same_letters(drawn.evening.row, turning.evening.row)
  }

  // No flap turns while a key is waiting, since that key was aimed at the letters before the turn.
  claim before App.tick(_) { last Keyboard.next returned :nothing }

  state.save = :not_due
  var display = Display(tui.Modes { palette: ScreenIo.palette() })
  var keys = Keyboard(), ticks = Ticker(tick, state.timed_train(), Clock.monotonic())
  while not tasks.is_canceled() {
    invariant (state.save is :saved) == (io.append_lines returned _)
    invariant if state.save is not :not_due {
      state.evening.is_over()
        and state.evening.poem.text() is some(text)
        and book.save(text: text) called
    }

    state.save = book.save_if_due(poems, state.evening, state.save)
    paint(edit display, edit state) catch _ { return :interrupted }
    input = wait_for_input(edit keys, edit display, ticks.time_to_wait(Clock.monotonic()))
    match input {
      :key(key) => state.press(key)
      :interrupt => return :interrupted
      :repaint => display.invalidate()
      :suspend => suspend(edit display, edit state)
      :ignored | :nothing => {}
    }

    // A save that has begun gets the whole of its wait before q leaves.
    if state.has_quit and state.save is not :waiting(_) { return :quit }

    if ticks.take_tick(Clock.monotonic(), has_input: input is not :nothing) { state.tick() }
    ticks.follow(state.timed_train(), Clock.monotonic())
  }

  :interrupted
}

fn paint(edit display: Display, edit state: App) {
  size = ScreenIo.size()
  state.set_room(view.has_room(size))

  // Unlike `ScreenIo.draw`, this gives up on a frozen terminal once a signal has come.
  io.write_stdout(display.draw(view.draw(state, size)))
}

// A change in the terminal's size also ends the wait.
fn wait_for_input(edit keys: Keyboard, edit display: Display, wait: Duration) -> Input {
  tasks.limit_waits(wait, () => {
    tasks.cancel_when_with(
      edit display,
      () => keys.next(),
      lent => {
        if ScreenIo.wait_for_resize() is :resized { lent.invalidate() }
      },
    )
  })
}

fn suspend(edit display: Display, edit state: App) {
  state.pause()
  ScreenIo.write(display.restore())
  _ = ScreenIo.suspend()
}
