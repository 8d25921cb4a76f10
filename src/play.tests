// These tests run the loop on a terminal that's slow to take each frame.
import colors
import ./app { playing }

port Player {
  see(frame: [u8])
  take_typed() -> List<u8>
}

// Types `keys` on seeing a certain frame, and q a little later.
shared type Typist {
  frames_before_keys: Int,
  keys: Text,
  bytes_per_read: Size = 100,
  frames: Int = 0,
  pane: tui.Pane = tui.Pane.new(80, 24, 0),
  // What the screen showed as the keys were typed.
  seen: Text = "",
  unread: List<u8> = [],
}

Typist is Player {
  fn see(edit self, frame: [u8]) {
    _ = @pane.push(frame)
    @frames += 1
    if @frames == @frames_before_keys {
      @seen = @pane.frame(0).text()
      @unread.extend(@keys)
    }

    if @frames == @frames_before_keys + 20 { @unread.push('q') }
  }

  fn take_typed(edit self) -> List<u8> {
    rest = @unread.split_off(min(@bytes_per_read, @unread.size))
    replace(edit @unread, rest)
  }
}

type SlowOutput { frame_time: Duration }

SlowOutput is Stdout {
  fn write(self, _data: [u8]) {}
  fn flush(self) -> Stdout.flush { :done }

  fn write_unbuffered(self, data: [u8], _more_ms: Int) -> Stdout.write_unbuffered {
    _ = tasks.sleep(@frame_time)
    Player.see(data)
    :done
  }
}

type Keys {}

Keys is ScreenIo {
  fn size(self) -> (Int, Int) { (80, 24) }
  fn palette(self) -> colors.ColorSupport { :true_color }
  fn is_full_screen(self) -> Bool { true }
  fn hold(self) {}
  fn release(self) {}
  fn draw(self, _text: Str) -> ScreenIo.draw { :done }
  fn write(self, _text: Str) {}
  fn suspend(self) -> ScreenIo.suspend { :unavailable }

  fn read(self, _max_bytes: Size) -> ScreenIo.read {
    bytes = Player.take_typed()
    if not bytes.is_empty() { return :bytes(bytes) }
    _ = tasks.sleep(1h)
    :timed_out
  }

  fn wait_for_resize(self) -> ScreenIo.wait_for_resize {
    _ = tasks.sleep(1h)
    :timed_out
  }
}

fn play_slowly(edit state: App, frame_time: Duration) {
  with ScreenIo = Keys {}, Stdout = SlowOutput { frame_time } {
    expect run(edit state, 25ms, "poems.txt") is :quit
  }
}

// One of these frames is the last before the flap turns.
test "Space catches the letter that was showing, even if it has to wait behind other keys"
    with Player = Typist {
      frames_before_keys: each(1..=16),
      keys: each(" ", "x ", "\x1b[C\x1b[D ", "ddddaaaa "),
      bytes_per_read: each(1, 100),
    } {
  var state = playing("sea")
  play_slowly(edit state, 30ms)
  caught = state.evening.row.stops()[0] else panic("nothing was caught")
  expect Player.seen.lower_ascii().contains("╡{Char(caught)}╞")
}

test "the time that a frame takes doesn't slow the ticks"
    with Player = Typist { frames_before_keys: 180, keys: "" } {
  var state = playing("sea")
  start = Clock.monotonic()
  play_slowly(edit state, each(1ms, 10ms))
  behind = Clock.monotonic() - start - 25ms * state.evening.ticks_waited
  expect state.evening.ticks_waited == 199 and 0ms <= behind < 25ms
}
