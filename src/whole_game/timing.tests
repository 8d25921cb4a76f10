// When trains come and flaps turn by the clock, through stalls and floods of input.
import sim
import server/scenarios { HostProcess, becomes_true, start_command, wait, write_file }
import ../evening { Evening }
import ../forms { Form }
import ../main { Pace }
import ../row
import ../words
import ../samples { letter_list, short_list }
import ./helpers {
  Watcher, expect_train_at, on_machine, screen, spell, start_game, start_limerick, under_brake,
}

test "at the local pace the first train takes 45 seconds, and each later one 1.5 less" {
  form = each(Form.all)
  var game = Evening(words.parse("sea").words, 1, form)
  for train in 0..form.line_count {
    var waited = 0s
    while game.train() == train {
      game.tick()
      waited += Pace.local.tick
    }

    expect waited == 45s - 1500ms * train
  }
}

test "the first train is on time by the clock, however busy the keys are" with scenarios {
  set_time_limit(120s)
  on_machine(() => {
    game = start_command("", has_terminal: true)
    game.type_text("\r")
    due = Clock.monotonic() + 45s
    for _ in 0..100 {
      game.type_text("da")
      wait(7ms)
    }

    expect_train_at(game, due)
    expect screen(game).contains("The 18:05 leaves empty.")
  })
}

// Waits for the flap under the brake to turn. `becomes_true` looks so seldom that it could miss
// one.
fn next_under_brake(game: HostProcess) -> u8 {
  letter = under_brake(game)
  for _ in 0..25 {
    wait(20ms)
    if under_brake(game) != letter { return under_brake(game) }
  }

  panic("the flap didn't turn")
}

test "after a stall the flaps carry on where they were, and don't rush to catch up" with scenarios {
  on_machine(() => {
    game = start_game("")
    letter = next_under_brake(game)
    game.signal(:stop)
    wait(60s)
    game.signal(:cont)
    wait(100ms)
    expect under_brake(game) == letter
    expect next_under_brake(game) == row.next_letter(letter)
  })
}

const down = "\x1b[B"

// Sends the text every 3 ms for 10 seconds.
fn flood(game: HostProcess, text: Str = down) {
  for _ in 0..3333 {
    game.type_text(text)
    wait(3ms)
  }
}

// Waits for a crossing to end, and returns when it did.
fn next_board(game: HostProcess) -> MonotonicTime {
  wait(1ms)
  expect screen(game).contains("is now departing")
  shown = game.terminal_output().size
  while not game.terminal_output()[shown..].contains("╡") { wait(10ms) }
  Clock.monotonic()
}

test "a flood on the welcome screen or in a pause takes no time from the first train"
    with scenarios {
  // Otherwise the simulator can leave gaps in a flood, which let ticks through.
  sim.set_max_delay(0ms)
  set_time_limit(120s)
  on_machine(() => {
    (first, repeated, last) =
      each(("", down, ""), ("\rp", down, ""), ("\rp\x1b[200~", "z", "\x1b[201~"))
    write_file("list", short_list)
    game = start_command("--words list --form limerick", has_terminal: true)
    game.type_text(first)
    flood(game, repeated)
    game.type_text(last)
    wait(300ms)
    game.type_text("p")
    due = Clock.monotonic() + 45s
    wait(1ms)
    letter = Int(under_brake(game))
    wait(1s)
    expect 2 <= (under_brake(game) - letter).floor_mod(26) <= 4
    expect_train_at(game, due)
  })
}

test "a flood during a row is made up on that row" with scenarios {
  sim.set_max_delay(0ms)
  set_time_limit(120s)
  on_machine(() => {
    write_file("list", short_list)
    game = start_command("--words list --form limerick", has_terminal: true)
    game.type_text("\r")
    due = Clock.monotonic() + 45s
    flood(game)
    expect_train_at(game, due)
  })
}

test "a flood just before Enter, or during the crossing, takes no time from the next train"
    with scenarios {
  sim.set_max_delay(0ms)
  set_time_limit(120s)
  on_machine(() => {
    (first, last) = each(("", "\r"), ("\r", ""))
    game = start_limerick()
    spell(game, "moon")
    game.type_text(first)
    flood(game)
    game.type_text(last)
    expect_train_at(game, next_board(game) + 43500ms)
  })
}

test "a flood just before u takes no time from the train that's called back" with scenarios {
  sim.set_max_delay(0ms)
  set_time_limit(120s)
  on_machine(() => {
    game = start_limerick()
    spell(game, "moon")
    game.type_text("\r")
    _ = next_board(game)
    flood(game)
    game.type_text("u")
    due = Clock.monotonic() + 45s
    wait(1ms)
    expect screen(game).contains("Train 1 of 5")
    expect_train_at(game, due)
  })
}

// Times a train as a player would, by the clock and the screen alone.
type Stopwatch {
  watcher: Watcher = Watcher {},
  // How long this train's board has been showing, leaving out pauses.
  played: Duration = 0s,
  // How long floods have held this row up since it last began or went on.
  held: Duration = 0s,
  // How much longer this train may take, since a pause drops what's held and part of a tick.
  dropped: Duration = 0s,
}

fn Stopwatch.is_running(self) -> Bool {
  @watcher.shown.contains("╡") and not @watcher.shown.contains("Held at a signal")
}

fn Stopwatch.watch(edit self, game: HostProcess, time: Duration) {
  wait(time)
  was_running = @is_running()
  if was_running { @played += time }
  header = copy @watcher.shown.cut('\n').0
  @watcher.look(game)
  if not @watcher.shown.contains("╡") or @watcher.shown.cut('\n').0 != header {
    @played = 0s
    @held = 0s
    @dropped = 0s
  } else if was_running and not @is_running() {
    @dropped += replace(edit @held, 0s) + Pace.local.tick
  }
}

table Stream | first: Str  | repeated: Str | last: Str {
  keys       | ""          | down          | ""
  paste      | "\x1b[200~" | "z"           | "\x1b[201~"
  quiet      | ""          | ""            | ""
}

type Move = enter | send | pause | suspend | shrink | call_back | rest
type Turns = List<(Stream, Move)> where it.size <= 8

fn Stopwatch.take_turn(edit self, game: HostProcess, stream: Stream, move: Move) {
  game.type_text(stream.first)
  for _ in 0..100 {
    game.type_text(stream.repeated)
    if stream is not :quiet and @is_running() { @held += 3ms }
    @watch(game, 3ms)
  }

  game.type_text(stream.last)
  match move {
    :enter => game.type_text("\r")
    :send => game.type_text(" \r")
    :pause => game.type_text("p")
    :suspend => {
      game.type_text("\x1a")
      wait(1ms)
      expect becomes_true(10s, () => not screen(game).is_blank())  // It's back from the shell.
    }
    :call_back => game.type_text("u")
    :rest => for _ in 0..200 { @watch(game, 10ms) }
    :shrink => {
      game.resize(80, 10)
      wait(1ms)
      game.resize(80, 24)
    }
  }

  @watch(game, 1ms)
}

test "whatever floods and keys came before, a train takes its own time on its own board" (
  turns: Turns,
) with scenarios {
  sim.set_max_delay(0ms)
  set_time_limit(120s)
  on_machine(() => {
    write_file("list", letter_list)
    game = start_command("--words list --seed 5", has_terminal: true)
    var stopwatch = Stopwatch {}
    for (stream, move) in turns { stopwatch.take_turn(game, stream, move) }
    while not stopwatch.is_running() { stopwatch.take_turn(game, :quiet, :enter) }

    shown = stopwatch.watcher.shown
    train = shown.cut_text("Train ").1?.cut(' ').0.to_int() else panic("no train shows")
    due = Clock.monotonic() + 45s - 1500ms * (train - 1) - stopwatch.played
    expect_train_at(game, due, extra: stopwatch.dropped)
  })
}
