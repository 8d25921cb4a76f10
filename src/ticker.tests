// A loop whose ticks come every 25 ms, for the first train.
type Rounds { ticker: Ticker, now: MonotonicTime }

fn Rounds.new() -> Rounds {
  now = Clock.monotonic()
  Rounds { ticker: Ticker(25ms, 0, now), now }
}

// Returns how many ticks these rounds bring.
fn Rounds.run(edit self, count: Int, length: Duration, has_input: Bool = false) -> Int {
  var ticks = 0
  for _ in 0..count {
    @now += length
    if @ticker.take_tick(@now, has_input) { ticks += 1 }
  }

  ticks
}

test "a tick comes after each period, and not before" {
  var rounds = Rounds()
  expect rounds.run(24, 1ms) == 0
  expect rounds.run(1, 1ms) == 1
  expect rounds.run(100, 10ms) == 40
}

test "the ticks that a flood held up are made up, and keys still get a wait" {
  var rounds = Rounds()
  expect rounds.run(100, 3ms, has_input: true) == 0
  expect rounds.ticker.time_to_wait(rounds.now) == 5ms
  expect rounds.run(100, 0ms) == 12
}

test "a stall brings one tick, even after a flood" {
  var rounds = Rounds()
  _ = rounds.run(each(0, 100), 3ms, has_input: true)
  expect rounds.run(1, each(50ms, 1m)) == 1
  expect rounds.ticker.time_to_wait(rounds.now) == 25ms
}

test "held-up ticks are kept only for the same train" {
  (train, ticks): (Size?, Int) = each((0, 12), (1, 0), (none, 0))
  var rounds = Rounds()
  _ = rounds.run(100, 3ms, has_input: true)
  rounds.ticker.follow(train, rounds.now)
  expect rounds.run(100, 0ms) == ticks
}
