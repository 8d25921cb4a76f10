// When each tick comes. There are no ports here, so the loop passes the time in.

// Keys get this long even when a tick is overdue, so that a slow terminal can't shut them out.
const min_wait = 5ms

pub type Ticker {
  period: Duration,
  next_tick: MonotonicTime,
  // When the loop last asked for a tick, as it does once in each round.
  last_round: MonotonicTime,
  // The train that the ticks count against, if any.
  train: Size?,
}

pub fn Ticker.new(period: Duration, train: Size?, now: MonotonicTime) -> Ticker {
  Ticker { period, next_tick: now + period, last_round: now, train }
}

// How long the loop may wait for a key.
pub fn Ticker.time_to_wait(self, now: MonotonicTime) -> Duration { max(@next_tick - now, min_wait) }

// Returns whether the game should tick now. A tick waits until there's no input, and those that a
// flood held up are then made up, one in each round, so that the train is on time.
pub fn Ticker.take_tick(edit self, now: MonotonicTime, has_input: Bool) -> Bool {
  claim if has_input { not result }

  @skip_stall(now)
  if has_input or now < @next_tick { return false }
  @next_tick += @period
  true
}

// A stall is a round that by itself held a tick up for a whole period. The game then carries on
// where it was, and doesn't rush to catch up.
fn Ticker.skip_stall(edit self, now: MonotonicTime) {
  if now - max(@last_round, @next_tick) >= @period { @next_tick = now }
  @last_round = now
}

// Whenever a train's time starts or stops, any ticks that are still held up are dropped.
pub fn Ticker.follow(edit self, train: Size?, now: MonotonicTime) {
  if train != @train { self = Ticker(@period, train, now) }
}
