// The row of flaps, and the single brake that stops them.
pub const width = 8

pub type Column = Int where 0 <= it < width
pub type Letter = u8 where 'a' <= it <= 'z'

// How many ticks a flap shows each letter for.
pub type Period = Int where it >= 1

// The letter that's stopped in each column, or none where the flap is spinning.
pub type Stops = [Letter?; width]

pub fn next_letter(letter: Letter) -> Letter {
  claim result == 'a' + (letter - 'a' + 1) % 26

  if letter == 'z' { 'a' } else { letter + 1 }
}

pub data Flap { letter: Letter, period: Period, ticks_shown: Size = 0, is_stopped: Bool = false }

fn Flap.tick(edit self) {
  if @is_stopped { return }
  if @ticks_shown < @period - 1 {
    @ticks_shown += 1
  } else {
    @letter = next_letter(@letter)
    @ticks_shown = 0
  }
}

pub type Row { pub readonly flaps: [Flap; width], pub readonly brake: Column = 0 }
  // Whatever is done to the row, no flap skips a letter or goes back.
  claim every method { moves_in_order(old self, self) }

pub spec fn moves_in_order(before: Row, after: Row) -> Bool {
  every column in 0..width {
    after.flaps[column].letter == before.flaps[column].letter
      or after.flaps[column].letter == next_letter(before.flaps[column].letter)
  }
}

pub spec fn has_same_letters(before: Row, after: Row) -> Bool {
  every column in 0..width { after.flaps[column].letter == before.flaps[column].letter }
}

pub fn Row.new(letters: [Letter; width], periods: [Period; width]) -> Row {
  var flaps = [Flap { letter: 'a', period: 1 }; width]
  for column, letter in letters { flaps[column] = Flap { letter, period: periods[column] } }
  Row { flaps }
}

pub fn Row.stops(self) -> Stops {
  claim every column in 0..width {
    result[column] == if @flaps[column].is_stopped { some(@flaps[column].letter) } else { none }
  }

  var stops: Stops = [none; width]
  for column, flap in @flaps {
    if flap.is_stopped { stops[column] = flap.letter }
  }

  stops
}

// A stopped flap stays as it is. Any other turns once it has shown its letter for its period.
pub spec fn has_ticked(before: Row, after: Row) -> Bool {
  every column in 0..width {
    was = before.flaps[column]
    now = after.flaps[column]
    is_due = not was.is_stopped and was.ticks_shown + 1 >= was.period
    now.is_stopped == was.is_stopped
      and now.letter == if is_due { next_letter(was.letter) } else { was.letter }
  }
}

pub fn Row.tick(edit self) {
  claim has_ticked(old self, self)

  for edit flap in @flaps { flap.tick() }
}

pub fn Row.move_left(edit self) {
  claim @flaps == old @flaps and @brake == max(old @brake - 1, 0)

  if @brake > 0 { @brake -= 1 }
}

pub fn Row.move_right(edit self) {
  claim @flaps == old @flaps and @brake == min(old @brake + 1, width - 1)

  if @brake < width - 1 { @brake += 1 }
}

// Only the flap under the brake is affected. No letter changes, so the one that's caught is the one
// that was showing.
pub spec fn is_brake_pulled(before: Row, after: Row) -> Bool {
  every column in 0..width {
    was = before.flaps[column]
    now = after.flaps[column]
    now.letter == was.letter and (now.is_stopped != was.is_stopped) == (column == before.brake)
  }
}

// Stops the flap under the brake, or lets it go if it's already stopped.
pub fn Row.pull_brake(edit self) {
  claim is_brake_pulled(old self, self)

  @flaps[@brake].is_stopped = not @flaps[@brake].is_stopped
}

pub fn Row.release_all(edit self) {
  claim every column in 0..width {
    @flaps[column].letter == old @flaps[column].letter and not @flaps[column].is_stopped
  }

  for edit flap in @flaps { flap.is_stopped = false }
}

// Readies the row for the next train. The flaps carry on from the letters that they're showing.
pub fn Row.wipe(edit self, periods: [Period; width]) {
  claim every column in 0..width {
    @flaps[column].letter == old @flaps[column].letter and not @flaps[column].is_stopped
  }

  @release_all()
  for column in 0..width { @flaps[column].period = periods[column] }
  @brake = 0
}
