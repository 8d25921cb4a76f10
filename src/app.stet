// What each key and each tick does. There are no ports here, so a test can play without a terminal.
import extra/tui { Key }
import ./book { SaveStatus }
import ./evening { Evening }
import ./forms { Form }
import ./row { Row }

// How many ticks a train takes to cross the board.
pub const crossing_ticks = 64

// A train that's crossing the board, the row that it's taking away, and whether a word fitted that.
pub data Crossing { row: Row, has_fit: Bool, ticks: CrossingTime = 0 }

type CrossingTime = Int where 0 <= it <= crossing_ticks

// Which screen is showing, if the terminal has room for it.
pub type Scene = welcome | playing | paused | crossing(Crossing) | closing | closing_paused

pub type App {
  pub readonly evening: Evening,
  // How many of the list's entries the board can't show.
  pub readonly skipped_words: Int,
  pub readonly scene: Scene = :welcome,
  // Whether the terminal is large enough to show the board.
  pub readonly has_room: Bool = true,
  pub readonly has_quit: Bool = false,
  pub save: SaveStatus = :not_due,
}
  // The scene keeps step with the evening.
  claim match @scene {
    :welcome => @evening.train() == 0
    :playing | :paused => not @evening.is_over()
    :crossing(_) => @evening.train() > 0
    :closing | :closing_paused => @evening.is_over()
  }

pub fn App.new(take game: Evening, skipped_words: Int = 0) -> App {
  require game.train() == 0

  App { evening: game, skipped_words }
}

// The board is showing, and the keys work on it.
pub spec fn App.is_in_play(self) -> Bool { @scene is :playing and @has_room }

// The evening has begun, and isn't paused.
spec fn App.is_running(self) -> Bool { @scene is :playing | :crossing(_) | :closing and @has_room }

spec fn App.is_choosing(self) -> Bool { @scene is :welcome and @has_room }

// The player has a call-back and a row to use it on, isn't paused or leaving, and no save has got
// past a lock.
spec fn App.is_open_to_call_back(self) -> Bool {
  @evening.has_call_back
    and @evening.poem.lines.size > 0
    and @is_running()
    and not @has_quit
    and (@save is :not_due | :waiting(_) or (@save is :failed(e) and e.reason is :busy))
}

pub fn App.press(edit self, key: Key) {
  spec calls_back = key is :char('u' | 'U') and (old self).is_open_to_call_back()

  claim row.moves_in_order(old @evening.row, @evening.row)

  // Only time turns a flap.
  claim row.has_same_letters(old @evening.row, @evening.row)

  // No key stops or frees a flap, or moves the brake, unless the board is showing.
  claim (old self).is_in_play() or identical(@evening.row, old @evening.row)

  // Space stops the flap that's under the brake, on the letter that it's showing.
  claim if (old self).is_in_play() and key == :char(' ') {
    row.is_brake_pulled(old @evening.row, @evening.row)
  }

  // The brake moves one column in the key's direction, and stops at the ends of the row.
  claim if (old self).is_in_play() and key is :left | :char('a' | 'A' | 'h' | 'H') {
    @evening.row.brake == max(old @evening.row.brake - 1, 0)
  }

  claim if (old self).is_in_play() and key is :right | :char('d' | 'D' | 'l' | 'L') {
    @evening.row.brake == min(old @evening.row.brake + 1, row.width - 1)
  }

  // Backspace and x let every flap go.
  claim if (old self).is_in_play() and key is :backspace | :char('x' | 'X') {
    every flap in @evening.row.flaps { not flap.is_stopped }
  }

  // Enter sends a finished word, and u calls a row back and shows the board. No other key touches
  // the poem or the clock, except to choose the form of a poem that has no lines yet.
  claim if (old self).is_in_play() and key is :enter and (old @evening).has_word_to_send() {
    evening.has_departed(old @evening, @evening)
  } else if calls_back {
    evening.is_called_back(old @evening, @evening) and @scene is :playing
  } else {
    may_choose = (old self).is_choosing() and old @evening.train() == 0
    (may_choose or identical(@evening.poem, old @evening.poem))
      and @evening.ticks_waited == old @evening.ticks_waited
  }

  // Nothing else uses the call-back up, and a press of u that calls nothing back changes nothing.
  claim calls_back or @evening.has_call_back == old @evening.has_call_back
  claim if key is :char('u' | 'U') and not calls_back { identical(self, old self) }

  // A call-back drops a save that a lock has kept out, and no other key affects the save.
  claim if calls_back { @save is :not_due } else { identical(@save, old @save) }

  // No key takes back a poem that's been saved.
  claim if old @save is :saved and (old @evening).is_over() {
    @save is :saved and identical(@evening.poem, old @evening.poem)
  }

  // Once the evening has begun, Esc and p pause it wherever it has got to, and at no cost.
  claim if (old self).is_running() and key is :escape | :char('p' | 'P') {
    @scene is :paused | :closing_paused and identical(@evening, old @evening)
  }

  // Wherever the player is, q leaves, and no other key does.
  claim @has_quit == (old @has_quit or key is :char('q' | 'Q'))

  // A key that's pressed out of play can't disturb the game, though it may choose the form, or
  // call back a train that's crossing.
  claim if (old self).is_choosing() {
    evening.differs_only_in_form(old @evening, @evening)
  } else if not (old self).is_in_play() and not calls_back {
    identical(@evening, old @evening)
  }

  // After the last row, only the keys that pause, call back or leave do anything.
  claim if (old @evening).is_over() and old @scene is not :welcome {
    key is :escape | :char('p' | 'P' | 'u' | 'U' | 'q' | 'Q') or identical(self, old self)
  }

  // Once the evening has begun, its form is fixed.
  claim if not (old self).is_choosing() { @evening.poem.form == old @evening.poem.form }

  // The keys that move the brake go through the forms in order, and stop at the ends.
  claim if (old self).is_choosing() and old @evening.train() == 0 {
    before = Int(old @evening.poem.form)
    Int(@evening.poem.form) == match key {
      :left | :char('a' | 'A' | 'h' | 'H') => max(before - 1, 0)
      :right | :char('d' | 'D' | 'l' | 'L') => min(before + 1, Int(Form.sonnet))
      else => before
    }
  }

  // Only the keys that catch, clear or send can affect a flap.
  claim if key is not :enter | :backspace | :char(' ' | 'x' | 'X') {
    @evening.row.flaps == old @evening.row.flaps
  }

  if key is :char('q' | 'Q') { @has_quit = true }
  if not @has_room { return }
  match @scene {
    :welcome | :paused if key is :enter | :char(' ' | 'p' | 'P') => @scene = :playing
    :welcome if is_left(key) => @evening.choose(@evening.poem.form.previous())
    :welcome if is_right(key) => @evening.choose(@evening.poem.form.next())
    :playing | :crossing(_) | :closing if key is :char('u' | 'U') => @call_back()
    :playing | :crossing(_) | :closing if key is :escape | :char('p' | 'P') => @pause()
    :playing => @play(key)
    :closing_paused if key is :char('p' | 'P') => @scene = :closing
    :welcome | :paused | :crossing(_) | :closing | :closing_paused => {}
  }
}

fn is_left(key: Key) -> Bool { key is :left | :char('a' | 'A' | 'h' | 'H') }
fn is_right(key: Key) -> Bool { key is :right | :char('d' | 'D' | 'l' | 'L') }

fn App.play(edit self, key: Key) {
  match key {
    _ if is_left(key) => @evening.move_left()
    _ if is_right(key) => @evening.move_right()
    :char(' ') => @evening.pull_brake()
    :backspace | :char('x' | 'X') => @evening.release_all()
    :enter => @send()
    else => {}
  }
}

pub fn App.send(edit self) { @watch_for_train((edit game) => game.send()) }

// The file is only ever added to, so a row that may be in it has gone for good.
pub fn App.can_call_back(self) -> Bool {
  @evening.can_call_back() and not book.may_be_in_file(@save) and not @has_quit
}

fn App.call_back(edit self) {
  if not @can_call_back() { return }
  @evening.call_back()
  @scene = :playing
  @save = :not_due
}

// A crossing train has already written its line, so a pause can cut it short.
pub fn App.pause(edit self) {
  claim identical(@evening, old @evening)
  claim if old @scene is :welcome {
    @scene is :welcome
  } else {
    @scene is :paused | :closing_paused
  }

  if @scene is :welcome { return }
  @scene = if @evening.is_over() { :closing_paused } else { :paused }
}

pub fn App.set_room(edit self, has_room: Bool) {
  claim identical(@evening, old @evening)
  claim if has_room {
    identical(@scene, old @scene)
  } else {
    @scene is :welcome | :paused | :closing_paused
  }

  @has_room = has_room
  if not has_room { @pause() }
}

// The train that a tick would count against.
pub fn App.timed_train(self) -> Size? {
  if @scene is :playing { @evening.train() } else { none }
}

pub fn App.tick(edit self) {
  claim row.moves_in_order(old @evening.row, @evening.row)

  // Time never takes a stopped letter, except with a train that writes the row into the poem.
  claim @evening.row.stops() == (old @evening.row).stops()
    or @evening.train() == old @evening.train() + 1

  // Time neither uses the call-back nor gives it back.
  claim @evening.has_call_back == old @evening.has_call_back

  // No time passes on the welcome or closing screen, in a pause or while a train crosses.
  claim if old @scene is :playing {
    evening.keeps_time(old @evening, @evening)
  } else {
    identical(@evening, old @evening)
  }

  if @scene is :playing {
    @watch_for_train((edit game) => game.tick())
  } else if edit @scene is :crossing(train) and train.ticks < crossing_ticks {
    train.ticks += 1
  } else if @scene is :crossing(_) {
    @scene = if @evening.is_over() { :closing } else { :playing }
  }
}

// Makes a change, and shows the train if that made it depart.
fn App.watch_for_train(edit self, change: fn(edit Evening)) {
  train = @evening.train()
  crossing = Crossing { row: @evening.row, has_fit: @evening.outlook.fit_count > 0 }
  change(edit @evening)
  if @evening.train() != train { @scene = :crossing(crossing) }
}
