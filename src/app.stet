// What each key and each tick does. There are no ports here, so a test can play without a terminal.
import extra/tui { Key }
import ./book { SaveStatus }
import ./evening { Evening }
import ./forms { Form }
import ./row { Row }

// How many ticks a train takes to cross the board.
pub const crossing_ticks = 64

// A train that's crossing the board, the row that it's taking away, and whether a word fitted that.
pub data Crossing { row: Row, has_fit: Bool, ticks: CrossingTime = 0 }

type CrossingTime = Int where 0 <= it <= crossing_ticks

// Which screen is showing, if the terminal has room for it.
pub type Scene = welcome | playing | paused | crossing(Crossing) | closing | closing_paused

pub type App {
  pub readonly evening: Evening,
  // How many of the list's entries the board can't show.
  pub readonly skipped_words: Int,
  pub readonly scene: Scene = :welcome,
  // Whether the terminal is large enough to show the board.
  pub readonly has_room: Bool = true,
  pub readonly has_quit: Bool = false,
  pub save: SaveStatus = :not_due,
}
  // The scene keeps step with the evening.
  claim match @scene {
    :welcome => @evening.train() == 0
    :playing | :paused => not @evening.is_over()
    :crossing(_) => @evening.train() > 0
    :closing | :closing_paused => @evening.is_over()
  }

pub fn App.new(take game: Evening, skipped_words: Int = 0) -> App {
  require game.train() == 0

  App { evening: game, skipped_words }
}

// The board is showing, and the keys work on it.
pub spec fn App.is_in_play(self) -> Bool { @scene is :playing and @has_room }

// The evening has begun, and isn't paused.
spec fn App.is_running(self) -> Bool { @scene is :playing | :crossing(_) | :closing and @has_room }

spec fn App.is_choosing(self) -> Bool { @scene is :welcome and @has_room }

// The player has a call-back and a row to use it on, isn't paused or leaving, and no save has got
// past a lock.
spec fn App.is_open_to_call_back(self) -> Bool {
  @evening.has_call_back
    and @evening.poem.lines.size > 0
    and @is_running()
    and not @has_quit
    and (@save is :not_due | :waiting(_) or (@save is :failed(e) and e.reason is :busy))
}

// Left and right go through the forms in order, and stop at the ends.
spec fn chooses_form(key: Key, before: Evening, after: Evening) -> Bool {
  form = Int(before.poem.form)
  evening.differs_only_in_form(before, after)
    and Int(after.poem.form) == match key {
      :left | :char('a' | 'A' | 'h' | 'H') => max(form - 1, 0)
      :right | :char('d' | 'D' | 'l' | 'L') => min(form + 1, Int(Form.sonnet))
      else => form
    }
}

// No key turns a flap, and only those that catch, clear or send can stop or free one.
spec fn works_board(key: Key, before: Row, after: Row) -> Bool {
  row.has_same_letters(before, after) and match key {
    :left | :char('a' | 'A' | 'h' | 'H') => {
      after.brake == max(before.brake - 1, 0) and after.flaps == before.flaps
    }
    :right | :char('d' | 'D' | 'l' | 'L') => {
      after.brake == min(before.brake + 1, row.width - 1) and after.flaps == before.flaps
    }
    :char(' ') => row.is_brake_pulled(before, after)
    :backspace | :char('x' | 'X') => every flap in after.flaps { not flap.is_stopped }
    :enter => true  // `evening.has_departed` says what sending does to the row.
    else => after.flaps == before.flaps
  }
}

// In play the poem and the clock stay as they were. Out of play the whole evening does, unless its
// form is being chosen.
spec fn leaves_evening_alone(before: App, after: App) -> Bool {
  if before.is_in_play() {
    identical(after.evening.poem, before.evening.poem)
      and after.evening.ticks_waited == before.evening.ticks_waited
  } else {
    before.is_choosing() or identical(after.evening, before.evening)
  }
}

pub fn App.press(edit self, key: Key) {
  spec sends = key is :enter and (old self).is_in_play() and (old @evening).has_word_to_send()
  spec calls_back = key is :char('u' | 'U') and (old self).is_open_to_call_back()

  // The form: it's chosen on the welcome screen, and is fixed after that.
  claim if (old self).is_choosing() {
    chooses_form(key, old @evening, @evening)
  } else {
    @evening.poem.form == old @evening.poem.form
  }

  // The board: the keys work on it only while it's showing.
  claim if (old self).is_in_play() {
    works_board(key, old @evening.row, @evening.row)
  } else {
    identical(@evening.row, old @evening.row)
  }

  // The poem and its trains: Enter sends a finished word, u calls a row back and shows the board,
  // and no other key disturbs them.
  claim if sends { evening.has_departed(old @evening, @evening) }
  claim if calls_back {
    evening.is_called_back(old @evening, @evening) and @scene is :playing
  }

  claim if not sends and not calls_back { leaves_evening_alone(old self, self) }

  // The call-back: nothing else uses it up, and a u that calls nothing back changes nothing.
  claim calls_back or @evening.has_call_back == old @evening.has_call_back
  claim if key is :char('u' | 'U') and not calls_back { identical(self, old self) }

  // The save: a call-back drops one that a lock has kept out, and no key takes back a saved poem.
  claim if calls_back { @save is :not_due } else { identical(@save, old @save) }
  claim if old @save is :saved and (old @evening).is_over() {
    @save is :saved and identical(@evening.poem, old @evening.poem)
  }

  // Pausing and leaving: Esc and p pause at no cost, and q leaves from anywhere. After the last
  // row, only these keys and u do anything.
  claim if (old self).is_running() and key is :escape | :char('p' | 'P') {
    @scene is :paused | :closing_paused and identical(@evening, old @evening)
  }

  claim @has_quit == (old @has_quit or key is :char('q' | 'Q'))
  claim if (old @evening).is_over() {
    key is :escape | :char('p' | 'P' | 'u' | 'U' | 'q' | 'Q') or identical(self, old self)
  }

  if key is :char('q' | 'Q') { @has_quit = true }
  if not @has_room { return }
  match @scene {
    :welcome | :paused if key is :enter | :char(' ' | 'p' | 'P') => @scene = :playing
    :welcome if is_left(key) => @evening.choose(@evening.poem.form.previous())
    :welcome if is_right(key) => @evening.choose(@evening.poem.form.next())
    :playing | :crossing(_) | :closing if key is :char('u' | 'U') => @call_back()
    :playing | :crossing(_) | :closing if key is :escape | :char('p' | 'P') => @pause()
    :playing => @play(key)
    :closing_paused if key is :char('p' | 'P') => @scene = :closing
    :welcome | :paused | :crossing(_) | :closing | :closing_paused => {}
  }
}

fn is_left(key: Key) -> Bool { key is :left | :char('a' | 'A' | 'h' | 'H') }
fn is_right(key: Key) -> Bool { key is :right | :char('d' | 'D' | 'l' | 'L') }

fn App.play(edit self, key: Key) {
  match key {
    _ if is_left(key) => @evening.move_left()
    _ if is_right(key) => @evening.move_right()
    :char(' ') => @evening.pull_brake()
    :backspace | :char('x' | 'X') => @evening.release_all()
    :enter => @send()
    else => {}
  }
}

pub fn App.send(edit self) { @watch_for_train((edit game) => game.send()) }

// The file is only ever added to, so a row that may be in it has gone for good.
pub fn App.can_call_back(self) -> Bool {
  @evening.can_call_back() and not book.may_be_in_file(@save) and not @has_quit
}

fn App.call_back(edit self) {
  if not @can_call_back() { return }
  @evening.call_back()
  @scene = :playing
  @save = :not_due
}

// A crossing train has already written its line, so a pause can cut it short.
pub fn App.pause(edit self) {
  claim identical(@evening, old @evening)
  claim if old @scene is :welcome {
    @scene is :welcome
  } else {
    @scene is :paused | :closing_paused
  }

  if @scene is :welcome { return }
  @scene = if @evening.is_over() { :closing_paused } else { :paused }
}

pub fn App.set_room(edit self, has_room: Bool) {
  claim identical(@evening, old @evening)
  claim if has_room {
    identical(@scene, old @scene)
  } else {
    @scene is :welcome | :paused | :closing_paused
  }

  @has_room = has_room
  if not has_room { @pause() }
}

// The train that a tick would count against.
pub fn App.timed_train(self) -> Size? {
  if @scene is :playing { @evening.train() } else { none }
}

pub fn App.tick(edit self) {
  claim row.moves_in_order(old @evening.row, @evening.row)

  // Time never takes a stopped letter, except with a train that writes the row into the poem.
  claim @evening.row.stops() == (old @evening.row).stops()
    or @evening.train() == old @evening.train() + 1

  // Time neither uses the call-back nor gives it back.
  claim @evening.has_call_back == old @evening.has_call_back

  // No time passes on the welcome or closing screen, in a pause or while a train crosses.
  claim if old @scene is :playing {
    evening.keeps_time(old @evening, @evening)
  } else {
    identical(@evening, old @evening)
  }

  if @scene is :playing {
    @watch_for_train((edit game) => game.tick())
  } else if edit @scene is :crossing(train) and train.ticks < crossing_ticks {
    train.ticks += 1
  } else if @scene is :crossing(_) {
    @scene = if @evening.is_over() { :closing } else { :playing }
  }
}

// Makes a change, and shows the train if that made it depart.
fn App.watch_for_train(edit self, change: fn(edit Evening)) {
  train = @evening.train()
  crossing = Crossing { row: @evening.row, has_fit: @evening.outlook.fit_count > 0 }
  change(edit @evening)
  if @evening.train() != train { @scene = :crossing(crossing) }
}
