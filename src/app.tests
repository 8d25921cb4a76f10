import ./evening { evening_with }
import ./hints { stops_of }

pub fn playing(list: Str, seed: u64 = 1, form: Form = :free) -> App {
  App { ..App(evening_with(list, seed, form)), scene: :playing }
}

pub fn catch_letters(edit state: App, pattern: Str) {
  evening.catch_letters(edit state.evening, pattern)
}

pub fn run_for(edit state: App, ticks: Int) {
  for _ in 0..ticks { state.tick() }
}

test "nothing moves before the game starts, or while it's paused" {
  var state = App(evening_with("sea"))
  run_for(edit state, 100)
  state.press(:char(' '))
  run_for(edit state, 3)
  state.press(:char('p'))
  run_for(edit state, 100)
  state.press(:char(' '))
  expect state.scene is :playing and state.evening.ticks_waited == 3
  expect state.evening.row.stops().all(stop => stop is none)
}

test "the game waits while the terminal is too small, and until the player is ready" {
  var state = playing("sea")
  state.set_room(false)
  state.press(:enter)
  state.set_room(true)
  run_for(edit state, 100)
  expect state.scene is :paused and state.evening.ticks_waited == 0
}

test "Space catches nothing while a train crosses, and the next train loses no time" {
  var state = playing("sea")
  catch_letters(edit state, "sea")
  state.press(:enter)
  state.press(:char(' '))
  run_for(edit state, crossing_ticks + 1)
  expect state.scene is :playing and state.evening.ticks_waited == 0
  expect state.evening.train() == 1 and state.evening.row.stops()[0] is none
}

test "an evening that's left alone comes to an end" {
  var state = playing("sea")
  run_for(edit state, 20_000)
  expect state.evening.is_over() and state.evening.train() == 12
}

test "each of the keys for left and right moves the brake its own way" {
  (left, right): (Key, Key) = each(
    (:left, :right),
    (:char('a'), :char('d')),
    (:char('A'), :char('D')),
    (:char('h'), :char('l')),
    (:char('H'), :char('L')),
  )
  var state = playing("sea")
  for _ in 0..3 { state.press(right) }
  expect state.evening.row.brake == 3
  state.press(left)
  expect state.evening.row.brake == 2
}

test "Backspace and x let every flap go, and leave the brake where it is" {
  var state = playing("sea")
  catch_letters(edit state, "s.a....z")
  expect state.evening.row.stops() == stops_of("s.a....z")
  state.press(each(:backspace, :char('x'), :char('X')))
  expect state.evening.row.stops() == stops_of("") and state.evening.row.brake == 7
}

test "Enter, Space and p each start the game or end a pause, and an arrow does neither" {
  var state = App { ..App(evening_with("sea")), scene: each(:welcome, :paused) }
  state.press(:right)
  expect state.scene is not :playing
  state.press(each(:enter, :char(' '), :char('p'), :char('P')))
  expect state.scene is :playing
}

test "the brake's keys choose the form on the welcome screen, and stop at the ends" {
  (left, right): (Key, Key) =
    each((:left, :right), (:char('a'), :char('D')), (:char('H'), :char('l')))
  var state = App(evening_with("sea")), seen = List<Text>()
  for key in [left] + List.filled(5, right) + [left, left] {
    state.press(key)
    seen.push(state.evening.poem.form.name)
  }

  expect seen.join(" ") == "free limerick ballad terza sonnet sonnet terza ballad"
  for key in [:enter, right, :char('p'), right] { state.press(key) }
  expect state.evening.poem.form is :ballad
}

// The first row has just departed, and its train is crossing.
fn after_one_row() -> App {
  var state = playing("sea")
  catch_letters(edit state, "sea")
  state.press(:enter)
  state
}

test "u calls a row back as its train crosses or at any time after, and the board is back at once" {
  var state = after_one_row()
  run_for(edit state, each(0, crossing_ticks, crossing_ticks + 1, 1500))
  board = state.evening.row
  state.press(each(:char('u'), :char('U')))
  expect state.scene is :playing and state.evening.row == board
  expect state.evening.train() == 0 and not state.evening.has_call_back
}

test "u does nothing before a row departs, in a pause, without room or after q, and isn't used up" {
  var state = after_one_row()
  match each(0..6) {
    0 => state = App(evening_with("sea"))
    1 => state = playing("sea")
    2 => state.pause()
    3 => state.set_room(false)
    4 => state.press(:char('q'))
    else => {
      state.set_room(false)
      state.set_room(true)
    }
  }

  before = copy state
  state.press(:char('u'))
  expect state.scene == before.scene and state.evening.poem == before.evening.poem
  expect state.evening.has_call_back
}

test "a second u neither takes another line nor stops a train" {
  var state = after_one_row()
  state.press(:char('u'))
  run_for(edit state, state.evening.ticks_left())
  state.press(:char('u'))
  expect state.scene is :crossing(_) and state.evening.train() == 1
}

test "only p ends a pause on the closing screen" {
  var state = playing("sea")
  run_for(edit state, 20_000)
  for key in [Key.escape, :char(' '), :enter] { state.press(key) }
  expect state.evening.is_over() and state.scene is :closing_paused
  state.press(:char('p'))
  expect state.scene is :closing
}
