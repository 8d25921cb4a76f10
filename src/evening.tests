import ./samples { rhyming_list }

pub fn evening_with(list: Str, seed: u64 = 1, form: Form = :free) -> Evening {
  Evening(words.parse(list).words, seed, form)
}

// Catches these letters, waiting for each to come round. A dot leaves its flap alone.
pub fn catch_letters(edit game: Evening, pattern: Str) {
  for _ in 0..width { game.move_left() }
  for column, letter in pattern.bytes {
    if letter != '.' {
      while game.row.flaps[column].letter != letter { game.tick() }
      game.pull_brake()
    }

    game.move_right()
  }
}

fn wait_for_train(edit game: Evening) {
  for _ in 0..game.ticks_left() { game.tick() }
}

fn Evening.written(self) -> Text {
  @poem.lines.map(line => if line.word is some(word) { "{word.text}" } else { "-" }).join(" ")
}

test "a word can be sent early, and anything else can't" {
  var game = evening_with("sea seat")
  catch_letters(edit game, "se")
  game.send()
  expect game.written() == ""

  catch_letters(edit game, "..a")
  game.send()
  expect game.written() == "sea" and game.poem.score() == 9
  expect game.row.stops().all(stop => stop is none) and game.row.brake == 0
}

test "the train takes a finished word, and wipes anything else" {
  var game = evening_with("sea seat")
  catch_letters(edit game, "sea")
  wait_for_train(edit game)
  catch_letters(edit game, "se.t")
  wait_for_train(edit game)
  expect game.written() == "sea -"
}

test "a train isn't early" {
  var game = evening_with("sea")
  for _ in 0..1799 { game.tick() }
  expect game.train() == 0
  game.tick()
  expect game.train() == 1
}

test "letting go of a bad catch lights the letters again" {
  var game = evening_with("sea")
  catch_letters(edit game, "x")
  expect not game.outlook.useful.has(1, 'e')
  game.release_all()
  expect game.outlook.useful.has(1, 'e')
}

test "each of a form's trains has its own speeds and announcement" (seed: u16) {
  (form, trains): (Form, Size) =
    each((:free, 12), (:limerick, 5), (:ballad, 12), (:terza, 11), (:sonnet, 14))
  var game = evening_with("sea", seed, form)
  while not game.is_over() {
    expect Set.of(game.row.flaps.map(flap => flap.period)).size == width
    game.depart()
  }

  game.tick()
  expect game.train() == trains
  expect Set.of(game.poem.lines.map(line => line.opening)).size == trains
  expect game.poem.lines[trains - 1].opening == "This service terminates at"
}

test "every letter comes round twice, even for the last train" {
  slowest_lap = 26 * (periods.max() else panic("there are periods"))
  expect 2 * slowest_lap < timetable.ticks_for(forms.max_lines - 1)
}

test "each train deals the same speeds out afresh" {
  var game = evening_with("sea"), deals = Set<List<Period>>()
  while not game.is_over() {
    deal = game.row.flaps.map(flap => flap.period)
    expect deal.sorted() == [9, 10, 11, 12, 13, 14, 15, 16]
    deals.add(deal)
    game.depart()
  }

  expect deals.size == 12
}

// These answers were recorded before the game had forms.
test "a seed gives the free verse that it always has" {
  var game = evening_with(rhyming_list, 5), deals = List<Text>()
  for word in ["moon", "june", "soon", "spoon"] {
    letters = game.row.flaps.map(flap => "{Char(flap.letter)}{flap.period}").join(" ")
    deals.push("{letters}: {game.outlook.other_ideas[..3].join(" ")}")
    catch_letters(edit game, word)
    game.send()
  }

  expect deals == [
    "h9 p12 q15 v13 n10 u14 n16 v11: shell gold moon",
    "m11 o14 o12 n16 s13 i9 w15 v10: gold moon train",
    "j14 u9 n16 e11 t12 h15 q13 l10: moon train rain",
    "s11 o13 o14 n10 x9 z16 q12 a15: train rain june",
  ]
  expect game.poem.lines.map(line => line.points) == [16, 32, 32, 50]
  expect game.poem.text()?.ends_with(" spoon\n\n(130 points)\n") == true
  while not game.is_over() { game.depart() }
  expect game.poem.text() == """
    The 19:38 to Spoon

    The guard is whistling moon
    The rails are humming june
    In the quiet car, only soon
    The night mail carries spoon

    Running late, by way of...
    A ticket, one way, to...
    Beyond the signals...
    Stand well back from the...

    Under the clock I wait for...
    No smoking, and no...
    Through the window...
    This service terminates at...

    (130 points)

    """
}

test "a seed and a form give the same evening, however the form was chosen" (
  seed: u64,
  first: Form,
  form: Form,
) {
  var chosen = evening_with(rhyming_list, seed, first)
  var given = evening_with(rhyming_list, seed, form)
  chosen.choose(form)
  while not given.is_over() {
    expect chosen.row == given.row and chosen.outlook == given.outlook
    chosen.depart()
    given.depart()
  }

  expect chosen.is_over() and chosen.poem == given.poem
}

// Catches the letters in whatever order they come, to beat any train. A dash lets a row be wiped.
fn play_row(edit game: Evening, word: Str) {
  if word == "-" { return wait_for_train(edit game) }
  while game.outlook.spelled?.text != word {
    game.tick()
    for _ in 0..width { game.move_left() }
    for column, letter in word.bytes {
      flap = game.row.flaps[column]
      if flap.letter == letter and not flap.is_stopped { game.pull_brake() }
      game.move_right()
    }
  }

  game.send()
}

test "a row that's called back leaves no trace, whichever line it was and whatever it did" {
  (form, rows): (Form, Str) = each(
    (:free, "moon night rain june soon spoon - sea tree moon kite light"),
    (:limerick, "moon june night kite spoon"),
    (:limerick, "- moon orange star june"),
    (:sonnet, "moon night spoon kite rain star train far sea bell tree shell gold cold"),
  )
  slip = each("-", "moon", "soon", "light", "orange")
  planned = rows.words().list()
  for slip_at in 0..planned.size {
    var slipped = evening_with(rhyming_list, 5, form), clean = evening_with(rhyming_list, 5, form)
    for at, word in planned {
      if at == slip_at {
        play_row(edit slipped, slip)
        slipped.call_back()
      }

      expect slipped.poem == clean.poem and slipped.outlook == clean.outlook
      expect slipped.ticks_left() == clean.ticks_left()
      expect slipped.can_call_back() == (0 < at < slip_at)
      play_row(edit slipped, word)
      play_row(edit clean, word)
    }

    expect slipped.is_over() and slipped.poem == clean.poem
  }
}

test "a word that's called back is new again, unless an earlier line has it too" {
  (slip, points) = each(("june", 32), ("moon", 16))
  var game = evening_with(rhyming_list)
  for word in ["moon", slip] { play_row(edit game, word) }
  game.call_back()
  play_row(edit game, slip)
  expect game.poem.lines.map(line => line.points) == [16, points]
}

test "a call-back leaves the flaps and the brake as they are, and gives the train all its time" {
  var game = evening_with(rhyming_list)
  play_row(edit game, "moon")
  catch_letters(edit game, "s.o")
  board = game.row
  expect game.ticks_waited > 0
  game.call_back()
  expect game.row == board and game.ticks_left() == 1800
}
