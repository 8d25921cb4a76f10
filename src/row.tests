fn sample_row() -> Row {
  Row(['a', 'a', 'a', 'a', 'y', 'y', 'y', 'y'], [1, 2, 3, 4, 1, 2, 3, 4])
}

fn Row.shown(self) -> Text { @flaps.map(flap => "{Char(flap.letter)}").join("") }

test "each flap turns at its own speed, and A follows Z" {
  var row = sample_row()
  for _ in 0..6 { row.tick() }
  expect row.shown() == "gdcbebaz"
}

test "a flap stays on the letter that was caught until it's let go" {
  var row = sample_row()
  row.tick()
  row.pull_brake()
  for _ in 0..100 { row.tick() }
  expect row.stops() == [some('b'), none, none, none, none, none, none, none]

  row.pull_brake()
  row.tick()
  expect row.flaps[0].letter == 'c' and row.stops()[0] is none
}

test "the brake stops at the ends of the row" {
  var row = sample_row()
  row.move_left()
  expect row.brake == 0
  for _ in 0..20 { row.move_right() }
  expect row.brake == 7
}
