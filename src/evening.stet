// One evening's game.
import arrays
import random
import ./hints { Lights }
import ./row { Letter, Period, Row, width }
import ./words { Word }

// No two columns spin at the same speed.
const periods: [Period; width] = [9, 10, 11, 12, 13, 14, 15, 16]

pub type Evening {
  pub readonly list: List<Word>,
  pub readonly row: Row,
  // A list can be long, so this is only worked out when a flap is stopped or let go.
  pub readonly useful: Lights,
}
  // The lit letters are never out of date.
  claim @useful == hints.useful_letters(@list, @row.stops())
  claim every method { row.moves_in_order(old @row, @row) and @list == old @list }

pub fn Evening.new(take list: List<Word>, seed: u64) -> Evening {
  var rng = random.new(seed)
  letters: [Letter; width] = arrays.filled_by(_ => Letter(rng.between('a', 'z')))
  first_row = Row(letters, shuffled_periods(edit rng))
  useful = hints.useful_letters(list, first_row.stops())
  Evening { list, row: first_row, useful }
}

fn shuffled_periods(edit rng: random.Rng) -> [Period; width] {
  var shuffled = copy periods
  rng.shuffle(edit shuffled)
  shuffled
}

pub fn Evening.move_left(edit self) { @row.move_left() }
pub fn Evening.move_right(edit self) { @row.move_right() }

pub fn Evening.pull_brake(edit self) {
  @row.pull_brake()
  @useful = hints.useful_letters(@list, @row.stops())
}

pub fn Evening.tick(edit self) { @row.tick() }
