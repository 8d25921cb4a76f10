// One evening's game: a row for each train, and the poem that they leave behind.
import random
import ./forms { Form }
import ./hints { Outlook }
import ./poem { Poem }
import ./row { Letter, Period, Row, Stops, width }
import ./timetable
import ./words { Word }

// No two columns spin at the same speed. They're dealt out afresh for each train.
const periods: [Period; width] = [9, 10, 11, 12, 13, 14, 15, 16]

pub type Evening {
  pub readonly list: List<Word>,
  pub readonly row: Row,
  pub readonly poem: Poem,
  // A list can be long, so this is only refreshed when the stopped letters or the poem change.
  pub readonly outlook: Outlook,
  pub readonly ticks_waited: Size,
  pub readonly has_call_back: Bool = true,
  announcements: List<Text>,
  rng: random.Rng,
}
  claim @announcements.size == forms.max_lines - 1 and @poem.lines.size <= @poem.form.line_count

  // Only listed words get into the poem, so each has one sound there if it has one in the list.
  claim every line in @poem.lines {
    if line.word is some(word) { @list.has(word) }
  }
  claim if words.has_one_sound_each(@list) { poem.has_one_sound_per_word(@poem.lines) }

  // What's worked out from the stopped letters is never out of date.
  claim @outlook == hints.outlook(@list, @row.stops(), @poem)
  claim @outlook.useful == hints.useful_letters(@list, @row.stops())
  claim @outlook.spelled == hints.spelled_word(@list, @row.stops())
  claim every method { row.moves_in_order(old @row, @row) and @list == old @list }
  claim every method { @poem.form == old @poem.form or @poem.lines.is_empty() }

  // Only the call-back takes a line out, and once it's used it never comes back.
  claim every method {
    if @has_call_back == old @has_call_back {
      writes_fairly(@list, (old @row).stops(), old @poem, @poem)
    } else {
      is_called_back(old self, self)
    }
  }

// The poem gains at most one line. That has the listed word that the row spelled, if there was one.
spec fn writes_fairly(list: [Word], stops: Stops, before: Poem, after: Poem) -> Bool {
  if after.lines == before.lines { return true }
  if after.lines.size != before.lines.size + 1 or not before.lines.is_prefix_of(after.lines) {
    return false
  }

  line = after.lines[before.lines.size]
  if line.word is some(word) {
    list.has(word) and hints.spells(stops, word.text) and line.points == before.points_for(word)
  } else {
    line.points == 0 and every word in list { not hints.spells(stops, word.text) }
  }
}

pub fn Evening.new(take list: List<Word>, seed: u64, form: Form) -> Evening {
  claim is_permutation(result.list, old list)
  claim result.has_call_back

  var rng = random.new(seed)
  var letters: [Letter; width] = ['a'; width]
  for edit letter in letters { letter = Letter(rng.between('a', 'z')) }
  first_row = Row(letters, shuffled_periods(edit rng))
  announcements = timetable.announcements(edit rng)

  // Suggestions are taken in the list's order.
  rng.shuffle(edit list)
  outlook = hints.outlook(list, first_row.stops(), Poem(form))
  Evening { list, row: first_row, poem: Poem(form), outlook, ticks_waited: 0, announcements, rng }
}

fn shuffled_periods(edit rng: random.Rng) -> [Period; width] {
  var shuffled = copy periods
  rng.shuffle(edit shuffled)
  shuffled
}

// Nothing that's drawn from the seed depends on the form, so this gives the evening that `new`
// would. Once a line is written, it's too late.
pub fn Evening.choose(edit self, form: Form) {
  claim if old @train() == 0 { @poem.form == form }
  claim differs_only_in_form(old self, self)

  if @train() > 0 or form == @poem.form { return }
  @poem = Poem(form)
  @outlook.refresh(@list, @row, @poem)
}

pub spec fn differs_only_in_form(before: Evening, after: Evening) -> Bool {
  after.list == before.list
    and identical(after.row, before.row)
    and after.poem.lines == before.poem.lines
    and after.ticks_waited == before.ticks_waited
    and after.has_call_back == before.has_call_back
    and after.announcements == before.announcements
    and identical(after.rng, before.rng)
}

// Which train is coming, from 0.
pub fn Evening.train(self) -> Size { @poem.lines.size }

pub fn Evening.is_over(self) -> Bool { @train() >= @poem.form.line_count }

pub fn Evening.announcement(self) -> Str {
  require not @is_over()

  if @train() == @poem.form.line_count - 1 { return timetable.last_announcement }
  @announcements[@train()]
}

pub fn Evening.ticks_left(self) -> Int { timetable.ticks_for(@train()) - @ticks_waited }

pub fn Evening.move_left(edit self) { @row.move_left() }
pub fn Evening.move_right(edit self) { @row.move_right() }

pub fn Evening.pull_brake(edit self) {
  claim row.is_brake_pulled(old @row, @row)

  @row.pull_brake()
  @outlook.refresh(@list, @row, @poem)
}

pub fn Evening.release_all(edit self) {
  @row.release_all()
  @outlook.refresh(@list, @row, @poem)
}

pub spec fn Evening.has_word_to_send(self) -> Bool {
  @outlook.spelled is not none and not @is_over()
}

// Sends the row off without waiting for its train, if it spells a word.
pub fn Evening.send(edit self) {
  claim (@train() > old @train()) == (old self).has_word_to_send()
  claim if @train() == old @train() { @row.flaps == old @row.flaps }

  if @outlook.spelled is not none and not @is_over() { @depart() }
}

// A tick brings the train if that's due. Otherwise it turns the flaps, and leaves the brake alone.
pub spec fn keeps_time(before: Evening, after: Evening) -> Bool {
  if before.ticks_waited + 1 >= timetable.ticks_for(before.train()) {
    return has_departed(before, after)
  }

  after.train() == before.train()
    and after.ticks_waited == before.ticks_waited + 1
    and row.has_ticked(before.row, after.row)
    and after.row.brake == before.row.brake
}

// The row has gone into the poem just as it stood. The next train starts with all of its time,
// every flap free and the brake in the first column.
pub spec fn has_departed(before: Evening, after: Evening) -> Bool {
  after.train() == before.train() + 1
    and writes_fairly(before.list, before.row.stops(), before.poem, after.poem)
    and after.ticks_waited == 0
    and after.row.brake == 0
    and every flap in after.row.flaps { not flap.is_stopped }
}

pub fn Evening.tick(edit self) {
  // Time never takes a stopped letter, except with a train that writes the row into the poem.
  claim @row.stops() == (old @row).stops() or @train() == old @train() + 1

  if @is_over() { return }
  if @ticks_left() <= 1 { return @depart() }
  @ticks_waited += 1
  @row.tick()
}

fn Evening.depart(edit self) {
  require not @is_over()
  claim has_departed(old self, self)

  @poem.add(copy @announcement(), @outlook.spelled)
  @row.wipe(shuffled_periods(edit @rng))
  @ticks_waited = 0
  @outlook.refresh(@list, @row, @poem)
}

// The call-back is spent, and the latest line is gone. Its train has all of its time again, with
// the same announcement, and the board is untouched.
pub spec fn is_called_back(before: Evening, after: Evening) -> Bool {
  before.has_call_back
    and not after.has_call_back
    and after.poem.form == before.poem.form
    and poem.has_one_more(after.poem.lines, before.poem.lines)
    and after.ticks_waited == 0
    and after.announcements == before.announcements
    and identical(after.row, before.row)
}

pub fn Evening.can_call_back(self) -> Bool { @has_call_back and @train() > 0 }

pub fn Evening.call_back(edit self) {
  require @can_call_back()
  claim is_called_back(old self, self)

  // The poem is the very one that the row departed from, so it's scored and judged as that was.
  claim every earlier: Poem {
    if earlier.form == @poem.form and poem.has_one_more(earlier.lines, old @poem.lines) {
      identical(@poem, earlier)
    }
  }

  @has_call_back = false
  @poem.remove_last()
  @ticks_waited = 0
  @outlook.refresh(@list, @row, @poem)
}
