// The evening's poem, and what its words score.
import ./row
import ./words { Word }

pub const verse_size = 4

// The most is for a rhyme that fills the row.
pub type Points = Int where 0 <= it <= 2 * row.width * row.width

// Each train's announcement opens a line, and its row ends it. A row that was wiped has no word.
pub data Line { opening: Text, word: Word?, points: Points }

pub type Poem { pub readonly lines: List<Line> = [] }
  // A line that's been written is never changed or lost.
  claim every method { (old @lines).is_prefix_of(@lines) }

  // Every word scores something, so the best line has a word if any line does.
  claim every line in @lines { (line.points > 0) == (line.word is not none) }

pub fn Poem.new() -> Poem { Poem {} }

pub fn Poem.score(self) -> Int { @lines.sum(line => line.points) }

// The lines so far of the verse that the next line belongs to.
pub fn Poem.verse(self) -> [Line] { @lines[@lines.size - @lines.size % verse_size..] }

pub spec fn rhymes_in(lines: [Line], word: Word) -> Bool {
  is_new = every line in lines { line.word?.text != word.text }
  is_new and any at in 0..lines.size {
    at / 4 == lines.size / 4 and lines[at].word?.sound == word.sound
  }
}

// A word rhymes if it's new to the poem, and ends on the same sound as a word of its verse.
pub fn Poem.would_rhyme(self, word: Word) -> Bool {
  claim result == rhymes_in(@lines, word)

  @verse().any(line => line.word is some(other) and other.sound == word.sound)
    and not @lines.any(line => line.word is some(other) and other.text == word.text)
}

pub fn Poem.points_for(self, word: Word) -> Points {
  claim result == word.text.size * word.text.size * if rhymes_in(@lines, word) { 2 } else { 1 }

  by_length = word.text.size * word.text.size
  if @would_rhyme(word) { 2 * by_length } else { by_length }
}

pub fn Poem.add(edit self, opening: Str, word: Word?) {
  claim @lines.size == old @lines.size + 1 and @lines[old @lines.size].word == word
  claim @lines[old @lines.size].points
    == if word is some(found) { (old self).points_for(found) } else { 0 }

  points = if word is some(finished) { @points_for(finished) } else { 0 }
  @lines.push(Line { opening, word, points })
}

// The station's clock as the train for this line departs.
pub fn departure_time(line: Size) -> Text {
  minutes = 18 * 60 + 5 + 31 * line
  "{minutes / 60}:{(minutes % 60).zero_pad(2)}"
}

pub spec fn wording(line: Line) -> [u8] {
  word = line.word else return line.opening.trim_suffix(",").bytes + "...".bytes
  line.opening.bytes + [' '] + word.text.bytes
}

pub fn Line.text(self) -> Text {
  claim result.bytes == wording(self)

  if @word is some(word) { "{@opening} {word.text}" } else { "{@opening.trim_suffix(",")}..." }
}

// A poem is named after its best word, so one with no words has no title.
pub fn Poem.title(self) -> Text? {
  best = try @lines.find_max_by(line => line.points)
  word = try @lines[best].word
  "The {departure_time(best)} to {word.text[..1].upper_ascii()}{word.text[1..]}"
}

// Every line, once and in order, with a blank line before each verse of four.
pub spec fn set_out(lines: [Line]) -> [u8] {
  last = lines.last() else return []
  earlier = lines[..lines.size - 1]
  set_out(earlier) + (if earlier.size % 4 == 0 { ['\n'] } else { [] }) + wording(last) + ['\n']
}

// Returns the poem as it's saved, or none if it has no words.
pub fn Poem.text(self) -> Text? {
  claim (result is none) == every line in @lines { line.word is none }
  claim if result is some(text) {
    total = @score().with_noun("point", "points")
    @title() is some(title)
      and text.bytes == "{title}\n".bytes + set_out(@lines) + "\n({total})\n".bytes
  }

  var text = "{try @title()}\n"
  spec heading = text.bytes
  spec var done = 0
  for verse in @lines.chunks(verse_size) {
    invariant 0 <= done <= @lines.size and (done % 4 == 0 or done == @lines.size)
    invariant _rest.remaining() == @lines[done..].chunks(verse_size).remaining()
    invariant text.bytes == heading + set_out(@lines[..done])

    text.add("\n")
    for at, line in verse {
      invariant text.bytes
        == heading + set_out(@lines[..done + at]) + if at == 0 { ['\n'] } else { [] }

      text.add("{line.text()}\n")
    }

    spec done += verse.size
  }

  text + "\n({@score().with_noun("point", "points")})\n"
}
