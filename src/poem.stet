// The evening's poem, and what its words score.
import ./forms { Form }
import ./row
import ./words { Word }

// The most is for a rhyme that fills the row.
pub type Points = Int where 0 <= it <= 2 * row.width * row.width

// Each train's announcement opens a line, and its row ends it. A row that was wiped has no word.
pub data Line { opening: Text, word: Word?, points: Points }

pub type Poem { pub readonly form: Form, pub readonly lines: List<Line> = [] }
  // A line that's been written is never changed or lost.
  claim every method { (old @lines).is_prefix_of(@lines) and @form == old @form }

  // Every word scores something, so the best line has a word if any line does.
  claim every line in @lines { (line.points > 0) == (line.word is not none) }

pub fn Poem.new(form: Form) -> Poem { Poem { form } }

pub fn Poem.score(self) -> Int { @lines.sum(line => line.points) }

// The lines so far of the verse that the next line belongs to.
pub fn Poem.verse(self) -> [Line] { @lines[@form.verse_start(@lines.size)..] }

pub spec fn rhymes_in(lines: [Line], word: Word) -> Bool {
  is_new = every line in lines { line.word?.text != word.text }
  is_new and any at in 0..lines.size {
    at / 4 == lines.size / 4 and lines[at].word?.sound == word.sound
  }
}

// A word rhymes if it's new to the poem, and ends on the same sound as a word of its verse.
pub fn Poem.would_rhyme(self, word: Word) -> Bool {
  claim result == rhymes_in(@lines, word)

  @verse().any(line => line.word is some(other) and other.sound == word.sound)
    and not @lines.any(line => line.word is some(other) and other.text == word.text)
}

pub fn Poem.points_for(self, word: Word) -> Points {
  claim result == word.text.size * word.text.size * if rhymes_in(@lines, word) { 2 } else { 1 }

  by_length = word.text.size * word.text.size
  if @would_rhyme(word) { 2 * by_length } else { by_length }
}

pub fn Poem.add(edit self, opening: Str, word: Word?) {
  claim @lines.size == old @lines.size + 1 and @lines[old @lines.size].word == word
  claim @lines[old @lines.size].points
    == if word is some(found) { (old self).points_for(found) } else { 0 }

  points = if word is some(finished) { @points_for(finished) } else { 0 }
  @lines.push(Line { opening, word, points })
}

// The station's clock as the train for this line departs.
pub fn departure_time(line: Size) -> Text {
  minutes = 18 * 60 + 5 + 31 * line
  "{(minutes / 60 % 24).zero_pad(2)}:{(minutes % 60).zero_pad(2)}"
}

pub spec fn wording(line: Line) -> [u8] {
  word = line.word else return line.opening.trim_suffix(",").bytes + "...".bytes
  line.opening.bytes + [' '] + word.text.bytes
}

pub fn Line.text(self) -> Text {
  claim result.bytes == wording(self)

  if @word is some(word) { "{@opening} {word.text}" } else { "{@opening.trim_suffix(",")}..." }
}

// A poem is named after its best word, so one with no words has no title.
pub fn Poem.title(self) -> Text? {
  best = try @lines.find_max_by(line => line.points)
  word = try @lines[best].word
  "The {departure_time(best)} to {word.text[..1].upper_ascii()}{word.text[1..]}"
}

// Every line, once and in order, with a blank line before each verse.
pub spec fn set_out(form: Form, lines: [Line]) -> [u8] {
  last = lines.last() else return []
  earlier = lines[..lines.size - 1]
  gap = if earlier.size % form.verse_size == 0 { "\n" } else { "" }
  set_out(form, earlier) + gap.bytes + wording(last) + ['\n']
}

// Returns the poem as it's saved, or none if it has no words.
pub fn Poem.text(self) -> Text? {
  claim (result is none) == every line in @lines { line.word is none }
  claim if result is some(text) {
    total = @score().with_noun("point", "points")
    @title() is some(title)
      and text.bytes == "{title}\n".bytes + set_out(@form, @lines) + "\n({total})\n".bytes
  }

  var text = "{try @title()}\n"
  spec heading = text.bytes
  for at, line in @lines {
    invariant text.bytes == heading + set_out(@form, @lines[..at])

    if at == @form.verse_start(at) { text.add("\n") }
    text.add("{line.text()}\n")
  }

  text + "\n({@score().with_noun("point", "points")})\n"
}
