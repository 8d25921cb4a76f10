// The evening's poem, and what its words score.
//
// Words rhyme if they have the same sound. It takes more than that to score double: see `doubles`.
import ./forms { Form }
import ./row
import ./words { Word }

// The most is for a doubled word that fills the row.
pub type Points = Int where 0 <= it <= 2 * row.width * row.width

// What a line does for its form. In free verse a word that doubles answers, and any other is plain.
pub type Role = sets | answers | breaks | plain

// Each train's announcement opens a line, and its row ends it. A row that was wiped has no word.
pub data Line { opening: Text, word: Word?, role: Role, points: Points }

pub type Poem { pub readonly form: Form, pub readonly lines: List<Line> = [] }
  // A line that's been written is never changed, and only the latest can be taken out.
  claim every method {
    ((old @lines).is_prefix_of(@lines) or has_one_more(@lines, old @lines)) and @form == old @form
  }

  // Every word scores something, so the best line has a word if any line does.
  claim every line in @lines { (line.points > 0) == (line.word is not none) }

  // Free verse has nothing to set or break.
  claim if @form is :free {
    every line in @lines { line.role is :answers | :plain }
  }

  // A letter's rhyme is set just once, and by a word.
  claim every line in @lines {
    if line.role is :sets { line.word is not none }
  }
  claim every a in 0..@lines.size, b in 0..a {
    if @lines[a].role is :sets and @lines[b].role is :sets { @form.letter(a) != @form.letter(b) }
  }

  // Until the form breaks, each line's letter has its rhyme, from that line or an earlier one.
  claim if @form is not :free {
    every a in 0..@lines.size {
      any b in 0..=a {
        @lines[b].role is :breaks
          or (@lines[b].role is :sets and @form.letter(a) == @form.letter(b))
      }
    }
  }

  // Judging each line as it comes gives the same verdict as reading the poem whole. That's so up to
  // any line, since the latest can be taken out.
  claim every count in 0..=@lines.size { is_judged_rightly(@form, @lines[..count]) }

spec fn is_judged_rightly(form: Form, lines: [Line]) -> Bool {
  if form is not :free and has_one_sound_per_word(lines) {
    lines.any(line => line.role is :breaks) == not follows_scheme(form, lines)
  }
}

pub spec fn has_one_more(fewer: [Line], more: [Line]) -> Bool {
  more.size == fewer.size + 1 and fewer.is_prefix_of(more)
}

// Every line has a word, no word repeats, and lines rhyme just where their scheme letters match.
pub spec fn follows_scheme(form: Form, lines: [Line]) -> Bool {
  (every line in lines { line.word is not none }) and every a in 0..lines.size, b in 0..a {
    lines[a].word?.text != lines[b].word?.text
      and (lines[a].word?.sound == lines[b].word?.sound) == (form.letter(a) == form.letter(b))
  }
}

// This holds of words from one list, where a repeated word keeps its first sound.
pub spec fn has_one_sound_per_word(lines: [Line]) -> Bool {
  every a in 0..lines.size, b in 0..a {
    if lines[a].word?.text == lines[b].word?.text { lines[a].word?.sound == lines[b].word?.sound }
  }
}

pub fn Poem.new(form: Form) -> Poem { Poem { form } }

pub fn Poem.is_broken(self) -> Bool { @lines.any(line => line.role is :breaks) }

pub fn Poem.is_kept(self) -> Bool {
  claim if has_one_sound_per_word(@lines) {
    result
      == (@form is not :free and @lines.size == @form.scheme.size and follows_scheme(@form, @lines))
  }

  @form is not :free and @lines.size == @form.line_count and not @is_broken()
}

pub fn Poem.score(self) -> Int {
  claim result == @lines.sum(line => line.points) + if @is_kept() { 10 * @lines.size } else { 0 }

  @lines.sum(line => line.points) + if @is_kept() { @form.bonus() } else { 0 }
}

// The lines so far of the verse that the next line belongs to.
pub fn Poem.verse(self) -> [Line] { @lines[@form.verse_start(@lines.size)..] }

// The word that set the next line's rhyme, if one has.
pub fn Poem.word_to_answer(self) -> read Word? {
  for at, line in @lines {
    if line.role is :sets and @form.letter(at) == @form.letter(@lines.size) { return line.word }
  }

  none
}

fn Poem.has_word(self, word: Word) -> Bool {
  @lines.any(line => line.word is some(other) and other.text == word.text)
}

fn has_rhyme(lines: [Line], word: Word) -> Bool {
  lines.any(line => line.word is some(other) and other.sound == word.sound)
}

// `setter` needn't be in the poem yet.
pub fn Poem.could_answer(self, setter: Word, word: Word) -> Bool {
  word.sound == setter.sound and word.text != setter.text and not @has_word(word)
}

pub spec fn is_new(lines: [Line], word: Word) -> Bool {
  every line in lines { line.word?.text != word.text }
}

// The word is new to the poem. In free verse it rhymes with a word of its verse, and in any other
// form with the word that set its letter's rhyme.
pub spec fn doubles(so_far: Poem, word: Word) -> Bool {
  next = so_far.lines.size
  is_new(so_far.lines, word) and any at in 0..next {
    so_far.lines[at].word?.sound == word.sound
      and if so_far.form is :free {
        at / 4 == next / 4
      } else {
        so_far.lines[at].role is :sets and so_far.form.letter(at) == so_far.form.letter(next)
      }
  }
}

pub fn Poem.would_double(self, word: Word) -> Bool {
  claim result == doubles(self, word)

  if @form is :free { return has_rhyme(@verse(), word) and not @has_word(word) }
  @word_to_answer() is some(setter) and @could_answer(setter, word)
}

// What this word would do on the next line.
pub fn Poem.role_of(self, word: Word) -> Role {
  claim (result is :answers) == doubles(self, word)

  // A word sets a rhyme if its letter has none, and no other letter has this one.
  claim (result is :sets)
    == (@form is not :free and every at, line in @lines {
      if line.role is :sets {
        @form.letter(at) != @form.letter(@lines.size) and line.word?.sound != word.sound
      }
    })

  if @would_double(word) { return :answers }
  if @form is :free { return :plain }
  is_taken = @lines.any(line => line.role is :sets and line.word?.sound == word.sound)
  if is_taken or @word_to_answer() is not none { :breaks } else { :sets }
}

pub fn Poem.points_for(self, word: Word) -> Points {
  claim result == word.text.size * word.text.size * if doubles(self, word) { 2 } else { 1 }

  by_length = word.text.size * word.text.size
  if @would_double(word) { 2 * by_length } else { by_length }
}

pub fn Poem.add(edit self, opening: Str, word: Word?) {
  claim @lines.size == old @lines.size + 1 and @lines[old @lines.size].word == word
  claim @lines[old @lines.size].points
    == if word is some(found) { (old self).points_for(found) } else { 0 }
  claim if word is some(found) { @lines[old @lines.size].role == (old self).role_of(found) }

  spec earlier = @lines
  prove is_judged_rightly(@form, earlier) by { prove earlier[..earlier.size] == earlier }
  @lines.push(
    if word is some(finished) {
      Line { opening, word, role: @role_of(finished), points: @points_for(finished) }
    } else {
      Line { opening, word, role: if @form is :free { :plain } else { :breaks }, points: 0 }
    }
  )

  prove is_judged_rightly(@form, @lines)
  prove every count in 0..=@lines.size {
    @lines[..count] == if count == @lines.size { @lines } else { earlier[..count] }
  }
}

// The score, the rhymes and the verdict are all read from the lines, so nothing else needs undoing.
pub fn Poem.remove_last(edit self) {
  require not @lines.is_empty()
  claim has_one_more(@lines, old @lines)

  @lines.truncate(@lines.size - 1)
}

// The station's clock as the train for this line departs.
pub fn departure_time(line: Size) -> Text {
  minutes = 18 * 60 + 5 + 31 * line
  "{(minutes / 60 % 24).zero_pad(2)}:{(minutes % 60).zero_pad(2)}"
}

pub spec fn wording(line: Line) -> [u8] {
  word = line.word else return line.opening.trim_suffix(",").bytes + "...".bytes
  line.opening.bytes + [' '] + word.text.bytes
}

pub fn Line.text(self) -> Text {
  claim result.bytes == wording(self)

  if @word is some(word) { "{@opening} {word.text}" } else { "{@opening.trim_suffix(",")}..." }
}

// A poem is named after its best word, so one with no words has no title.
pub fn Poem.title(self) -> Text? {
  best = try @lines.find_max_by(line => line.points)
  word = try @lines[best].word
  "The {departure_time(best)} to {word.text[..1].upper_ascii()}{word.text[1..]}"
}

// Every line, once and in order, with a blank line before each verse.
pub spec fn set_out(form: Form, lines: [Line]) -> [u8] {
  last = lines.last() else return []
  earlier = lines[..lines.size - 1]
  gap = if earlier.size % form.verse_size == 0 { "\n" } else { "" }
  set_out(form, earlier) + gap.bytes + wording(last) + ['\n']
}

fn Poem.total(self) -> Text {
  // It gives the whole score, and says "kept" only of a poem that is.
  claim result.bytes
    == (if @form is :free { [] } else { "{@form.name}, ".bytes })
      + (if @is_kept() { "kept, ".bytes } else { [] })
      + @score().with_noun("point", "points").bytes

  points = @score().with_noun("point", "points")
  if @form is :free { return points }
  if @is_kept() { "{@form.name}, kept, {points}" } else { "{@form.name}, {points}" }
}

// Returns the poem as it's saved, or none if it has no words.
pub fn Poem.text(self) -> Text? {
  claim (result is none) == every line in @lines { line.word is none }
  claim if result is some(text) {
    @title() is some(title)
      and text.bytes == "{title}\n".bytes + set_out(@form, @lines) + "\n({@total()})\n".bytes
  }

  var text = "{try @title()}\n"
  spec heading = text.bytes
  for at, line in @lines {
    invariant text.bytes == heading + set_out(@form, @lines[..at])

    if at == @form.verse_start(at) { text.add("\n") }
    text.add("{line.text()}\n")
  }

  text + "\n({@total()})\n"
}
