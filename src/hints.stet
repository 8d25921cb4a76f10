// Which words a row can still become, and which letters lead to them.
import ./poem { Poem }
import ./row { Column, Letter, Row, Stops, width }
import ./words { Word }

// A set of letters for each column.
pub type Lights { is_lit: [[Bool; 26]; width] = [[false; 26]; width] }

Lights is Equal

pub fn Lights.has(self, column: Column, letter: Letter) -> Bool { @is_lit[column][letter - 'a'] }

// A word starts in the first column, so one that ends before a stopped flap doesn't fit.
pub spec fn has_letter(text: Str, column: Int, letter: u8) -> Bool {
  0 <= column < text.size and text[column] == letter
}

pub spec fn agrees_with(text: Str, stops: Stops) -> Bool {
  every column in 0..width {
    if stops[column] is some(letter) { has_letter(text, column, letter) }
  }
}

pub fn fits(text: Str, stops: Stops) -> Bool {
  claim result == agrees_with(text, stops)

  for column, stop in stops {
    if stop is some(letter) and text.get(column) != letter { return false }
  }

  true
}

fn Lights.add(edit self, word: Word) {
  claim every column: Column, letter: Letter {
    @has(column, letter)
      == ((old self).has(column, letter) or has_letter(word.text, column, letter))
  }

  for column, letter in word.text.bytes { @is_lit[column][letter - 'a'] = true }
}

pub fn useful_letters(list: [Word], stops: Stops) -> Lights {
  // A letter is lit exactly when some listed word fits it and every letter that's stopped.
  claim every column: Column, letter: Letter {
    result.has(column, letter) == any word in list {
      has_letter(word.text, column, letter) and agrees_with(word.text, stops)
    }
  }

  var lights = Lights {}
  for word in list {
    if fits(word.text, stops) { lights.add(word) }
  }

  lights
}

// The stopped letters are all of this word's letters, and no others.
pub spec fn spells(stops: Stops, text: Str) -> Bool {
  text.size <= width and every column in 0..width {
    if column < text.size {
      stops[column] is some(letter) and letter == text[column]
    } else {
      stops[column] is none
    }
  }
}

pub fn spelled_word(list: [Word], stops: Stops) -> Word? {
  claim if result is some(word) { list.has(word) and spells(stops, word.text) }
  claim if result is none {
    every word in list { not spells(stops, word.text) }
  }

  for word in list {
    if fits(word.text, stops) and stops[..word.text.size].all(stop => stop is not none) {
      return word
    }
  }

  none
}

// More than enough to fill a line of the screen.
const max_ideas = 24

// All that follows from the letters that are stopped.
pub data Outlook {
  useful: Lights,
  spelled: Word?,
  // The useful letters that lead to a word that would score double.
  doubling: Lights,
  // How many words still fit, and a few of those that would and wouldn't score double.
  fit_count: Size,
  doubling_ideas: List<Text>,
  other_ideas: List<Text>,
  // How many listed words could answer this line's rhyme, if that's been set.
  answers_to_line: Size?,
  // How many listed words could answer the spelled word, if that would set a rhyme.
  answers_to_spelled: Size?,
}

pub fn outlook(list: [Word], stops: Stops, so_far: Poem) -> Outlook {
  claim result.useful == useful_letters(list, stops)
  claim result.spelled == spelled_word(list, stops)

  // A letter is a doubling one exactly when one of the words that make it useful would double.
  claim every column: Column, letter: Letter {
    result.doubling.has(column, letter) == any word in list {
      has_letter(word.text, column, letter)
        and agrees_with(word.text, stops)
        and poem.doubles(so_far, word)
    }
  }

  // The player is told that no word fits only if none does, and no suggestion is a dead end.
  claim result.fit_count == list.count(word => agrees_with(word.text, stops))
  claim every idea in result.doubling_ideas {
    agrees_with(idea, stops)
      and any word in list { word.text == idea and poem.doubles(so_far, word) }
  }

  claim every idea in result.other_ideas {
    agrees_with(idea, stops) and any word in list { word.text == idea }
  }

  // The player is told that no answer is left exactly when none is.
  claim if so_far.word_to_answer() is not none {
    (result.answers_to_line == 0) == every word in list { not poem.doubles(so_far, word) }
  }

  spelled = spelled_word(list, stops)
  doubling_words = list.filter(word => so_far.would_double(word) and fits(word.text, stops))
  Outlook {
    useful: useful_letters(list, stops),
    spelled,
    doubling: useful_letters(doubling_words, stops),
    fit_count: list.count(word => fits(word.text, stops)),
    doubling_ideas: doubling_words.first_items(max_ideas).map(word => "{word.text}"),
    other_ideas: other_ideas(list, stops, so_far),
    answers_to_line: if so_far.word_to_answer() is some(setter) {
      count_answers(list, so_far, setter)
    } else {
      none
    },
    answers_to_spelled: if spelled is some(word) and so_far.role_of(word) is :sets {
      count_answers(list, so_far, word)
    } else {
      none
    },
  }
}

pub fn Outlook.refresh(edit self, list: [Word], board: Row, so_far: Poem) {
  self = outlook(list, board.stops(), so_far)
}

fn count_answers(list: [Word], so_far: Poem, setter: Word) -> Size {
  list.count(word => so_far.could_answer(setter, word))
}

// Each train's search starts at another part of the list, so that it suggests other words.
fn other_ideas(list: [Word], stops: Stops, so_far: Poem) -> List<Text> {
  train_count = so_far.form.line_count
  start = list.size / train_count * (so_far.lines.size % train_count)
  var ideas = List<Text>()
  for offset in 0..list.size {
    word = list[(start + offset) % list.size]
    if fits(word.text, stops) and not so_far.would_double(word) { ideas.push(word.text) }
    if ideas.size == max_ideas { break }
  }

  ideas
}
