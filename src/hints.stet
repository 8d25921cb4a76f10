// Which words a row can still become, and which letters lead to them.
import ./row { Column, Letter, Stops, width }
import ./words { Word }

// A set of letters for each column.
pub type Lights { is_lit: [[Bool; 26]; width] = [[false; 26]; width] }

Lights is Equal

pub fn Lights.has(self, column: Column, letter: Letter) -> Bool { @is_lit[column][letter - 'a'] }

// A word starts in the first column, so one that ends before a stopped flap doesn't fit.
pub spec fn has_letter(text: Str, column: Int, letter: u8) -> Bool {
  0 <= column < text.size and text[column] == letter
}

pub spec fn agrees_with(text: Str, stops: Stops) -> Bool {
  every column in 0..width {
    if stops[column] is some(letter) { has_letter(text, column, letter) }
  }
}

pub fn fits(text: Str, stops: Stops) -> Bool {
  claim result == agrees_with(text, stops)

  for column, stop in stops {
    if stop is some(letter) and text.get(column) != letter { return false }
  }

  true
}

fn Lights.add(edit self, word: Word) {
  claim every column: Column, letter: Letter {
    @has(column, letter)
      == ((old self).has(column, letter) or has_letter(word.text, column, letter))
  }

  for column, letter in word.text.bytes { @is_lit[column][letter - 'a'] = true }
}

pub fn useful_letters(list: [Word], stops: Stops) -> Lights {
  // A letter is lit exactly when some listed word fits it and every letter that's stopped.
  claim every column: Column, letter: Letter {
    result.has(column, letter) == any word in list {
      has_letter(word.text, column, letter) and agrees_with(word.text, stops)
    }
  }

  var lights = Lights {}
  for word in list {
    if fits(word.text, stops) { lights.add(word) }
  }

  lights
}

// The stopped letters are all of this word's letters, and no others.
pub spec fn spells(stops: Stops, text: Str) -> Bool {
  text.size <= width and every column in 0..width {
    if column < text.size {
      stops[column] is some(letter) and letter == text[column]
    } else {
      stops[column] is none
    }
  }
}

pub fn spelled_word(list: [Word], stops: Stops) -> Word? {
  claim if result is some(word) { list.has(word) and spells(stops, word.text) }
  claim if result is none {
    every word in list { not spells(stops, word.text) }
  }

  for word in list {
    if fits(word.text, stops) and stops[..word.text.size].all(stop => stop is not none) {
      return word
    }
  }

  none
}
