// The list of words that a row can become, and the sounds that they end on.
import ./row

pub type Spelling = Text where is_playable(it)

// Two words rhyme if they have the same `sound`.
pub data Word { text: Spelling, sound: Text }

pub data WordList {
  words: List<Word>,
  // How many entries were left out because the board can't show them.
  skipped: Int,
}

const built_in_source: Str = embed "words.txt"

pub fn built_in() -> WordList { parse(built_in_source) }

fn is_playable(text: Str) -> Bool {
  1 <= text.size <= row.width and text.bytes.all(byte => byte is 'a'..='z')
}

pub spec fn has_one_sound_each(list: [Word]) -> Bool {
  every a in list, b in list {
    if a.text == b.text { a.sound == b.sound }
  }
}

// CR LF then makes an empty line, which has no words.
const line_ends = ascii_set("\r\n")

// Reads words that are separated by spaces or lines. A line such as "oon: moon june" names the
// sound of its words, and # begins a comment. A word that's repeated keeps its first sound.
pub fn parse(source: Str) -> WordList {
  claim has_one_sound_each(result.words)

  var words = List<Word>(), seen = Set<Text>(), skipped = 0
  spaced = source.replace("\u{feff}", " ").replace("\u{a0}", " ")
  for line in spaced.lower_ascii().split_in(line_ends) {
    invariant has_one_sound_each(words) and every word in words { seen.has(word.text) }

    (content, _) = line.cut('#')
    (before_colon, after_colon) = content.cut(':')
    named_sound = if after_colon is none { "" } else { before_colon.trim() }
    for entry in (after_colon else content).words() {
      text = Spelling.of(entry) else {
        skipped += 1
        continue
      }

      sound = if named_sound.is_empty() { sound_from_spelling(entry) } else { named_sound }
      if seen.add(entry) { words.push(Word { text, sound }) }
    }
  }

  WordList { words, skipped }
}

// These are seldom stressed, so "singing" rhymes with "ringing" but not with "morning".
const weak_endings: List<Text> = ["e", "ed", "en", "er", "ers", "es", "ing", "ion", "y"]

// Guesses a word's sound: its letters from the last vowels that are likely to be stressed.
fn sound_from_spelling(text: Str) -> Str {
  last = last_vowels(text) else return text
  is_weak = weak_endings.any(ending => ending == text[last..])
  if is_weak and last_vowels(text[..last]) is some(earlier) {
    text[earlier..]
  } else {
    text[last..]
  }
}

// Returns where the last run of vowels begins.
fn last_vowels(text: Str) -> Size? {
  claim if result is some(at) { at < text.size and text[at].is_letter() }

  for at in reverse 0..text.size {
    if is_vowel(text, at) and (at == 0 or not is_vowel(text, at - 1)) { return at }
  }

  none
}

fn is_vowel(text: Str, at: Size) -> Bool {
  require at < text.size

  match text[at] {
    'a' | 'e' | 'i' | 'o' => true
    'u' => at == 0 or text[at - 1] != 'q'
    'y' => at > 0
    else => false
  }
}
