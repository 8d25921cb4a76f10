// The list of words that a row can become, and the sounds that they end on.
import ./row

pub type Spelling = Text where is_playable(it)

// Two words rhyme if they have the same `sound`.
pub data Word { text: Spelling, sound: Text }

pub data WordList {
  words: List<Word>,
  // How many entries were left out because the board can't show them.
  skipped: Int,
}

const built_in_source: Str = embed "words.txt"

// This is read as the program is built, so a bad line stops the build.
const built_in_list = parse(built_in_source)

pub fn built_in() -> WordList { built_in_list }

fn is_playable(text: Str) -> Bool {
  1 <= text.size <= row.width and text.bytes.all(byte => byte is 'a'..='z')
}

pub spec fn has_one_sound_each(list: [Word]) -> Bool {
  every a in list, b in list {
    if a.text == b.text { a.sound == b.sound }
  }
}

const max_name_characters = 40

pub table Fault | message: LogLine {
  second_colon  | "has more than one colon"
  name_not_utf8 | "has a rhyme name that isn't UTF-8"
  space_in_name | "has a space or tab inside its rhyme name"
  long_name     | "has a rhyme name of over {max_name_characters} characters"
  no_entries    | "has no word after its colon, and a rhyme name covers just its own line"
}

pub data BadLine { number: Int, fault: Fault }

// Reads words that are separated by spaces or lines. A line such as "oon: moon june" names the
// sound of its words, and # begins a comment. A word that's repeated keeps its first sound.
pub fn parse(source: [u8]) -> WordList {
  claim if succeeds { has_one_sound_each(result.words) }

  var words = List<Word>(), seen = Set<Text>(), skipped = 0
  for index, line in normalized(source).split('\n') {
    invariant has_one_sound_each(words) and every word in words { seen.has(word.text) }

    (name, entries) = split_line(line) catch fault { fail BadLine { number: index + 1, fault } }

    // A word in another encoding is skipped like any other that isn't A to Z.
    for entry in entries.utf8_lossy().words() {
      text = Spelling.of(entry) else {
        skipped += 1
        continue
      }

      sound = if name.is_empty() { sound_from_spelling(entry) } else { name }
      if seen.add(entry) { words.push(Word { text, sound }) }
    }
  }

  WordList { words, skipped }
}

// The list stays as bytes, since decoding it would make all badly encoded names alike.
fn normalized(source: [u8]) -> List<u8> {
  with_lf = source.replace("\r\n", "\n").replace("\r", "\n")
  with_lf.replace("\u{feff}", " ").replace("\u{a0}", " ").lower_ascii()
}

// Returns the line's rhyme name, which is empty if it has none, and its entries.
fn split_line(line: [u8]) -> (Str, [u8]) {
  (content, _) = line.cut('#')
  (before_colon, some(entries)) = content.cut(':') else return ("", content)
  if entries.has(':') { fail Fault.second_colon }
  name = before_colon.trim().utf8() else fail Fault.name_not_utf8
  if name.has(' ') or name.has('\t') { fail Fault.space_in_name }
  if name.char_count() > max_name_characters { fail Fault.long_name }
  if entries.trim().is_empty() { fail Fault.no_entries }
  (name, entries)
}

// These are seldom stressed, so "singing" rhymes with "ringing" but not with "morning".
const weak_endings: List<Text> = ["e", "ed", "en", "er", "ers", "es", "ing", "ion", "y"]

// Guesses a word's sound: its letters from the last vowels that are likely to be stressed.
fn sound_from_spelling(text: Str) -> Str {
  last = last_vowels(text) else return text
  is_weak = weak_endings.any(ending => ending == text[last..])
  if is_weak and last_vowels(text[..last]) is some(earlier) {
    text[earlier..]
  } else {
    text[last..]
  }
}

// Returns where the last run of vowels begins.
fn last_vowels(text: Str) -> Size? {
  claim if result is some(at) { at < text.size and text[at].is_letter() }

  for at in reverse 0..text.size {
    if is_vowel(text, at) and (at == 0 or not is_vowel(text, at - 1)) { return at }
  }

  none
}

fn is_vowel(text: Str, at: Size) -> Bool {
  require at < text.size

  match text[at] {
    'a' | 'e' | 'i' | 'o' => true
    'u' => at == 0 or text[at - 1] != 'q'
    'y' => at > 0
    else => false
  }
}
