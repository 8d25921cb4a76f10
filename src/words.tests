import ./samples { LineEnd }

fn entries(source: Str) -> Text {
  parse(source).words.map(word => "{word.text}/{word.sound}").join(" ")
}

test "a plain list is read in any case, without its repeats or comments" {
  expect entries("\u{feff}Moon\r\nspoon  MOON\t# noon\n\ncat") == "moon/oon spoon/oon cat/at"
}

test "a line can name its words' sound, and a word keeps its first" {
  expect entries("oon: june tune\nmoon\nune : tune\n: dune")
    == "june/oon tune/oon moon/oon dune/une"
}

test "an empty name leaves the sound to be guessed, and a name's entries needn't be playable" {
  source = ": dune\norm: platforms"
  expect entries(source) == "dune/une" and parse(source).skipped == 1
}

test "CR alone ends a comment" {
  expect entries("owl # a bird\rhowl\rprowl\r") == "owl/owl howl/owl prowl/owl"
}

test "CR, CR LF and LF can be mixed, and each ends a rhyme's name" {
  source = "oon: moon june # by ear\right: night kite\r\nowl\n"
  expect entries(source) == "moon/oon june/oon night/ight kite/ight owl/owl"
  expect parse(source).skipped == 0
}

test "a byte order mark or a no-break space separates words" {
  source = "moon\u{feff}june\u{a0}owl"
  expect entries(source) == "moon/oon june/une owl/owl" and parse(source).skipped == 0
}

test "entries that the board can't show are counted" {
  list = parse("platform platforms café don't 42 a")
  expect list.words.map(word => word.text) == ["platform", "a"] and list.skipped == 4
}

test "spelling finds the usual rhymes" {
  (first, second) = each(
    ("train", "rain"),
    ("quite", "bite"),
    ("year", "near"),
    ("sky", "fly"),
    ("table", "cable"),
    ("station", "nation"),
    ("singing", "ringing"),
    ("red", "shed"),
  )
  expect sound_from_spelling(first) == sound_from_spelling(second)
}

test "spelling isn't fooled by a weak ending" {
  (first, second) = each(
    ("rose", "time"),
    ("walked", "red"),
    ("morning", "sing"),
    ("hmm", "shh"),
    ("garden", "ten"),
    ("river", "her"),
    ("rivers", "hers"),
    ("roses", "yes"),
    ("station", "onion"),
    ("city", "sky"),
  )
  expect sound_from_spelling(first) != sound_from_spelling(second)
}

test "only text with a colon is ever refused, and no word is listed twice" (source: Text) {
  words = (parse(source + " " + source).words) catch _ {
    expect source.has(':')
    return
  }

  expect words.all(word => words.count(other => other.text == word.text) == 1)
}

table Entry | spelled: Str | word: Str? | guess: Str {
  moon      | "moon"       | "moon"     | "oon"
  capitals  | "MOON"       | "moon"     | "oon"
  june      | "June"       | "june"     | "une"
  longest   | "platform"   | "platform" | "orm"
  too_long  | "platforms"  | none       | ""
  accented  | "café"       | none       | ""
}

table Space       | text: Str {
  plain           | " "
  tab             | "\t"
  no_break        | "\u{a0}"
  byte_order_mark | "\u{feff}"
}

// The spaces in a place that doesn't need any.
type Gap = List<Space>

fn spaces(gap: Gap) -> Text { gap.map(space => space.text).join("") }

data ListLine {
  indent: Gap,
  is_named: Bool,
  before_colon: Gap,
  entries: List<(Space, Entry)>,
  after_entries: Gap,
  has_comment: Bool,
  end: LineEnd,
}

test "a list has just the words that were written, each with its first sound" (
  lines: List<ListLine>,
) {
  var source = "", sounds = Map<Text, Text>(), skipped = 0
  for number, line in lines {
    line_start = source.size
    source.add(spaces(line.indent))
    if line.is_named { source.add("Sound{number}{spaces(line.before_colon)}:") }
    for (space, entry) in line.entries {
      source.add("{space.text}{entry.spelled}")
      if entry.word is some(word) {
        if not sounds.has(word) {
          sounds[word] = if line.is_named { "sound{number}" } else { entry.guess }
        }
      } else {
        skipped += 1
      }
    }

    source.add(spaces(line.after_entries))
    if line.has_comment { source.add("# note: noon") }
    source.add(line.end.text)
    if line.is_named and line.entries.is_empty() {
      expect parse(source) fails BadLine { fault: :no_entries, .. }
      source.truncate(line_start)
    }
  }

  expect entries(source) == sounds.map((word, sound) => "{word}/{sound}").join(" ")
  expect parse(source).skipped == skipped
}

test "every built-in word is playable" {
  expect built_in().skipped == 0 and built_in().words.size == 2516
}

test "built-in words rhyme by sound, and not by spelling" {
  sounds = Map.of(built_in().words, word => ("{word.text}", word.sound))
  expect sounds["moon"] == sounds["june"] and sounds["night"] == sounds["white"]
  expect sounds["love"] != sounds["move"] and sounds["snow"] != sounds["now"]
}
