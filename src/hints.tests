import ./forms { Form }

// Reads a row such as "s.a", in which a dot is a flap that's spinning.
pub fn stops_of(pattern: Str) -> Stops {
  var stops: Stops = [none; width]
  for column, byte in pattern.bytes { stops[column] = Letter.of(byte) }
  stops
}

// Lists each column's lit letters.
pub fn lit_letters(lights: Lights) -> Text {
  alphabet = "abcdefghijklmnopqrstuvwxyz".bytes
  columns = List.filled_by(width, column => {
    alphabet.filter(letter => lights.has(column, letter)).utf8_lossy()
  })

  columns.join("|")
}

fn lit_after(pattern: Str) -> Text {
  lit_letters(useful_letters(words.parse("sea star start moon").words, stops_of(pattern)))
}

test "each catch narrows the lit letters" {
  expect lit_after("") == "ms|eot|ao|nr|t|||"
  expect lit_after("s") == "s|et|a|r|t|||"
  expect lit_after("se") == "s|e|a|||||"
}

test "a word that ends before a stopped flap doesn't fit" {
  expect lit_after("....t") == "s|t|a|r|t|||"
}

test "nothing is lit once no word fits" { expect lit_after(each("mt", ".......z")) == "|||||||" }

test "a row spells a word only when it has all of its letters and no others" {
  list = words.parse("start star sea").words
  expect spelled_word(list, stops_of("star"))?.text == "star"
  expect spelled_word(list, stops_of("start"))?.text == "start"
  expect spelled_word(list, stops_of(each("", "sta", "st.r", ".sea", "sea.t", "seat"))) is none
}

test "the words that still fit are counted, and those that would double are set apart" {
  list = words.parse("moon soon spoon noon sea tea").words
  var so_far = Poem(:free)
  so_far.add("All stations to", list[0])
  seen = outlook(list, stops_of("s"), so_far)
  expect seen.fit_count == 3
  expect seen.doubling_ideas == ["soon", "spoon"] and seen.other_ideas == ["sea"]
  expect lit_letters(seen.useful) == "s|eop|ao|no|n|||"
  expect lit_letters(seen.doubling) == "s|op|o|no|n|||"
}

test "each train suggests other words from a long list" {
  list = words.built_in().words
  form = each(Form.all)
  var so_far = Poem(form), suggested = Set<Text>()
  for _ in 0..form.line_count {
    suggested.extend(outlook(list, stops_of(""), so_far).other_ideas)
    so_far.add("All stations to", none)
  }

  expect suggested.size == form.line_count * max_ideas
}
