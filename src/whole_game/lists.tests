// Playing with a list of your own, and having one refused.
import server/scenarios { becomes_true, read_file, run_command, start_command, write_file }
import ../samples { LineEnd }
import ./helpers { has_printed, on_machine, screen, spell, start_limerick }

test "a supplied list replaces the built-in one" with scenarios {
  on_machine(() => {
    write_file("list", concat(["Owl\nhowl\nnightingale\ncaf", [u8(0xe9)]]))
    game = start_command("--words list", has_terminal: true)
    expect becomes_true(1s, () => screen(game).contains("and 2 words"))
    expect screen(game).contains("(2 left out")
    game.type_text("\r")
    expect becomes_true(1s, () => screen(game).contains("howl"))
  })
}

// Sends moon, and leaves with june on the board. Returns the poem's total.
fn total_for_moon_and_june(list: Str) -> Text {
  game = start_limerick(list)
  spell(game, "moon june")
  game.type_text("q")
  expect game.wait_for_exit(1s) == 0
  saved = read_file("poems.txt") else panic("the file is gone")
  saved.trim_end().lines().last() else panic("the poem wasn't saved")
}

test "a byte order mark or a no-break space doesn't split a rhyme" with scenarios {
  set_time_limit(120s)
  on_machine(() => {
    list = each("\u{feff}oon: moon\r\n\u{feff}oon: june\r\n", "oon: moon\r\noon\u{a0}: june\r\n")
    expect total_for_moon_and_june(list) == "(limerick, 48 points)"
  })
}

test "names outside ASCII rhyme, and case is ignored only from A to Z" with scenarios {
  set_time_limit(120s)
  on_machine(() => {
    (list, points): (Text, Int) = each(
      ("OON : moon # note: by ear\noon:june", 48),
      ("ün: moon june", 48),
      ("é".repeat(40) + ": moon june", 48),
      ("É: moon\né: june", 32),
    )
    expect total_for_moon_and_june(list) == "(limerick, {points} points)"
  })
}

test "an accent that's typed apart makes another name, and counts as a character" with scenarios {
  set_time_limit(120s)
  on_machine(() => {
    apart = "e\u{301}"
    expect_refused(apart.repeat(21) + ": moon", 1, "over 40 characters")
    expect total_for_moon_and_june("\u{e9}: moon\n{apart}: june") == "(limerick, 32 points)"
    _ = start_limerick(apart.repeat(20) + ": moon")
  })
}

test "a list that can't be played is refused" with scenarios {
  on_machine(() => {
    write_file("long", "nightingale")
    (name, reason) = each(("missing", "no such file"), ("long", "no word of 1 to 8 letters"))
    result = run_command("--words {name}", has_terminal: true)
    expect result.exit_code == 2 and result.stderr.contains(reason)
  })
}

test "a list that's empty, or only a comment, is refused as having no word" with scenarios {
  on_machine(() => {
    write_file("list", each("", "# oon: moon"))
    result = run_command("--words list", has_terminal: true)
    expect result.exit_code == 2 and result.stderr.contains("has no word")
    expect read_file("poems.txt") is none
  })
}

fn expect_refused(list: [u8], line_number: Int, reason: Str) {
  write_file("list", list)
  game = start_command("--words list", has_terminal: true)
  expect game.wait_for_exit(1s) == 2 and not has_printed(game, "Press Enter")
  expect has_printed(game, "line {line_number} ") and has_printed(game, reason)
  expect read_file("poems.txt") is none
}

test "a list with a badly written rhyme name is refused, with its line and the reason"
    with scenarios {
  on_machine(() => {
    expect_refused("owl howl prowl oon: moon june", 1, "space or tab")
    expect_refused("long\to: go", 1, "a space or tab")
    expect_refused("oon: moon june ight: night kite", 1, "more than one colon")
    expect_refused("oon: # by ear\nmoon\njune", 1, "no word after")
    expect_refused("a".repeat(41) + ": moon", 1, "over 40 characters")
    expect_refused(concat([[u8(0xe9)], ": moon"]), 1, "isn't UTF-8")
    for end in ["\n", "\r", "\r\n"] {
      expect_refused(["# mine", "", "owl", "long o: go", "oon:", ""].join(end), 4, "space or tab")
    }
  })
}

// What can stand before a colon, and how many characters that is.
table NamePart | bytes: List<u8>           | characters: Int {
  letter       | concat(["a"])             | 1
  accented     | concat(["é"])             | 1
  replacement  | concat(["\u{fffd}"])      | 1
  long         | concat(["a".repeat(39)])  | 39
  long_wide    | concat(["🚂".repeat(40)]) | 40
  latin_1      | [0xe9]                    | 1
  space        | concat([" "])             | 1
  tab          | concat(["\t"])            | 1
  no_break     | concat(["\u{a0}"])        | 1
  mark         | concat(["\u{feff}"])      | 1
}

fn NamePart.is_space(self) -> Bool { self is :space | :tab | :no_break | :mark }

table AfterColon | text: Str {
  word           | " moon"
  unplayable     | "platforms"
  space          | "\u{a0}"
  colon          | ":"
}

type NameParts = List<NamePart> where it.size <= 4
type AfterColons = List<AfterColon> where it.size <= 3

data NamedLine { name: NameParts, rest: AfterColons }

// Everything that's wrong with the line, in the words of a refusal.
fn NamedLine.faults(self) -> List<Text> {
  var name = copy @name, faults = List<Text>()
  while name.first()?.is_space() == true { name.remove(0) }
  while name.last()?.is_space() == true { _ = name.pop() }
  if @rest.has(:colon) { faults.push("more than one colon") }
  if name.has(:latin_1) { faults.push("isn't UTF-8") }
  if name.any(part => part.is_space()) { faults.push("space or tab") }
  if name.sum(part => part.characters) > 40 { faults.push("over 40 characters") }
  if not @rest.has(:word) and not @rest.has(:unplayable) { faults.push("no word after") }
  faults
}

data WrittenLine { named: NamedLine?, has_comment: Bool, end: LineEnd }

test "a list is refused exactly when a line breaks the rule for names, and at the first that does" (
  lines: List<WrittenLine>,
) with scenarios {
  on_machine(() => {
    var list = concat(["owl\n"])
    for line in lines {
      if line.named is some(named) {
        for part in named.name { list.extend(part.bytes) }
        list.push(':')
        for part in named.rest { list.extend(part.text) }
      } else {
        list.extend("howl prowl")
      }

      if line.has_comment { list.extend(concat(["# to do: caf", [u8(0xe9)], ":"])) }
      list.extend(line.end.text)
    }

    faults = lines.map(line => line.named?.faults() else [])
    if faults.find_where(found => not found.is_empty()) is some(at) {
      expect_refused(list, at + 2, faults[at][0])
    } else {
      _ = start_limerick(list)
    }
  })
}
