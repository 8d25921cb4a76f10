import ./samples { ballad, rhyming_list, terza }

// A dash stands for a row that was wiped.
fn poem_of(rows: Str, form: Form = :free) -> Poem {
  var poem = Poem(form)
  list = words.parse("{rhyming_list}\n{rows}").words
  for entry in rows.words() {
    poem.add("Change here for", list.first_where(word => word.text == entry))
  }

  poem
}

fn points(rows: Str) -> List<Points> { poem_of(rows).lines.map(line => line.points) }

test "a word scores its length squared, and a wiped row nothing" {
  expect points("a cat - platform") == [1, 9, 0, 64]
}

test "a rhyme with any earlier word of the verse scores double" {
  expect points("moon rain spoon train") == [16, 16, 50, 50]
  expect points("moon - - soon") == [16, 0, 0, 32]
}

test "a rhyme doesn't reach into the next verse" {
  expect points("- - - moon soon noon") == [0, 0, 0, 16, 16, 32]
}

test "a word that's already in the poem is no rhyme" {
  expect points("cat cat hat cat bat hat") == [9, 9, 18, 9, 9, 9]
}

test "the poem is set out in verses, and named after its best word" {
  expect poem_of("moon - spoon sea rain").text() == """
    The 19:07 to Spoon

    Change here for moon
    Change here for...
    Change here for spoon
    Change here for sea

    Change here for rain

    (91 points)

    """
}

test "a full evening has three verses, and every line counts toward its title and its total" {
  expect poem_of("a be - sea moon - soon rain night light - platform").text() == """
    The 23:46 to Platform

    Change here for a
    Change here for be
    Change here for...
    Change here for sea

    Change here for moon
    Change here for...
    Change here for soon
    Change here for rain

    Change here for night
    Change here for light
    Change here for...
    Change here for platform

    (217 points)

    """
}

test "of two best words, the earlier names the poem" {
  expect poem_of("- moon rain").title() == "The 18:36 to Moon"
}

test "there's no poem without a word" { expect poem_of(each("", "- -")).text() is none }

test "a wiped row trails off without its comma" {
  expect Line { opening: "Through the window,", word: none, role: :plain, points: 0 }.text()
    == "Through the window..."
}

test "each form is set out in its own verses" {
  (form, sizes): (Form, List<Int>) =
    each((:limerick, [5]), (:ballad, [4, 4, 4]), (:terza, [3, 3, 3, 2]), (:sonnet, [4, 4, 4, 2]))
  text = poem_of("moon ".repeat(form.line_count), form).text() else panic("it has words")
  expect text.split_text("\n\n").map(verse => verse.lines().size) == [1] + sizes + [1]
}

test "the station's clock passes midnight, in a title too" {
  expect poem_of("- ".repeat(12) + "gold sea", :sonnet).title() == "The 00:17 to Gold"
  expect poem_of("- ".repeat(13) + "gold", :sonnet).title() == "The 00:48 to Gold"
}

fn Poem.summary(self) -> Text {
  @lines.map(line => "{line.role.name} {line.points}").join(", ")
}

test "a ballad that's kept earns a bonus, which has no part in its title" {
  kept = poem_of(ballad, :ballad)
  expect kept.lines.map(line => line.points) == [16, 25, 50, 32, 16, 16, 50, 18, 9, 16, 32, 50]
  expect kept.title() == "The 19:07 to Spoon"
  expect kept.text()?.ends_with(" shell\n\n(ballad, kept, 450 points)\n") == true
}

test "a word that breaks the form sets nothing, and isn't doubled" {
  broken = poem_of("moon june night kite soon light spoon", :ballad)
  expect broken.summary()
    == "sets 16, breaks 16, breaks 25, sets 16, breaks 16, breaks 25, breaks 25"
  expect broken.total() == "ballad, 139 points"
}

test "a limerick isn't kept if a word repeats, or if it's unfinished" {
  expect poem_of("moon june night kite spoon", :limerick).total() == "limerick, kept, 205 points"
  expect poem_of("moon june night kite moon", :limerick).total() == "limerick, 121 points"
  expect poem_of("moon june night kite", :limerick).total() == "limerick, 105 points"
}

test "a wiped row breaks the form, and later lines still set and answer" {
  broken = poem_of("- moon orange star june", :limerick)
  expect broken.summary() == "breaks 0, sets 16, sets 36, breaks 16, answers 32"
  expect broken.total() == "limerick, 100 points"
}

test "a letter's rhyme lasts into later verses" {
  kept = poem_of(terza, :terza)
  expect kept.lines.map(line => line.points) == [16, 25, 32, 32, 16, 50, 50, 9, 32, 32, 18]
  expect kept.total() == "terza, kept, 422 points"
}

test "a word that broke the form can set a rhyme later, but can't answer one" {
  expect poem_of("moon night night kite", :limerick).summary()
    == "sets 16, breaks 25, sets 25, answers 32"
  expect poem_of("moon night kite night", :limerick).summary()
    == "sets 16, breaks 25, sets 16, breaks 25"
}

test "with any one row changed, a poem is kept just if it rhymes by its scheme with no repeats" {
  (form, scheme, rows): (Form, Str, Text) = each(
    (:limerick, "AABBA", "moon june night kite spoon"),
    (:ballad, "ABABCDCDEFEF", ballad),
    (:terza, "ABABCBCDCDD", terza),
    (:sonnet, "ABABCDCDEFEFGG", "{ballad} gold cold"),
  )
  for changed in 0..scheme.size {
    for entry in rhyming_list.replace(":", "").words().list() + ["-"] {
      var entries = rows.words().list()
      entries[changed] = entry
      written = poem_of(entries.join(" "), form)
      var should_keep = entry != "-" and Set.of(entries.map(text => "{text}")).size == scheme.size
      for a, first in written.lines {
        for b, second in written.lines {
          if (first.word?.sound == second.word?.sound) != (scheme[a] == scheme[b]) {
            should_keep = false
          }
        }
      }

      bonus = written.score() - written.lines.sum(line => line.points)
      expect written.total().contains("kept") == should_keep
      expect bonus == if should_keep { 10 * scheme.size } else { 0 }
    }
  }
}
