// A dash stands for a row that was wiped.
fn poem_of(rows: Str, form: Form = :free) -> Poem {
  var poem = Poem(form)
  for entry in rows.words() {
    poem.add("Change here for", words.parse(entry).words.first())
  }

  poem
}

fn points(rows: Str) -> List<Points> { poem_of(rows).lines.map(line => line.points) }

test "a word scores its length squared, and a wiped row nothing" {
  expect points("a cat - platform") == [1, 9, 0, 64]
}

test "a rhyme with any earlier word of the verse scores double" {
  expect points("moon rain spoon train") == [16, 16, 50, 50]
  expect points("moon - - soon") == [16, 0, 0, 32]
}

test "a rhyme doesn't reach into the next verse" {
  expect points("- - - moon soon noon") == [0, 0, 0, 16, 16, 32]
}

test "a word that's already in the poem is no rhyme" {
  expect points("cat cat hat cat bat hat") == [9, 9, 18, 9, 9, 9]
}

test "the poem is set out in verses, and named after its best word" {
  expect poem_of("moon - spoon sea rain").text() == """
    The 19:07 to Spoon

    Change here for moon
    Change here for...
    Change here for spoon
    Change here for sea

    Change here for rain

    (91 points)

    """
}

test "a full evening has three verses, and every line counts toward its title and its total" {
  expect poem_of("a be - sea moon - soon rain night light - platform").text() == """
    The 23:46 to Platform

    Change here for a
    Change here for be
    Change here for...
    Change here for sea

    Change here for moon
    Change here for...
    Change here for soon
    Change here for rain

    Change here for night
    Change here for light
    Change here for...
    Change here for platform

    (217 points)

    """
}

test "of two best words, the earlier names the poem" {
  expect poem_of("- moon rain").title() == "The 18:36 to Moon"
}

test "there's no poem without a word" { expect poem_of(each("", "- -")).text() is none }

test "a wiped row trails off without its comma" {
  expect Line { opening: "Through the window,", word: none, points: 0 }.text()
    == "Through the window..."
}

test "each form is set out in its own verses" {
  (form, sizes): (Form, List<Int>) =
    each((:limerick, [5]), (:ballad, [4, 4, 4]), (:terza, [3, 3, 3, 2]), (:sonnet, [4, 4, 4, 2]))
  text = poem_of("moon ".repeat(form.line_count), form).text() else panic("it has words")
  expect text.split_text("\n\n").map(verse => verse.lines().size) == [1] + sizes + [1]
}

test "the station's clock passes midnight, in a title too" {
  expect poem_of("- ".repeat(12) + "gold sea", :sonnet).title() == "The 00:17 to Gold"
  expect poem_of("- ".repeat(13) + "gold", :sonnet).title() == "The 00:48 to Gold"
}
