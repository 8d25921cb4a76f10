import ./app { catch_letters, playing, run_for }
import ./evening { evening_with }
import ./paint
import ./reading { cells, flap_style, letter_on_flap }
import ./samples { ballad, rhyming_list, short_list, terza }

fn screen(state: App) -> Text { draw(state, (72, 24)).text() }

test "each flap shows its letter, and no two letters look alike" {
  var state = playing("sea")
  for _ in 0..26 * 16 {
    state.tick()
    text = screen(state)
    for column, flap in state.evening.row.flaps {
      expect letter_on_flap(text, column) == flap.letter
    }
  }
}

test "of the letters that are coming, just the useful ones are capitals" {
  var state = playing("bat cat eat boy")
  catch_letters(edit state, ".a")
  while state.evening.row.flaps[0].letter != 'a' { state.tick() }
  coming = screen(state).lines()[7..11].map(line => line[7..8])
  expect coming == ["E", "d", "C", "B"]
}

test "the screen shows the verse, and what a finished word would score" {
  var state = playing("moon soon")
  catch_letters(edit state, "moon")
  state.press(:enter)
  run_for(edit state, app.crossing_ticks + 1)
  catch_letters(edit state, "soon")
  text = screen(state)
  expect text.contains("Train 2 of 12   Score 16") and text.contains("SOON····")
  expect text.contains("SOON, and it rhymes! Enter sends it for 32.")
  expect text.lines()[2].contains(" moon ") and text.lines()[2].contains("+16")
}

test "a train carries the word away, and the evening ends with the poem" {
  var state = playing("moon")
  catch_letters(edit state, "moon")
  state.press(:enter)
  run_for(edit state, 32)
  expect screen(state).contains("█ M O O N ")
    and screen(state).contains("MOON is now departing. +16")
  run_for(edit state, 20_000)
  expect screen(state).contains("The 18:05 to Moon") and screen(state).contains("(16 points)")
}

// The screen's lines, with single spaces between their words.
fn plain_lines(state: App) -> List<Text> {
  screen(state).lines().map(line => line.words().list().join(" "))
}

test "each verse is shown as it's written, and the closing screen has all three" {
  list = "a be sea tea moon rain soon train night star light platform"
  points = [1, 4, 9, 18, 16, 16, 32, 50, 25, 16, 50, 64]
  times = "18:05 18:36 19:07 19:38 20:09 20:40 21:11 21:42 22:13 22:44 23:15 23:46".words().list()
  var state = playing(list), verse = List<Text>(), closing: List<Text> = ["The 23:46 to Platform"]
  for train, word in list.words().list() {
    if train % 4 == 0 {
      verse.clear()
      closing.push("")
    }

    opening = copy state.evening.announcement()
    heading = "POEMS NOW DEPARTING Train {train + 1} of 12 Score"
    expect plain_lines(state)[..7].filter(line => line != "")
      == ["{heading} {points[..train].sum()}"] + verse + ["{times[train]} {opening} ········"]

    catch_letters(edit state, word)
    state.press(:enter)
    verse.push("{times[train]} {opening} {word} +{points[train]}")
    closing.push("{opening} {word}")
    expect plain_lines(state)[..7].filter(line => line != "")
      == ["{heading} {points[..train + 1].sum()}"] + verse
    run_for(edit state, app.crossing_ticks + 1)
  }

  expect plain_lines(state)[2..20] == closing + ["", "(301 points)"]
}

test "a terminal of any size can be drawn on" {
  size = (each(0, 1, 71, 72, 300), each(0, 23, 24, 100))
  expect draw(playing("sea"), size).text().contains("Train 1") == (size.0 >= 72 and size.1 >= 24)
}

test "the screen suggests words, and lists a column's last few useful letters" {
  var state = playing("moon soon sea tea")
  send(edit state, "moon")
  catch_letters(edit state, "s")
  expect plain_lines(state)[16..20] == ["EO AO N", "2 words fit", "Rhymes: soon", "Ideas: sea"]

  catch_letters(edit state, ".z")
  expect screen(state).contains("No word fits")
}

test "words that would double are suggested in pink, and no other is said to rhyme" {
  var state = playing("moon soon sea")
  send(edit state, "moon")
  runs = draw(state, (72, 24)).runs()
  expect runs[18].any(run => run.text == "soon" and run.style.color == paint.pink)
  expect runs[19].any(
    run => run.text.words().list().sorted() == ["moon", "sea"] and run.style.color == paint.cream
  )

  catch_letters(edit state, "sea")
  expect plain_lines(state)[17] == "SEA! Enter sends it for 9."
}

test "the train creeps up to the signal, which turns red for its last seven seconds" {
  (ticks, nose, signal) = each(
    (0, 3, paint.green),
    (900, 34, paint.green),
    (1520, 55, paint.green),
    (1521, 55, paint.red),
    (1799, 64, paint.red),
  )
  var state = playing("sea")
  run_for(edit state, ticks)
  grid = cells(draw(state, (72, 24)))
  expect grid[22][nose].symbol == '◣'
  expect grid[21][66].symbol == '●' and grid[21][66].style.color == signal
}

test "a train wipes an unfinished row as it passes, and an evening of those has no poem" {
  var state = playing("sea")
  catch_letters(edit state, "s......z")
  run_for(edit state, state.evening.ticks_left() + app.crossing_ticks / 2)
  frame = draw(state, (72, 24))
  expect not flap_style(frame, 0).reverse and flap_style(frame, 7).reverse
  expect plain_lines(state)[2] == "18:05 Through the window... wiped"
  expect plain_lines(state)[17] == "The 18:05 leaves empty."

  run_for(edit state, 20_000)
  expect screen(state).contains("The last train has gone, and not a word was caught.")
  expect not screen(state).lower_ascii().contains("sav")
}

test "a row that fits no word is still red as the train comes to wipe it" {
  var state = playing("sea")
  catch_letters(edit state, "x")
  run_for(edit state, state.evening.ticks_left())
  expect state.scene is :crossing(_)
  expect flap_style(draw(state, (72, 24)), 0).color == paint.red
}

test "the screen explains the colors and the keys" {
  var state = App(evening_with("sea"))
  expect screen(state).contains("Green capitals can still make a word.")
  expect screen(state).contains("Pink capitals lead to a rhyme.")
  state.press(:enter)
  expect screen(state)
    .ends_with("←→ move  Space catch/let go  Enter send  x clear  p pause  q quit")
}

test "a larger terminal shows the same board in its middle" {
  state = playing("sea")
  middle = cells(draw(state, (100, 40)))[8..32].map(line => copy line[14..86])
  expect middle == cells(draw(state, (72, 24)))
}

type Step = left | right | brake | clear | send | pause | call_back | wait(u8) | miss_train

test "whatever is pressed, the lit flaps are those that a listed word fits" (steps: List<Step>) {
  // Most letters fit at first, so that random catches get somewhere.
  list = "a be cab deaf egg fig hijack klaxon moon purest quiz vow wry oxygen stardust"
  var state = playing(list)
  for step in steps {
    match step {
      :left => state.press(:left)
      :right => state.press(:right)
      :brake => state.press(:char(' '))
      :clear => state.press(:backspace)
      :send => state.press(:enter)
      :pause => state.press(:char('p'))
      :call_back => state.press(:char('u'))
      :wait(ticks) => run_for(edit state, ticks)
      :miss_train => run_for(edit state, 1900)
    }

    frame = draw(state, (72, 24))
    text = frame.text()
    if not text.contains("╡") { continue }
    letters = List.filled_by(8, column => letter_on_flap(text, column))
    styles = List.filled_by(8, column => flap_style(frame, column))
    caught = List.filled_by(8, column => column).filter(column => styles[column].reverse)
    for column, style in styles {
      is_useful =
        list.words().any(word => (caught + [column]).all(at => word.get(at) == letters[at]))
      expect is_useful == [paint.green, paint.pink, paint.amber].has(style.color)
    }
  }
}

test "a stopped flap is amber if a word fits and red if none does, until the train passes it" (
  caught: [Bool; 8],
  seed: u8,
) {
  list = "a be cab deaf egg fig hijack klaxon moon purest quiz vow wry oxygen stardust"
  var state = playing(list, seed)
  for is_caught in caught {
    if is_caught { state.press(:char(' ')) }
    state.press(:right)
  }

  columns = List.filled_by(8, column => column).filter(column => caught[column])
  letters = state.evening.row.flaps.map(flap => flap.letter)
  fits = list.words().any(word => columns.all(column => word.get(column) == letters[column]))
  run_for(edit state, state.evening.ticks_left() - 1)
  for ticks in [0, 1, 16, 16] {
    run_for(edit state, ticks)
    frame = draw(state, (72, 24))
    for column in columns {
      style = flap_style(frame, column)
      expect style.reverse or ticks > 1
      if style.reverse {
        expect style.color == if fits { paint.amber } else { paint.red }
      }
    }
  }
}

// Sends each word, and waits for its train to cross. A dash lets a row be wiped.
fn send(edit state: App, rows: Str) {
  for word in rows.words() {
    if word == "-" {
      run_for(edit state, state.evening.ticks_left())
    } else {
      catch_letters(edit state, word)
      state.press(:enter)
    }

    run_for(edit state, app.crossing_ticks + 1)
  }
}

fn after_sending(form: Form, rows: Str, list: Str = rhyming_list) -> App {
  var state = playing(list, 5, form)
  send(edit state, rows)
  state
}

// What the screen would say if this word were finished, leaving out the suggestions.
fn verdict(take state: App, word: Str) -> Text {
  catch_letters(edit state, word)
  plain_lines(state)[17..19]
    .filter(line => line != "" and not line.starts_with("Rhymes:"))
    .join(" ")
}

fn has_pink(state: App) -> Bool {
  draw(state, (72, 24)).runs().any(line => line.any(run => run.style.color == paint.pink))
}

test "a finished word says whether it would set, answer or break, and what it would score" {
  var state = after_sending(:ballad, ""), verdicts = List<Text>()
  for word in "moon june night kite soon light spoon".words() {
    verdicts.push(verdict(state, word))
    send(edit state, word)
    expect plain_lines(state)[1]
      .starts_with("The ballad is {if word == "moon" { "un" } else { "" }}broken.")
  }

  expect verdicts == [
    "MOON sets a rhyme! Enter sends it for 16. 3 words could answer it.",
    "JUNE breaks the form! Enter sends it for 16.",
    "NIGHT breaks the form! Enter sends it for 25.",
    "KITE sets a rhyme! Enter sends it for 16. 1 word could answer it.",
    "SOON breaks the form! Enter sends it for 16.",
    "LIGHT breaks the form! Enter sends it for 25.",
    "SPOON breaks the form! Enter sends it for 25.",
  ]
  expect verdict(after_sending(:ballad, "moon night"), "spoon")
    == "SPOON answers the rhyme! Enter sends it for 50."
}

test "nothing is pink on a line whose rhyme isn't set" {
  expect not has_pink(after_sending(:ballad, "moon"))
  expect has_pink(after_sending(:ballad, "moon night"))
}

test "the screen warns of a rhyme that nothing can answer" {
  var state = after_sending(:limerick, "- moon")
  expect verdict(state, "orange")
    == "ORANGE sets a rhyme! Enter sends it for 36. No word could answer it."
  send(edit state, "orange")
  expect plain_lines(state)[1] == "The limerick is broken. No answer to ORANGE is left."
  expect not has_pink(state)
}

test "a rhyme runs out when its words are used, and not when the stopped flaps fit none" {
  var state = after_sending(:limerick, "star")
  catch_letters(edit state, "orange")
  expect plain_lines(state)[1] == "The limerick is unbroken. Rhyme with STAR."
  expect plain_lines(after_sending(:limerick, "star far sea key"))[1]
    == "The limerick is unbroken. No answer to STAR is left."
}

test "a rhyme from an earlier verse is named, and only its answers are suggested" {
  state = after_sending(:terza, "moon night june")
  expect plain_lines(state)[..4] == [
    "POEMS NOW DEPARTING Train 4 of 11 Score 73",
    "The terza is unbroken. Rhyme with NIGHT.",
    "B 19:38 The night mail carries ········",
    "",
  ]
  expect plain_lines(state)[18].words().list().sorted() == ["Rhymes:", "kite", "light"]
}

test "a limerick's five lines are shown with their letters, in play and as the last train crosses" {
  var state = after_sending(:limerick, "moon june night kite")
  verse: List<Text> = [
    "A 18:05 The guard is whistling moon +16",
    "A 18:36 The rails are humming june +32",
    "B 19:07 In the quiet car, only night +25",
    "B 19:38 The night mail carries kite +32",
  ]
  expect plain_lines(state)[2..7] == verse + ["A 20:09 This service terminates at ········"]
  catch_letters(edit state, "spoon")
  state.press(:enter)
  expect plain_lines(state)[..2]
    == ["POEMS NOW DEPARTING Train 5 of 5 Score 205", "The limerick is kept."]
  expect plain_lines(state)[2..7] == verse + ["A 20:09 This service terminates at spoon +50"]
}

test "the closing screen has room for the whole poem, any bonus and the save" {
  (form, rows, total, bonus): (Form, Text, Str, Int?) = each(
    (:limerick, "moon june night kite spoon", "(limerick, kept, 205 points)", 50),
    (:limerick, "- moon orange star june", "(limerick, 100 points)", none),
    (:ballad, ballad, "(ballad, kept, 450 points)", 120),
    (:terza, terza, "(terza, kept, 422 points)", 110),
    (:sonnet, "{ballad} gold cold", "(sonnet, kept, 518 points)", 140),
    (:sonnet, "{ballad} gold -", "(sonnet, 346 points)", none),
  )
  var state = after_sending(form, rows)
  state.save = :saved
  whole = state.evening.poem.text() else panic("it has words")
  expect whole.ends_with("\n\n{total}\n")

  shown = plain_lines(state).join("\n")
  below = shown.trim_start().strip_prefix(whole) else panic("the poem isn't whole in {shown}")
  var expected: List<Text> = ["The poem is saved.", "All change, please. Press q to leave."]
  if bonus is some(points) {
    expected.insert(0, "That includes a bonus of {points} for keeping the form.")
  }

  expect below.lines().filter(line => line != "").join("\n") == expected.join("\n")
}

test "the welcome screen shows the choice, and the chosen form's scheme, trains and scoring" {
  (form, scheme, trains, reward): (Form, Str, Int, Str) = each(
    (:free, "Verses of four, with no scheme", 12, "a rhyme within a verse scores double."),
    (:limerick, "AABBA", 5, "a bonus of 50."),
    (:ballad, "ABAB CDCD EFEF", 12, "a bonus of 120."),
    (:terza, "ABA BCB CDC DD", 11, "a bonus of 110."),
    (:sonnet, "ABAB CDCD EFEF GG", 14, "a bonus of 140."),
  )
  lines = plain_lines(App(evening_with("sea", form: form), skipped_words: 2))
  choice = "←→ choose a form: free limerick ballad terza sonnet"
  expect lines[14] == choice.replace(form.name, "[{form.name}]") and lines[15] == scheme
  expect lines[17..21].any(line => line.ends_with(reward))
  expect lines[21] == "Tonight: {trains} trains and 1 word" and lines[22].starts_with("(2 left out")
  expect lines[11] == "Once an evening, u calls back the latest row for another try."
  expect lines[23] == "Press Enter to begin, or q to quit"
}

const has_call_back = "You have your call-back (u)."
const used_call_back = "Your call-back (u) is used."

test "the screen shows the call-back in play, in a pause and as a train crosses" {
  var state = after_sending(each(Form.all), "moon")
  is_used = each(false, true)
  if is_used { state.press(:char('u')) }
  expected = if is_used { used_call_back } else { has_call_back }
  expect plain_lines(state)[20] == expected
  state.press(:char('p'))
  expect plain_lines(state)[20] == expected
  state.press(:char('p'))
  run_for(edit state, state.evening.ticks_left())
  expect state.scene is :crossing(_) and plain_lines(state)[20] == expected
}

test "the screen warns that the last row ends the call-back, and then says that it has" {
  var state = after_sending(:limerick, "moon june night kite")
  expect plain_lines(state)[20] == "You have your call-back (u), until the last row saves the poem."
  run_for(edit state, state.evening.ticks_left())
  state.save = :saved
  expect plain_lines(state)[20] == "It's too late for your call-back (u)."
}

test "the closing screen offers the call-back while there's nothing in the file" {
  var state = after_sending(:limerick, "- - - - -")
  expect plain_lines(state)[23] == "All change, please. Press q to leave. Or u to call back."
  state.pause()
  expect plain_lines(state)[23].ends_with(" Or p, then u, to call back.")
  for key in "pu".chars { state.press(:char(key)) }
  expect plain_lines(state)[0] == "POEMS NOW DEPARTING Train 5 of 5 Score 0"
  send(edit state, "-")
  expect plain_lines(state)[23] == "All change, please. Press q to leave."
}

fn has_total(state: App, total: Str) -> Bool {
  state.evening.poem.text()?.ends_with("\n\n({total})\n") == true
}

test "a call-back mends a broken limerick" {
  var state = after_sending(:limerick, "moon night", short_list)
  expect plain_lines(state)[0].ends_with("Score 41") and screen(state).contains("is broken.")
  state.press(:char('u'))
  expect plain_lines(state)[..5] == [
    "POEMS NOW DEPARTING Train 2 of 5 Score 16",
    "The limerick is unbroken. Rhyme with MOON.",
    "A 18:05 The guard is whistling moon +16",
    "A 18:36 The rails are humming ········",
    "",
  ]
  expect plain_lines(state)[20] == used_call_back
  send(edit state, "june night kite spoon")
  expect has_total(state, "limerick, kept, 205 points")
  expect state.evening.poem.title() == "The 20:09 to Spoon"
}

test "a call-back unsets a rhyme that nothing could answer" {
  var state = after_sending(:limerick, "moon june orange", short_list)
  expect screen(state).contains("No answer to ORANGE is left.")
  run_for(edit state, 400)
  state.press(:char('u'))
  expect plain_lines(state)[..2]
    == ["POEMS NOW DEPARTING Train 3 of 5 Score 48", "The limerick is unbroken."]
  expect not has_pink(state) and 25ms * state.evening.ticks_left() == 42s
  send(edit state, "night kite")
  expect state.evening.poem.lines.map(line => "{line.word?.text else "-"}").join(" ")
    == "moon june night kite"
  expect has_total(state, "limerick, 105 points")
}

test "there's one call-back, and a press that does nothing doesn't use it" {
  var state = after_sending(:free, "", short_list)
  first = screen(state)
  state.press(:char('u'))
  expect screen(state) == first
  send(edit state, "moon june")
  expect plain_lines(state)[0].ends_with("Score 48")
  for _ in 0..2 { state.press(:char('u')) }
  expect plain_lines(state)[0].ends_with("Score 16") and plain_lines(state)[2].ends_with("moon +16")
  send(edit state, "june rain")
  last = screen(state)
  state.press(:char('u'))
  expect screen(state) == last and has_total(state, "64 points")
}

test "a word that's on the board is judged afresh after a call-back" {
  var state = after_sending(:limerick, "moon june", short_list)
  catch_letters(edit state, "soon")
  expect plain_lines(state)[17] == "SOON breaks the form! Enter sends it for 16."
  state.press(:char('u'))
  expect [0, 1, 2, 3].all(column => flap_style(draw(state, (72, 24)), column).reverse)
  expect plain_lines(state)[17] == "SOON answers the rhyme! Enter sends it for 32."
}

test "a call-back goes back into the verse before, with its lines and its lights" {
  var state = after_sending(:free, "moon night rain june", short_list)
  expect plain_lines(state)[0].ends_with("Train 5 of 12 Score 89")
  state.press(:char('u'))
  expect plain_lines(state)[..6] == [
    "POEMS NOW DEPARTING Train 4 of 12 Score 57",
    "",
    "18:05 The guard is whistling moon +16",
    "18:36 The rails are humming night +25",
    "19:07 In the quiet car, only rain +16",
    "19:38 The night mail carries ········",
  ]

  var colors = Map<u8, tui.Color>()
  while colors.size < 26 {
    colors[state.evening.row.flaps[0].letter] = flap_style(draw(state, (72, 24)), 0).color
    state.tick()
  }

  for (color, letters) in [(paint.pink, "jklst"), (paint.green, "mnor")] {
    expect colors.keys().filter(letter => colors.get(letter) == color).sorted() == letters.bytes
  }
}
