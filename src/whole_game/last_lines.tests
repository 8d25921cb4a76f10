// How a form's last lines are announced and judged.
import server/scenarios { read_file, wait, write_file }
import ../samples { letter_list }
import ./helpers { on_machine, screen, spell, start_game, start_limerick }

test "a seed gives a sonnet's last announcements too" with scenarios {
  on_machine(() => {
    write_file("list", letter_list)
    game = start_game("--words list --seed 5 --form sonnet")
    game.type_text(" \rpp".repeat(14) + "q")
    expect game.wait_for_exit(5s) == 0
    saved = read_file("poems.txt") else panic("the file is gone")
    lines = saved.lines()[1..].filter(line => line != "")
    expect lines[10..14].map(line => line.cut_last(' ').0) == [
      "Through the window,",
      "All stations to",
      "The next train calls at",
      "This service terminates at",
    ]
  })
}

test "the last line can set a rhyme, though no line follows to answer it" with scenarios {
  set_time_limit(120s)
  on_machine(() => {
    game = start_limerick()
    wait(92s)  // Two rows are wiped.
    spell(game, "night kite moon")
    wait(100ms)
    expect screen(game).contains("MOON sets a rhyme! Enter sends it for 16.")
    expect screen(game).contains("3 words could answer it.")
    game.type_text("q")
    expect game.wait_for_exit(1s) == 0
    saved = read_file("poems.txt") else panic("the file is gone")
    expect saved.starts_with("The 19:38 to Kite\n") and saved.ends_with("(limerick, 73 points)\n\n")
  })
}
