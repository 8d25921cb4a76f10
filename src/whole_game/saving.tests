// Saving the poem: first when the player leaves early, and then as the last row departs.
import server/scenarios { HostProcess, read_file, wait, write_file }
import ../forms { Form }
import ../samples { kept_limerick, letter_list, poem_of_a, rhyming_list }
import ./helpers {
  catch_word, has_one_whole_poem, has_printed, on_machine, poem_on_screen, reach_last_train, screen,
  spell, start_game, under_brake,
}

test "however the player leaves, the poem is added after the earlier ones" with scenarios {
  on_machine(() => {
    write_file("poems.txt", "An earlier poem\n\n")
    game = catch_word("a")
    match each(0..8) {
      0 => game.type_text("\rq")
      1 => game.type_text("q")
      2 => game.type_text("\x03")
      3 => game.signal(:term)
      4 => game.signal(:int)
      5 => game.signal(:quit)
      6 => game.close_input()
      else => game.signal(:hup)
    }

    expect game.wait_for_exit(1s) is not none
    scenarios.power_loss()
    expect read_file("poems.txt") == "An earlier poem\n\n{poem_of_a}"
  })
}

test "an earlier poem that doesn't end its last line is kept apart from the new one"
    with scenarios {
  on_machine(() => {
    write_file("poems.txt", "An earlier poem")
    game = catch_word("a")
    game.type_text("q")
    expect game.wait_for_exit(1s) == 0
    expect read_file("poems.txt") == "An earlier poem\n{poem_of_a}"
  })
}

test "two players who leave together both keep their poems" with scenarios {
  on_machine(() => {
    games = [catch_word("a", "--poems book"), catch_word("b", "--poems book")]
    for game in games { game.type_text("q") }
    for game in games { expect game.wait_for_exit(5s) == 0 }
    (a, b) = (poem_of_a, "The 18:05 to B\n\nAll stations to b\n\n(1 point)\n\n")
    expect read_file("book") == a + b or read_file("book") == b + a
  })
}

test "an evening with no words saves nothing" with scenarios {
  on_machine(() => {
    game = start_game("")
    game.type_text("q")
    expect game.wait_for_exit(1s) == 0 and read_file("poems.txt") == ""
    expect not game.terminal_output().contains("Saved")
  })
}

test "a whole evening is saved and printed, line for line as it was played" with scenarios {
  set_time_limit(120s)
  on_machine(() => {
    write_file("list", letter_list)
    game = start_game("--words list")
    var verses = "", title = ""
    for train in 0..12 {
      game.type_text(" ")
      wait(100ms)
      letter = under_brake(game)
      (opening, _) = screen(game).lines()[2 + train % 4].trim()["18:05  ".size..].cut_last(' ')
      if train == 0 { title = "The 18:05 to {Char(letter.upper_ascii())}" }
      if train % 4 == 0 { verses.add("\n") }
      verses.add("{opening} {Char(letter)}\n")
      game.type_text("\r")
      wait(2s)
    }

    expect screen(game).contains("All change, please.")
    game.type_text("q")
    expect game.wait_for_exit(1s) == 0
    whole = "{title}\n{verses}\n(12 points)\n\n"
    expect read_file("poems.txt") == whole
    expect game.terminal_output().replace("\r", "").ends_with("{whole}Saved in poems.txt\n")
  })
}

test "a limerick is kept whether its last word is sent, or is on the board at q" with scenarios {
  set_time_limit(120s)
  on_machine(() => {
    write_file("list", rhyming_list)
    game = start_game("--words list --seed 5 --form limerick")
    spell(game, "moon june night kite spoon")
    if each(true, false) {
      game.type_text("\r")
      wait(100ms)
      expect read_file("poems.txt") == kept_limerick
    }

    game.type_text("q")
    expect game.wait_for_exit(1s) == 0 and has_printed(game, kept_limerick)
    expect read_file("poems.txt") == kept_limerick
  })
}

test "the poem is saved if the last train takes the row by itself, or wipes it" with scenarios {
  set_time_limit(120s)
  on_machine(() => {
    (keys, total) = each((" ", "(12 points)"), ("x", "(11 points)"))
    game = reach_last_train()
    game.type_text(keys)
    wait(31s)
    expect screen(game).contains(total) and screen(game).contains("The poem is saved.")
    expect read_file("poems.txt") == poem_on_screen(game)
  })
}

test "leaving as the last train crosses, or just before, saves the poem once" with scenarios {
  on_machine(() => {
    game = reach_last_train()
    game.type_text(each(" \rq", " q"))
    expect game.wait_for_exit(1s) == 0 and has_one_whole_poem()
  })
}

test "a finished poem survives a kill on the closing screen" with scenarios {
  on_machine(() => {
    game = reach_last_train()
    game.type_text(" \r")
    wait(2s)
    expect screen(game).contains("All change, please.")
    game.signal(:kill)
    expect game.wait_for_exit(1s) is not none
    expect read_file("poems.txt")?.ends_with("(12 points)\n\n") == true
  })
}

test "two players who finish together both keep their poems" with scenarios {
  on_machine(() => {
    games = [reach_last_train(), reach_last_train()]
    for game in games { game.type_text(" \r") }
    wait(2s)
    (a, b) = (poem_on_screen(games[0]), poem_on_screen(games[1]))
    expect read_file("poems.txt") == a + b or read_file("poems.txt") == b + a
  })
}

// Leaves in the way that should give this exit code.
fn leave(game: HostProcess, exit_code: Int) {
  match exit_code {
    0 => game.type_text("q")
    130 => game.type_text("\x03")
    143 => game.signal(:term)
    else => game.signal(:kill)
  }
}

test "a poem that's said to be saved is in the file once, however the player leaves"
    with scenarios {
  set_time_limit(120s)
  on_machine(() => {
    game = reach_last_train()
    game.type_text(" \r")
    wait(2s)
    whole = poem_on_screen(game)
    expect screen(game).contains("The poem is saved.") and read_file("poems.txt") == whole
    exit_code = each(0, 130, 143, 137)
    leave(game, exit_code)
    expect game.wait_for_exit(1s) == exit_code
    expect has_printed(game, "{whole}Saved in poems.txt\n") == (exit_code != 137)
    scenarios.power_loss()
    expect read_file("poems.txt") == whole
  })
}

test "a form is saved at its last row and not before, and only once however the player leaves"
    with scenarios {
  set_time_limit(120s)
  on_machine(() => {
    (form, verses): (Form, List<Int>) =
      each((:limerick, [5]), (:ballad, [4, 4, 4]), (:terza, [3, 3, 3, 2]), (:sonnet, [4, 4, 4, 2]))
    game = reach_last_train(form)
    expect read_file("poems.txt") == ""
    game.type_text(" \r")
    wait(100ms)
    whole = read_file("poems.txt") else panic("the file is gone")
    expect whole.trim_end().split_text("\n\n").map(verse => verse.lines().size)
      == [1] + verses + [1]
    expect whole.ends_with("({form.name}, {verses.sum()} points)\n\n")

    exit_code = each(0, 130, 143, 137)
    leave(game, exit_code)
    expect game.wait_for_exit(1s) == exit_code
    expect has_printed(game, "{whole}Saved in poems.txt\n") == (exit_code != 137)
    scenarios.power_loss()
    expect read_file("poems.txt") == whole
  })
}
