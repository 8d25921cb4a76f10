// These tests run the real main on a simulated machine, where waiting takes no time.
import sim
import server/scenarios {
  HostProcess, becomes_true, read_file, run_command, start_command, wait, write_file,
}
import ./samples { kept_limerick, letter_list, poem_of_a, rhyming_list }
import ./whole_game/helpers {
  catch_word, failed_sync_and_undo, has_one_whole_poem, has_printed, on_machine, poem_on_screen,
  reach_last_train, screen, spell, start_game, under_brake,
}

test "Ctrl-C and SIGTERM aren't a success" with scenarios {
  on_machine(() => {
    first = start_game("")
    second = start_game("")
    first.type_text("\x03")
    second.signal(:term)
    expect first.wait_for_exit(1s) == 130 and second.wait_for_exit(1s) == 143
  })
}

test "it says so if there's no terminal" with scenarios {
  on_machine(() => {
    result = run_command("")
    expect result.exit_code == 1 and result.stderr.contains("can't use the terminal")
  })
}

test "a seed repeats an evening, and the pace sets its speed" with scenarios {
  sim.set_max_delay(0ms)
  on_machine(() => {
    screens = [("sleeper", 820ms), ("local", 512ms), ("express", 328ms)].map(((pace, time)) => {
      game = start_command("--seed 7 --pace {pace}", has_terminal: true)
      game.type_text("\r")
      wait(time)  // This is twenty and a half ticks.
      screen(game)
    })

    expect screens[0].contains("╡") and screens[0] == screens[1] and screens[1] == screens[2]
  })
}

test "however the player leaves, the poem is added after the earlier ones" with scenarios {
  on_machine(() => {
    write_file("poems.txt", "An earlier poem\n\n")
    game = catch_word("a")
    match each(0..8) {
      0 => game.type_text("\rq")
      1 => game.type_text("q")
      2 => game.type_text("\x03")
      3 => game.signal(:term)
      4 => game.signal(:int)
      5 => game.signal(:quit)
      6 => game.close_input()
      else => game.signal(:hup)
    }

    expect game.wait_for_exit(1s) is not none
    scenarios.power_loss()
    expect read_file("poems.txt") == "An earlier poem\n\n{poem_of_a}"
  })
}

test "pressing Ctrl-C again while the poem is being saved doesn't lose it" with scenarios {
  on_machine(() => {
    game = catch_word("a")
    turn = io.lock("poems.txt")  // The save has to wait for this.
    game.type_text("\x03")
    wait(300ms)
    game.signal(:int)  // This is Ctrl-C on a terminal that has left raw mode.
    wait(300ms)
    _ = take turn
    expect game.wait_for_exit(1s) == 130 and read_file("poems.txt") == poem_of_a
  })
}

test "a signal that comes just after leaving doesn't cut the save short" with scenarios {
  on_machine(() => {
    game = catch_word("a")
    turn = io.lock("poems.txt")
    match each(0..3) {
      0 => game.type_text("q")
      1 => game.type_text("\x03")
      else => game.signal(:hup)
    }

    wait(100ms)
    game.signal(each(:int, :term, :quit, :hup))
    wait(300ms)
    _ = take turn
    expect game.wait_for_exit(1s) is not none and read_file("poems.txt") == poem_of_a
  })
}

test "a whole evening is saved and printed, line for line as it was played" with scenarios {
  set_time_limit(120s)
  on_machine(() => {
    write_file("list", letter_list)
    game = start_game("--words list")
    var verses = "", title = ""
    for train in 0..12 {
      game.type_text(" ")
      wait(100ms)
      letter = under_brake(game)
      (opening, _) = screen(game).lines()[2 + train % 4].trim()["18:05  ".size..].cut_last(' ')
      if train == 0 { title = "The 18:05 to {Char(letter.upper_ascii())}" }
      if train % 4 == 0 { verses.add("\n") }
      verses.add("{opening} {Char(letter)}\n")
      game.type_text("\r")
      wait(2s)
    }

    expect screen(game).contains("All change, please.")
    game.type_text("q")
    expect game.wait_for_exit(1s) == 0
    whole = "{title}\n{verses}\n(12 points)\n\n"
    expect read_file("poems.txt") == whole
    expect game.terminal_output().replace("\r", "").ends_with("{whole}Saved in poems.txt\n")
  })
}

test "a finished poem survives a kill on the closing screen" with scenarios {
  on_machine(() => {
    game = reach_last_train()
    game.type_text(" \r")
    wait(2s)
    expect screen(game).contains("All change, please.")
    game.signal(:kill)
    expect game.wait_for_exit(1s) is not none
    expect read_file("poems.txt")?.ends_with("(12 points)\n\n") == true
  })
}

// Leaves in the way that should give this exit code.
fn leave(game: HostProcess, exit_code: Int) {
  match exit_code {
    0 => game.type_text("q")
    130 => game.type_text("\x03")
    143 => game.signal(:term)
    else => game.signal(:kill)
  }
}

test "a poem that's said to be saved is in the file once, however the player leaves"
    with scenarios {
  set_time_limit(120s)
  on_machine(() => {
    game = reach_last_train()
    game.type_text(" \r")
    wait(2s)
    whole = poem_on_screen(game)
    expect screen(game).contains("The poem is saved.") and read_file("poems.txt") == whole
    exit_code = each(0, 130, 143, 137)
    leave(game, exit_code)
    expect game.wait_for_exit(1s) == exit_code
    expect has_printed(game, "{whole}Saved in poems.txt\n") == (exit_code != 137)
    scenarios.power_loss()
    expect read_file("poems.txt") == whole
  })
}

test "the poem is saved if the last train takes the row by itself, or wipes it" with scenarios {
  set_time_limit(120s)
  on_machine(() => {
    (keys, total) = each((" ", "(12 points)"), ("x", "(11 points)"))
    game = reach_last_train()
    game.type_text(keys)
    wait(31s)
    expect screen(game).contains(total) and screen(game).contains("The poem is saved.")
    expect read_file("poems.txt") == poem_on_screen(game)
  })
}

test "leaving as the last train crosses, or just before, saves the poem once" with scenarios {
  on_machine(() => {
    game = reach_last_train()
    game.type_text(each(" \rq", " q"))
    expect game.wait_for_exit(1s) == 0 and has_one_whole_poem()
  })
}

test "if the file is locked at the last train, the try on leaving decides" with scenarios {
  set_time_limit(120s)
  on_machine(() => {
    write_file("poems.txt", "old\n")
    turn = io.lock("poems.txt")
    game = reach_last_train()
    game.type_text(" \r")
    wait(4900ms)
    expect screen(game).contains("Saving the poem...")
    wait(200ms)
    expect screen(game).contains("The poem isn't saved yet.")
    whole = poem_on_screen(game)

    is_let_go = each(true, false)
    if is_let_go { _ = take turn }
    wait(200ms)
    expect read_file("poems.txt") == "old\n"
    game.type_text("q")
    expect game.wait_for_exit(6s) == if is_let_go { 0 } else { 1 }
    expect read_file("poems.txt") == if is_let_go { "old\n{whole}" } else { "old\n" }
    expect has_printed(game, whole)
  })
}

test "a lock that's let go within the wait doesn't fail the save" with scenarios {
  on_machine(() => {
    game = reach_last_train()
    turn = io.lock("poems.txt")
    game.type_text(" \r")
    wait(2s)
    _ = take turn
    wait(100ms)
    expect screen(game).contains("The poem is saved.") and has_one_whole_poem()
  })
}

test "q during the wait for a lock still gives the poem both of its tries" with scenarios {
  on_machine(() => {
    game = reach_last_train()
    turn = io.lock("poems.txt")
    game.type_text(" \rq")
    wait(8s)
    _ = take turn
    expect game.wait_for_exit(1s) == 0 and has_one_whole_poem()
  })
}

test "Ctrl-C or a signal during the wait for a lock goes straight to the last try" with scenarios {
  on_machine(() => {
    game = reach_last_train()
    _turn = io.lock("poems.txt")
    game.type_text(" \r")
    wait(100ms)
    if each(true, false) { game.type_text("\x03") } else { game.signal(:term) }
    expect game.wait_for_exit(6s) == 1 and has_printed(game, "\n\n(12 points)\n")
  })
}

test "a save that the disk failed leaves nothing for the try on leaving to repeat" with scenarios {
  on_machine(() => {
    game = reach_last_train()
    scenarios.set_disk_fault(each(:full, :error))
    game.type_text(" \r")
    wait(2s)
    expect screen(game).contains("The poem isn't saved yet.")
    scenarios.set_disk_fault(:ok)
    game.type_text("q")
    expect game.wait_for_exit(1s) == 0
    scenarios.power_loss()
    expect has_one_whole_poem()
  })
}

test "whatever fails, earlier poems stay, and one that's said to be saved is there once"
    with scenarios {
  set_time_limit(120s)
  on_machine(() => {
    write_file("poems.txt", "old\n")
    game = reach_last_train()
    simulate(() => {
      game.type_text(" \rq")
      _ = game.wait_for_exit(1m)
    })

    scenarios.power_loss()
    added = read_file("poems.txt")?.strip_prefix("old\n") else panic("an earlier poem was harmed")
    if has_printed(game, "Saved in") {
      whole = added.lines().last_items(19).join("\n") + "\n"
      expect whole.starts_with("The 18:05 to") and has_printed(game, "{whole}Saved in")

      // A write that stopped partway, and couldn't be undone, leaves the poem's beginning first.
      expect added.strip_suffix(whole) is some(torn)
        and whole.starts_with(torn.trim_end())
        and torn.trim_end() != whole.trim_end()
    }
  })
}

test "a poem that a failed save left in the file isn't added again, or said to be saved"
    with scenarios {
  on_machine(() => {
    write_file("poems.txt", "old\n")
    game = reach_last_train()
    simulate(replay: failed_sync_and_undo, () => {
      game.type_text(" \rq")
      _ = game.wait_for_exit(1m)
      expect read_file("poems.txt")?.count("(12 points)") == 1
    })

    expect game.exit_code() == 1 and has_printed(game, "\n\n(12 points)\n")
    expect not has_printed(game, "Saved in")
  })
}

test "two players who finish together both keep their poems" with scenarios {
  on_machine(() => {
    games = [reach_last_train(), reach_last_train()]
    for game in games { game.type_text(" \r") }
    wait(2s)
    (a, b) = (poem_on_screen(games[0]), poem_on_screen(games[1]))
    expect read_file("poems.txt") == a + b or read_file("poems.txt") == b + a
  })
}

test "an earlier poem that doesn't end its last line is kept apart from the new one"
    with scenarios {
  on_machine(() => {
    write_file("poems.txt", "An earlier poem")
    game = catch_word("a")
    game.type_text("q")
    expect game.wait_for_exit(1s) == 0
    expect read_file("poems.txt") == "An earlier poem\n{poem_of_a}"
  })
}

test "two players who leave together both keep their poems" with scenarios {
  on_machine(() => {
    games = [catch_word("a", "--poems book"), catch_word("b", "--poems book")]
    for game in games { game.type_text("q") }
    for game in games { expect game.wait_for_exit(5s) == 0 }
    (a, b) = (poem_of_a, "The 18:05 to B\n\nAll stations to b\n\n(1 point)\n\n")
    expect read_file("book") == a + b or read_file("book") == b + a
  })
}

test "a poem that can't be saved is printed, and the earlier ones are unharmed" with scenarios {
  on_machine(() => {
    write_file("poems.txt", "An earlier poem\n\n")
    game = catch_word("a")
    scenarios.set_disk_fault(:full)
    game.type_text("q")
    expect game.wait_for_exit(5s) == 1
    expect game.terminal_output().contains("The 18:05 to A")
    expect game.terminal_output().contains("can't save the poem")
    expect read_file("poems.txt") == "An earlier poem\n\n"
  })
}

test "a failed save exits with 1 even if a signal ended the game" with scenarios {
  on_machine(() => {
    game = catch_word("a")
    scenarios.set_disk_fault(:full)
    game.signal(each(:term, :int, :quit, :hup))
    expect game.wait_for_exit(5s) == 1
    expect game.terminal_output().contains("All stations to a")
  })
}

test "the poem is printed if another program won't let go of its file" with scenarios {
  on_machine(() => {
    game = catch_word("a")
    _turn = io.lock("poems.txt")
    if each(true, false) { game.type_text("q") } else { game.signal(:term) }
    expect game.wait_for_exit(30s) is not none
    expect game.terminal_output().contains("All stations to a")
    expect game.terminal_output().contains("can't save the poem")
  })
}

test "an evening with no words saves nothing" with scenarios {
  on_machine(() => {
    game = start_game("")
    game.type_text("q")
    expect game.wait_for_exit(1s) == 0 and read_file("poems.txt") == ""
    expect not game.terminal_output().contains("Saved")
  })
}

test "a file of poems in a missing folder is refused before the welcome screen" with scenarios {
  on_machine(() => {
    game = start_command("--poems no/such/book.txt", has_terminal: true)
    expect game.wait_for_exit(1s) == 2 and not has_printed(game, "Press Enter")
  })
}

test "any file of poems that can't be added to is refused, with its name and the reason"
    with scenarios {
  on_machine(() => {
    write_file("list", "owl")
    write_file("theirs", "old")
    scenarios.main_host().edit_disk(disk => { disk.denied = ["theirs", "poems.txt"] })
    (name, reason) = each(
      ("no/such/book.txt", "no such file or folder"),
      (".", "it's a folder"),
      ("list/book", "it isn't a folder"),
      ("theirs", "denied"),
      ("poems.txt", "denied"),
    )
    option = if name == "poems.txt" { "" } else { "--poems {name}" }
    game = start_command("{option} {each("", "--words list")}", has_terminal: true)
    expect game.wait_for_exit(1s) == 2 and not has_printed(game, "Press Enter")
    for part in ["\"{name}\"", reason, "--poems"] { expect game.terminal_output().contains(part) }
  })
}

test "starting neither waits for the file of poems nor changes it" (
  contents: List<u8>,
  is_locked: Bool,
) with scenarios {
  on_machine(() => start_and_leave(contents, is_locked))
}

test "starting doesn't end an earlier poem's last line" with scenarios {
  on_machine(() => start_and_leave("old", is_locked: each(false, true)))
}

fn start_and_leave(contents: [u8], is_locked: Bool) {
  write_file("list", "owl")
  write_file("poems.txt", contents)
  turn = io.lock("poems.txt")
  if not is_locked { _ = take turn }
  game = start_command("--words list", has_terminal: true)
  wait(50ms)
  expect screen(game).contains("Press Enter to begin")
  game.type_text("q")
  expect game.wait_for_exit(1s) == 0 and scenarios.read_file_bytes("poems.txt") == contents
}

test "the poem can be thrown away in /dev/null" with scenarios {
  on_machine(() => {
    game = catch_word("a", "--poems /dev/null")
    game.type_text("q")
    expect game.wait_for_exit(1s) == 0 and has_printed(game, poem_of_a)
  })
}

test "the poem isn't saved into the word list" with scenarios {
  on_machine(() => {
    write_file("poems.txt", "moon")
    result = run_command("--words ./poems.txt", has_terminal: true)
    expect result.exit_code == 2 and result.stderr.contains("choose another file")
  })
}

test "nothing is drawn beyond the thousandth row" with scenarios {
  on_machine(() => {
    game = start_game("")
    game.resize(72, 3000)
    wait(50ms)
    game.type_text("q")
    expect game.wait_for_exit(1s) == 0
    expect has_printed(game, "\x1b[1000;1H") and not has_printed(game, "\x1b[1001;1H")
  })
}

test "the whole screen is painted again after Ctrl-L, or a stop from outside" with scenarios {
  on_machine(() => {
    game = start_game("")
    shown = game.terminal_output().size
    if each(true, false) {
      game.type_text("\x0c")
    } else {
      game.signal(:stop)
      wait(1s)
      game.signal(:cont)
    }

    expect becomes_true(1s, () => game.terminal_output()[shown..].contains("POEMS NOW DEPARTING"))
  })
}

test "Ctrl-Z and q both give the shell its screen back" with scenarios {
  on_machine(() => {
    leave_alternate_screen = "\x1b[?1049l"
    game = start_game("")
    expect not game.terminal_output().contains(leave_alternate_screen)
    game.type_text(each("\x1a", "q"))
    expect becomes_true(1s, () => game.terminal_output().contains(leave_alternate_screen))

    // The cursor is showing again, and pastes are no longer bracketed.
    output = game.terminal_output()
    (before_leaving, _) = output.cut_text(leave_alternate_screen)
    for (undone, done) in [("\x1b[?25h", "\x1b[?25l"), ("\x1b[?2004l", "\x1b[?2004h")] {
      expect before_leaving.split_text(done).last()?.contains(undone) == true
    }
  })
}

test "each evening without a seed is a new one" with scenarios {
  on_machine(() => {
    ideas = List.filled_by(2, _ => copy screen(start_game("")).lines()[19])
    expect ideas[0].contains("Ideas:") and ideas[0] != ideas[1]
  })
}

test "a form that's chosen by keys begins the same evening as --form" with scenarios {
  sim.set_max_delay(0ms)
  on_machine(() => {
    (left, right) = ("\x1b[D", "\x1b[C")
    (first, keys, name, second) = each(
      ("", left + right.repeat(5) + left.repeat(2), "ballad", "--form ballad"),
      ("--form sonnet", left.repeat(4), "free", ""),
    )
    games = [first, second].map(option => start_command("--seed 5 {option}", has_terminal: true))
    games[0].type_text(keys)
    wait(112ms)
    expect screen(games[0]).contains("[{name}]") and screen(games[0]) == screen(games[1])
    for game in games { game.type_text("\rp") }
    wait(100ms)
    expect screen(games[0]).contains("╡") and screen(games[0]) == screen(games[1])
  })
}

test "an unknown form is refused with a list of the five" with scenarios {
  on_machine(() => {
    result = run_command("--form {each("haiku", "son", "Ballad")}", has_terminal: true)
    expect result.exit_code == 2
    for name in "free limerick ballad terza sonnet".words() { expect result.stderr.contains(name) }
  })
}

test "a form is saved at its last row and not before, and only once however the player leaves"
    with scenarios {
  set_time_limit(120s)
  on_machine(() => {
    (form, verses): (Form, List<Int>) =
      each((:limerick, [5]), (:ballad, [4, 4, 4]), (:terza, [3, 3, 3, 2]), (:sonnet, [4, 4, 4, 2]))
    game = reach_last_train(form)
    expect read_file("poems.txt") == ""
    game.type_text(" \r")
    wait(100ms)
    whole = read_file("poems.txt") else panic("the file is gone")
    expect whole.trim_end().split_text("\n\n").map(verse => verse.lines().size)
      == [1] + verses + [1]
    expect whole.ends_with("({form.name}, {verses.sum()} points)\n\n")

    exit_code = each(0, 130, 143, 137)
    leave(game, exit_code)
    expect game.wait_for_exit(1s) == exit_code
    expect has_printed(game, "{whole}Saved in poems.txt\n") == (exit_code != 137)
    scenarios.power_loss()
    expect read_file("poems.txt") == whole
  })
}

test "a limerick is kept whether its last word is sent, or is on the board at q" with scenarios {
  set_time_limit(120s)
  on_machine(() => {
    write_file("list", rhyming_list)
    game = start_game("--words list --seed 5 --form limerick")
    spell(game, "moon june night kite spoon")
    if each(true, false) {
      game.type_text("\r")
      wait(100ms)
      expect read_file("poems.txt") == kept_limerick
    }

    game.type_text("q")
    expect game.wait_for_exit(1s) == 0 and has_printed(game, kept_limerick)
    expect read_file("poems.txt") == kept_limerick
  })
}
