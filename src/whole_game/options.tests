// The seed, the pace and the form, and the check at the start on the file that --poems names.
import io
import sim
import server/scenarios { becomes_true, read_file, run_command, start_command, wait, write_file }
import ../samples { poem_of_a }
import ./helpers { catch_word, has_printed, on_machine, screen, start_game }

test "a seed repeats an evening, and the pace sets its speed" with scenarios {
  sim.set_max_delay(0ms)
  on_machine(() => {
    screens = [("sleeper", 820ms), ("local", 512ms), ("express", 328ms)].map(((pace, time)) => {
      game = start_command("--seed 7 --pace {pace}", has_terminal: true)
      game.type_text("\r")
      wait(time)  // This is twenty and a half ticks.
      screen(game)
    })

    expect screens[0].contains("╡") and screens[0] == screens[1] and screens[1] == screens[2]
  })
}

test "each evening without a seed is a new one" with scenarios {
  on_machine(() => {
    ideas = List.filled_by(2, _ => copy screen(start_game("")).lines()[19])
    expect ideas[0].contains("Ideas:") and ideas[0] != ideas[1]
  })
}

test "a form that's chosen by keys begins the same evening as --form" with scenarios {
  sim.set_max_delay(0ms)
  on_machine(() => {
    (left, right) = ("\x1b[D", "\x1b[C")
    (first, keys, name, second) = each(
      ("", left + right.repeat(5) + left.repeat(2), "ballad", "--form ballad"),
      ("--form sonnet", left.repeat(4), "free", ""),
    )
    games = [first, second].map(option => start_command("--seed 5 {option}", has_terminal: true))
    games[0].type_text(keys)
    wait(112ms)
    expect screen(games[0]).contains("[{name}]") and screen(games[0]) == screen(games[1])
    for game in games { game.type_text("\rp") }
    wait(100ms)
    expect screen(games[0]).contains("╡") and screen(games[0]) == screen(games[1])
  })
}

test "an unknown form is refused with a list of the five" with scenarios {
  on_machine(() => {
    result = run_command("--form {each("haiku", "son", "Ballad")}", has_terminal: true)
    expect result.exit_code == 2
    for name in "free limerick ballad terza sonnet".words() { expect result.stderr.contains(name) }
  })
}

test "an unknown pace is refused with a list of the three" with scenarios {
  on_machine(() => {
    result = run_command("--pace fast", has_terminal: true)
    expect result.exit_code == 2 and read_file("poems.txt") is none
    for name in "sleeper local express".words() { expect result.stderr.contains(name) }
  })
}

test "a seed is refused unless it's from 0 to 2^64 - 1" with scenarios {
  on_machine(() => {
    result = run_command("--seed {each("-1", "18446744073709551616")}", has_terminal: true)
    expect result.exit_code == 2 and result.stderr.contains("out of range")
    expect read_file("poems.txt") is none

    game = start_command("--seed 18446744073709551615", has_terminal: true)
    expect becomes_true(1s, () => screen(game).contains("Press Enter to begin"))
  })
}

test "a file of poems in a missing folder is refused before the welcome screen" with scenarios {
  on_machine(() => {
    game = start_command("--poems no/such/book.txt", has_terminal: true)
    expect game.wait_for_exit(1s) == 2 and not has_printed(game, "Press Enter")
  })
}

test "any file of poems that can't be added to is refused, with its name and the reason"
    with scenarios {
  on_machine(() => {
    write_file("list", "owl")
    write_file("theirs", "old")
    scenarios.main_host().edit_disk(disk => { disk.denied = ["theirs", "poems.txt"] })
    (name, reason) = each(
      ("no/such/book.txt", "no such file or folder"),
      (".", "it's a folder"),
      ("list/book", "it isn't a folder"),
      ("theirs", "denied"),
      ("poems.txt", "denied"),
    )
    option = if name == "poems.txt" { "" } else { "--poems {name}" }
    game = start_command("{option} {each("", "--words list")}", has_terminal: true)
    expect game.wait_for_exit(1s) == 2 and not has_printed(game, "Press Enter")
    for part in ["\"{name}\"", reason, "--poems"] { expect game.terminal_output().contains(part) }
  })
}

test "the poem isn't saved into the word list" with scenarios {
  on_machine(() => {
    write_file("poems.txt", "moon")
    result = run_command("--words ./poems.txt", has_terminal: true)
    expect result.exit_code == 2 and result.stderr.contains("choose another file")
  })
}

test "the poem can be thrown away in /dev/null" with scenarios {
  on_machine(() => {
    game = catch_word("a", "--poems /dev/null")
    game.type_text("q")
    expect game.wait_for_exit(1s) == 0 and has_printed(game, poem_of_a)
  })
}

fn start_and_leave(contents: [u8], is_locked: Bool) {
  write_file("list", "owl")
  write_file("poems.txt", contents)
  turn = io.lock("poems.txt")
  if not is_locked { _ = take turn }
  game = start_command("--words list", has_terminal: true)
  wait(50ms)
  expect screen(game).contains("Press Enter to begin")
  game.type_text("q")
  expect game.wait_for_exit(1s) == 0 and scenarios.read_file_bytes("poems.txt") == contents
}

test "starting neither waits for the file of poems nor changes it" (
  contents: List<u8>,
  is_locked: Bool,
) with scenarios {
  on_machine(() => start_and_leave(contents, is_locked))
}

test "starting doesn't end an earlier poem's last line" with scenarios {
  on_machine(() => start_and_leave("old", is_locked: each(false, true)))
}
