// Saving when something is in the way: first a lock on the file, and then a failing disk.
import io
import server/scenarios { read_file, wait, write_file }
import ../samples { poem_of_a }
import ./helpers {
  catch_word, failed_sync_and_undo, has_one_whole_poem, has_printed, on_machine, poem_on_screen,
  reach_last_train, screen,
}

test "pressing Ctrl-C again while the poem is being saved doesn't lose it" with scenarios {
  on_machine(() => {
    game = catch_word("a")
    turn = io.lock("poems.txt")  // The save has to wait for this.
    game.type_text("\x03")
    wait(300ms)
    game.signal(:int)  // This is Ctrl-C on a terminal that has left raw mode.
    wait(300ms)
    _ = take turn
    expect game.wait_for_exit(1s) == 130 and read_file("poems.txt") == poem_of_a
  })
}

test "a signal that comes just after leaving doesn't cut the save short" with scenarios {
  on_machine(() => {
    game = catch_word("a")
    turn = io.lock("poems.txt")
    match each(0..3) {
      0 => game.type_text("q")
      1 => game.type_text("\x03")
      else => game.signal(:hup)
    }

    wait(100ms)
    game.signal(each(:int, :term, :quit, :hup))
    wait(300ms)
    _ = take turn
    expect game.wait_for_exit(1s) is not none and read_file("poems.txt") == poem_of_a
  })
}

test "the poem is printed if another program won't let go of its file" with scenarios {
  on_machine(() => {
    game = catch_word("a")
    _turn = io.lock("poems.txt")
    if each(true, false) { game.type_text("q") } else { game.signal(:term) }
    expect game.wait_for_exit(30s) is not none
    expect game.terminal_output().contains("All stations to a")
    expect game.terminal_output().contains("can't save the poem")
  })
}

test "a lock that's let go within the wait doesn't fail the save" with scenarios {
  on_machine(() => {
    game = reach_last_train()
    turn = io.lock("poems.txt")
    game.type_text(" \r")
    wait(2s)
    _ = take turn
    wait(100ms)
    expect screen(game).contains("The poem is saved.") and has_one_whole_poem()
  })
}

test "if the file is locked at the last train, the try on leaving decides" with scenarios {
  set_time_limit(120s)
  on_machine(() => {
    write_file("poems.txt", "old\n")
    turn = io.lock("poems.txt")
    game = reach_last_train()
    game.type_text(" \r")
    wait(4900ms)
    expect screen(game).contains("Saving the poem...")
    wait(200ms)
    expect screen(game).contains("The poem isn't saved yet.")
    whole = poem_on_screen(game)

    is_let_go = each(true, false)
    if is_let_go { _ = take turn }
    wait(200ms)
    expect read_file("poems.txt") == "old\n"
    game.type_text("q")
    expect game.wait_for_exit(6s) == if is_let_go { 0 } else { 1 }
    expect read_file("poems.txt") == if is_let_go { "old\n{whole}" } else { "old\n" }
    expect has_printed(game, whole)
  })
}

test "q during the wait for a lock still gives the poem both of its tries" with scenarios {
  on_machine(() => {
    game = reach_last_train()
    turn = io.lock("poems.txt")
    game.type_text(" \rq")
    wait(8s)
    _ = take turn
    expect game.wait_for_exit(1s) == 0 and has_one_whole_poem()
  })
}

test "Ctrl-C or a signal during the wait for a lock goes straight to the last try" with scenarios {
  on_machine(() => {
    game = reach_last_train()
    _turn = io.lock("poems.txt")
    game.type_text(" \r")
    wait(100ms)
    if each(true, false) { game.type_text("\x03") } else { game.signal(:term) }
    expect game.wait_for_exit(6s) == 1 and has_printed(game, "\n\n(12 points)\n")
  })
}

test "a poem that can't be saved is printed, and the earlier ones are unharmed" with scenarios {
  on_machine(() => {
    write_file("poems.txt", "An earlier poem\n\n")
    game = catch_word("a")
    scenarios.set_disk_fault(:full)
    game.type_text("q")
    expect game.wait_for_exit(5s) == 1
    expect game.terminal_output().contains("The 18:05 to A")
    expect game.terminal_output().contains("can't save the poem")
    expect read_file("poems.txt") == "An earlier poem\n\n"
  })
}

test "a failed save exits with 1 even if a signal ended the game" with scenarios {
  on_machine(() => {
    game = catch_word("a")
    scenarios.set_disk_fault(:full)
    game.signal(each(:term, :int, :quit, :hup))
    expect game.wait_for_exit(5s) == 1
    expect game.terminal_output().contains("All stations to a")
  })
}

test "a save that the disk failed leaves nothing for the try on leaving to repeat" with scenarios {
  on_machine(() => {
    game = reach_last_train()
    scenarios.set_disk_fault(each(:full, :error))
    game.type_text(" \r")
    wait(2s)
    expect screen(game).contains("The poem isn't saved yet.")
    scenarios.set_disk_fault(:ok)
    game.type_text("q")
    expect game.wait_for_exit(1s) == 0
    scenarios.power_loss()
    expect has_one_whole_poem()
  })
}

test "a poem that a failed save left in the file isn't added again, or said to be saved"
    with scenarios {
  on_machine(() => {
    write_file("poems.txt", "old\n")
    game = reach_last_train()
    simulate(replay: failed_sync_and_undo, () => {
      game.type_text(" \rq")
      _ = game.wait_for_exit(1m)
      expect read_file("poems.txt")?.count("(12 points)") == 1
    })

    expect game.exit_code() == 1 and has_printed(game, "\n\n(12 points)\n")
    expect not has_printed(game, "Saved in")
  })
}

test "whatever fails, earlier poems stay, and one that's said to be saved is there once"
    with scenarios {
  set_time_limit(120s)
  on_machine(() => {
    write_file("poems.txt", "old\n")
    game = reach_last_train()
    simulate(() => {
      game.type_text(" \rq")
      _ = game.wait_for_exit(1m)
    })

    scenarios.power_loss()
    added = read_file("poems.txt")?.strip_prefix("old\n") else panic("an earlier poem was harmed")
    if has_printed(game, "Saved in") {
      whole = added.lines().last_items(19).join("\n") + "\n"
      expect whole.starts_with("The 18:05 to") and has_printed(game, "{whole}Saved in")

      // A write that stopped partway, and couldn't be undone, leaves the poem's beginning first.
      expect added.strip_suffix(whole) is some(torn)
        and whole.starts_with(torn.trim_end())
        and torn.trim_end() != whole.trim_end()
    }
  })
}
