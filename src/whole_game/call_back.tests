// Calling a row back, and what that does to the saved poem.
import io
import server/scenarios { read_file, wait, write_file }
import ../samples { kept_limerick, rhyming_list }
import ./helpers {
  catch_word, expect_train_at, failed_sync_and_undo, has_printed, on_machine, reach_last_train,
  screen, spell, start_game,
}

test "a limerick that's mended by a call-back is saved as if there had been no slip"
    with scenarios {
  set_time_limit(120s)
  on_machine(() => {
    write_file("list", rhyming_list)
    game = start_game("--words list --seed 5 --form limerick")
    spell(game, "moon night")
    game.type_text("\ru")
    spell(game, "june night kite spoon")
    game.type_text("\rq")
    expect game.wait_for_exit(1s) == 0 and has_printed(game, kept_limerick)
    expect read_file("poems.txt") == kept_limerick
  })
}

test "a word that's still stopped after a call-back takes that line on leaving" with scenarios {
  set_time_limit(120s)
  on_machine(() => {
    write_file("list", rhyming_list)
    game = start_game("--words list --seed 5 --form limerick")
    spell(game, "moon june soon")
    game.type_text("uq")
    expect game.wait_for_exit(1s) == 0 and read_file("poems.txt") == """
      The 18:36 to Soon

      The guard is whistling moon
      The rails are humming soon

      (limerick, 48 points)


      """
  })
}

test "a poem whose only word is called back isn't saved or printed" with scenarios {
  on_machine(() => {
    game = catch_word("a")
    game.type_text("\r")
    wait(2s)
    game.type_text("pup")
    wait(100ms)
    expect screen(game).contains("Train 2 of 12   Score 1")
    game.type_text("uq")
    expect game.wait_for_exit(1s) == 0 and read_file("poems.txt") == ""
    expect not has_printed(game, "The 18:05 to") and not has_printed(game, "Saved")
  })
}

test "a wiped row's train is back at once, and takes all of its 45 seconds again" with scenarios {
  set_time_limit(120s)
  on_machine(() => {
    game = start_game("--form limerick")
    line = copy screen(game).lines()[2]
    wait(45500ms)
    expect screen(game).contains("The 18:05 leaves empty.")
    game.type_text("U")
    due = Clock.monotonic() + 45s
    wait(50ms)
    shown = screen(game)
    expect shown.contains("╡") and shown.contains("Train 1 of 5") and shown.contains("is unbroken.")
    expect shown.lines()[2] == line and line.contains("18:05")

    expect_train_at(game, due)
    expect screen(game).contains("The 18:05 leaves empty.")
  })
}

test "a last row that's been saved can't be called back, however soon u comes" with scenarios {
  on_machine(() => {
    game = reach_last_train(:limerick)
    game.type_text(each(" \ru", " \r"))
    wait(2s)
    whole = read_file("poems.txt") else panic("the file is gone")
    game.type_text("u")
    wait(100ms)
    expect screen(game).contains("The poem is saved.") and whole.count("(limerick, 5 points)") == 1
    game.type_text(" \rq")
    expect game.wait_for_exit(1s) == 0 and has_printed(game, whole)
    expect read_file("poems.txt") == whole
  })
}

test "a last row that a lock kept out of the file can be called back, and is never saved"
    with scenarios {
  on_machine(() => {
    game = reach_last_train(:limerick)
    turn = io.lock("poems.txt")
    game.type_text(" \r")
    wait(each(100ms, 2s, 6s))  // It's crossing, still waiting, or has given up.
    game.type_text("u")
    wait(100ms)
    _ = take turn
    wait(1s)
    expect screen(game).contains("Train 5 of 5   Score 4") and read_file("poems.txt") == ""

    (keys, total) = each((" \r", "(limerick, 5 points)"), ("", "(limerick, 4 points)"))
    game.type_text(keys)
    wait(100ms)
    expect (read_file("poems.txt") == "") == keys.is_empty()
    game.type_text("q")
    expect game.wait_for_exit(1s) == 0
    whole = read_file("poems.txt") else panic("the file is gone")
    expect whole.count("(limerick") == 1 and whole.ends_with("{total}\n\n")
    expect has_printed(game, whole)
  })
}

test "a last row that a failed save may have left in the file can't be called back" with scenarios {
  on_machine(() => {
    write_file("poems.txt", "old\n")
    game = reach_last_train()
    simulate(replay: failed_sync_and_undo, () => {
      game.type_text(" \ruq")
      _ = game.wait_for_exit(1m)
      expect read_file("poems.txt")?.count(" points)") == 1
    })

    expect game.exit_code() == 1 and has_printed(game, "\n\n(12 points)\n")
  })
}
