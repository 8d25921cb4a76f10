// Holding the game, by a key or by shrinking the terminal.
import server/scenarios { HostProcess, becomes_true, read_file, wait }
import ../samples { kept_limerick, letter_list }
import ./helpers {
  catch_word, expect_train_at, on_machine, open_limerick, screen, spell, start_game, start_limerick,
  under_brake,
}

test "p, Esc and Ctrl-Z each hold the game until the player goes on" with scenarios {
  on_machine(() => {
    game = start_game("")
    game.type_text(each("p", "\x1b", "\x1a"))
    expect becomes_true(1s, () => screen(game).contains("Held at a signal"))
    held = screen(game)
    wait(1s)
    expect screen(game) == held

    letter = under_brake(game)
    game.type_text("p")
    expect becomes_true(1s, () => under_brake(game) != letter)
  })
}

fn expect_no_change(game: HostProcess, key: Str) {
  before = screen(game)
  game.type_text(key)
  wait(500ms)
  expect screen(game) == before
}

test "Esc only pauses, and the board's keys do nothing until the pause ends" with scenarios {
  on_machine(() => {
    game = open_limerick()
    expect becomes_true(1s, () => screen(game).contains("Press Enter to begin"))
    expect_no_change(game, "\x1b")
    game.type_text("\r \x1b")
    expect becomes_true(1s, () => screen(game).contains("Held at a signal"))
    caught = Char(under_brake(game).upper_ascii())
    for key in ["\x1b", "d", "x"] { expect_no_change(game, key) }

    game.type_text(" ")
    wait(100ms)
    shown = screen(game)
    expect not shown.contains("Held at a signal") and shown.lines()[2].ends_with(" {caught}·······")
    expect shown.lines()[12].trim().starts_with("║")  // The brake is in the first column.
  })
}

test "shrinking the terminal holds the game" with scenarios {
  on_machine(() => {
    game = start_game("")
    game.resize(40, 10)
    expect becomes_true(1s, () => screen(game).contains("The board needs 72 by 24"))
    game.resize(80, 24)
    expect becomes_true(1s, () => screen(game).contains("Held at a signal"))
  })
}

test "p or Esc during a crossing holds the next train, with all of its time" with scenarios {
  set_time_limit(120s)
  on_machine(() => {
    game = start_limerick()
    spell(game, "moon")
    game.type_text("\r")
    wait(300ms)
    game.type_text(each("p", "P", "\x1b"))
    wait(3m)
    for part in ["Held at a signal", "Train 2 of 5   Score 16", "The limerick is unbroken."] {
      expect screen(game).contains(part)
    }

    game.type_text("p")
    expect_train_at(game, Clock.monotonic() + 43500ms)
  })
}

test "Esc during a wiped row's crossing pauses, and keeps the call-back for later" with scenarios {
  set_time_limit(120s)
  on_machine(() => {
    game = start_limerick()
    wait(45300ms)
    expect screen(game).contains("The 18:05 leaves empty.")
    for keys in ["\x1b", "u"] {
      game.type_text(keys)
      wait(200ms)
      expect screen(game).contains("Held at a signal") and screen(game).contains("Train 2 of 5")
    }

    game.type_text("pu")
    wait(100ms)
    expect screen(game).contains("Train 1 of 5") and screen(game).contains("is unbroken.")
  })
}

test "p during the last crossing shows the closing screen, and the poem is saved once"
    with scenarios {
  set_time_limit(120s)
  on_machine(() => {
    game = start_limerick()
    spell(game, "moon june night kite spoon")
    game.type_text("\rp")
    wait(100ms)
    expect screen(game).contains("The poem is saved.")
    game.type_text("q")
    expect game.wait_for_exit(1s) == 0 and read_file("poems.txt") == kept_limerick
  })
}

test "Ctrl-Z holds the game even while a train is crossing" with scenarios {
  on_machine(() => {
    game = catch_word("a")
    game.type_text("\r")
    expect becomes_true(1s, () => screen(game).contains("A is now departing"))
    game.type_text("\x1a")
    wait(3s)
    expect screen(game).contains("Held at a signal") and screen(game).contains("Train 2 of 12")

    letter = under_brake(game)
    game.type_text("p")
    expect becomes_true(1s, () => under_brake(game) != letter)
  })
}

test "keys that arrive together with Ctrl-Z act once the game is back" with scenarios {
  on_machine(() => {
    game = start_limerick(letter_list)
    game.type_text(" \r\x1ap \r\x1ap")
    expect becomes_true(20s, () => screen(game).contains("Train 3 of 5   Score 2"))
  })
}
