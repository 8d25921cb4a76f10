// What keys do as a terminal sends them, and how pastes are ignored.
import io
import sim
import tasks
import server/scenarios { HostProcess, becomes_true, read_file, wait, write_file }
import ../samples { letter_list, poem_of_a }
import ./helpers {
  catch_word, has_printed, on_machine, reach_last_train, screen, start_game, start_limerick,
  under_brake,
}

test "the letter that's caught is the one on the screen, however close to a tick" with scenarios {
  // Otherwise a frame takes 2 ms to reach the screen, and the player would be looking at the past.
  sim.set_max_delay(0ms)
  set_time_limit(120s)
  on_machine(() => {
    game = start_game("")
    for delay in 200..250 {
      wait(Duration.from_ms(delay))

      // If a tick falls on this very instant, it has to be painted before the player can look.
      _ = tasks.sleep(1us)
      seen = under_brake(game)
      game.type_text(" ")
      wait(500ms)
      expect under_brake(game) == seen
      game.type_text(" ")
    }

    game.type_text("q")
    expect game.wait_for_exit(1s) == 0
  })
}

test "the terminal's arrow keys and Backspace work, even when they arrive together" with scenarios {
  on_machine(() => {
    game = start_game("")
    game.type_text("\x1b[C\x1b[C\x1b[C\x1b[D ")
    wait(100ms)
    expect screen(game).contains(" ··{Char(under_brake(game).upper_ascii())}·····")
    game.type_text("\x7f")
    expect becomes_true(1s, () => screen(game).contains(" ········"))
  })
}

test "Backspace works on a terminal that sends it as Ctrl-H" with scenarios {
  on_machine(() => {
    game = catch_word("a")
    game.type_text("\x08")
    expect becomes_true(1s, () => screen(game).contains(" ········"))
  })
}

test "the arrows, Backspace and Enter work in each form that terminals send" with scenarios {
  on_machine(() => {
    (right, left) = each(("\x1b[C", "\x1b[D"), ("\x1bOC", "\x1bOD"))
    backspace = each("\x7f", "\x08")
    enter = each("\r", "\x1bOM")
    write_file("list", letter_list)
    game = start_game("--words list")
    game.type_text("{right} ")
    expect becomes_true(1s, () => screen(game).contains("No word fits"))
    game.type_text("{backspace}{left} {enter}")
    expect becomes_true(1s, () => screen(game).contains("is now departing. +1"))
  })
}

test "the keys before a Ctrl-C count, and those after it don't" with scenarios {
  on_machine(() => {
    game = catch_word("a")
    game.type_text("x\x03 ")
    expect game.wait_for_exit(100ms) == 130 and read_file("poems.txt") == ""
  })
}

// Presses the board's keys on the closing screen, and then calls the last row back.
fn expect_free_board_behind_closing(game: HostProcess) {
  expect screen(game).contains("All change, please.")
  game.type_text(" dd \ru")
  wait(100ms)
  lines = screen(game).lines().map(line => copy line.trim())
  expect lines[0].contains("Train 5 of 5") and lines[6].ends_with(" ········")
  expect lines[12].starts_with("║")  // The brake is in the first column.
}

test "the closing screen of an evening with no words catches no letter" with scenarios {
  set_time_limit(120s)
  on_machine(() => {
    game = start_limerick(letter_list)
    wait(220s)
    expect_free_board_behind_closing(game)
    game.type_text("q")
    expect game.wait_for_exit(1s) == 0 and read_file("poems.txt") == ""
    expect not has_printed(game, "The 20:09 to") and not has_printed(game, "Saved")
  })
}

test "the closing screen catches no letter while a lock keeps the poem out" with scenarios {
  on_machine(() => {
    game = reach_last_train(:limerick)
    _turn = io.lock("poems.txt")
    game.type_text(" \r")
    wait(each(2s, 6s))  // The save is still waiting, or has given up.
    expect_free_board_behind_closing(game)
  })
}

test "a paste is ignored for as long as it keeps coming, and keys work once it ends"
    with scenarios {
  on_machine(() => {
    game = catch_word("a")
    game.type_text("\x1b[200~")
    for _ in 0..3 {
      wait(1900ms)
      game.type_text("x q\r")
    }

    expect game.exit_code() is none and screen(game).contains("Enter sends it")
    game.type_text("\x1b[201~q")
    expect game.wait_for_exit(100ms) == 0 and read_file("poems.txt") == poem_of_a
  })
}

test "a stop from outside doesn't turn the rest of a paste into keys" with scenarios {
  on_machine(() => {
    game = catch_word("a")
    game.type_text("\x1b[200~")
    wait(100ms)
    game.signal(:stop)
    wait(100ms)
    game.type_text("xq\x1b[201~")
    wait(3s)
    game.signal(:cont)
    wait(100ms)
    expect game.exit_code() is none and screen(game).contains("Enter sends it")
  })
}

test "q works again after a paste that never ends" with scenarios {
  on_machine(() => {
    game = catch_word("a")
    game.type_text("\x1b[200~x q")
    wait(3s)
    expect game.exit_code() is none and screen(game).contains("Enter sends it")
    game.type_text("q")
    expect game.wait_for_exit(1s) == 0 and read_file("poems.txt") == poem_of_a
  })
}

test "Ctrl-C leaves from inside a paste" with scenarios {
  on_machine(() => {
    game = catch_word("a")
    game.type_text("\x1b[200~x q\x03")
    expect game.wait_for_exit(100ms) == 130 and read_file("poems.txt") == poem_of_a
  })
}

table Fragment | text: Str {
  paste_start  | "\x1b[200~"
  paste_end    | "\x1b[201~"
  half_a_mark  | "\x1b[20"
  rest_of_mark | "0~"
  escape       | "\x1b"
  sequence     | "\x1b[1;"
  command      | "\x1b]11;"
  reply        | "\x1bP>|"
}

// As keys, these would end the game, stop it or catch another word.
type OtherByte = u8 where it is not 'q' | 'Q' | 0x03 | 0x1a | ' '

type Sent = fragment(Fragment) | byte(OtherByte) | long_paste | gap

test "whatever the terminal has sent, Ctrl-C leaves at once, and q after 2 quiet seconds" (
  sent: List<Sent>,
  is_ctrl_c: Bool,
) with scenarios {
  // Otherwise each read takes some ms, and a long paste is still arriving during the quiet.
  sim.set_max_delay(0ms)
  set_time_limit(120s)
  on_machine(() => {
    game = catch_word("a")
    game.type_text("\r\x1a")  // The word is sent, and the board is held.
    wait(1s)
    for item in sent {
      match item {
        :fragment(fragment) => game.type_text(fragment.text)
        :byte(byte) => game.type_bytes([byte])
        :long_paste => game.type_text("\x1b[200~" + "z".repeat(5000))
        :gap => wait(100ms)
      }
    }

    if not is_ctrl_c { wait(2100ms) }
    game.type_text(if is_ctrl_c { "\x03" } else { "q" })
    expect game.wait_for_exit(100ms) == if is_ctrl_c { 130 } else { 0 }
    expect read_file("poems.txt") == poem_of_a
  })
}
