// Taking the terminal, painting it and giving it back to the shell.
import server/scenarios { becomes_true, run_command, wait }
import ./helpers { has_printed, on_machine, open_limerick, screen, start_game }

test "it says so if there's no terminal" with scenarios {
  on_machine(() => {
    result = run_command("")
    expect result.exit_code == 1 and result.stderr.contains("can't use the terminal")
  })
}

test "a welcome screen with no room takes no key but q" with scenarios {
  on_machine(() => {
    game = open_limerick()
    game.resize(71, 24)
    expect becomes_true(1s, () => screen(game).contains("The board needs 72 by 24."))
    game.type_text("\x1b[C\r")
    wait(100ms)
    game.resize(72, 24)
    expect becomes_true(1s, () => screen(game).contains("Press Enter to begin"))
    expect screen(game).contains("[limerick]")

    game.resize(72, 23)
    expect becomes_true(1s, () => screen(game).contains("The board needs 72 by 24."))
    game.type_text("Q")
    expect game.wait_for_exit(1s) == 0
  })
}

test "nothing is drawn beyond the thousandth row" with scenarios {
  on_machine(() => {
    game = start_game("")
    game.resize(72, 3000)
    wait(50ms)
    game.type_text("q")
    expect game.wait_for_exit(1s) == 0
    expect has_printed(game, "\x1b[1000;1H") and not has_printed(game, "\x1b[1001;1H")
  })
}

test "the whole screen is painted again after Ctrl-L, or a stop from outside" with scenarios {
  on_machine(() => {
    game = start_game("")
    shown = game.terminal_output().size
    if each(true, false) {
      game.type_text("\x0c")
    } else {
      game.signal(:stop)
      wait(1s)
      game.signal(:cont)
    }

    expect becomes_true(1s, () => game.terminal_output()[shown..].contains("POEMS NOW DEPARTING"))
  })
}

test "Ctrl-Z and q both give the shell its screen back" with scenarios {
  on_machine(() => {
    leave_alternate_screen = "\x1b[?1049l"
    game = start_game("")
    expect not game.terminal_output().contains(leave_alternate_screen)
    game.type_text(each("\x1a", "q"))
    expect becomes_true(1s, () => game.terminal_output().contains(leave_alternate_screen))

    // The cursor is showing again, and pastes are no longer bracketed.
    output = game.terminal_output()
    (before_leaving, _) = output.cut_text(leave_alternate_screen)
    for (undone, done) in [("\x1b[?25h", "\x1b[?25l"), ("\x1b[?2004l", "\x1b[?2004h")] {
      expect before_leaving.split_text(done).last()?.contains(undone) == true
    }
  })
}

test "Ctrl-C and SIGTERM aren't a success" with scenarios {
  on_machine(() => {
    first = start_game("")
    second = start_game("")
    first.type_text("\x03")
    second.signal(:term)
    expect first.wait_for_exit(1s) == 130 and second.wait_for_exit(1s) == 143
  })
}
