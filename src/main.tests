// These tests run the real main on a simulated machine, where waiting takes no time.
import sim
import tasks
import extra/tui
import server/scenarios { HostProcess, becomes_true, run_command, start_command, wait, write_file }

fn screen(game: HostProcess) -> Text {
  var pane = tui.Pane.new(80, 24, 0)
  _ = pane.push(game.terminal_output().bytes)
  pane.frame(0).text()
}

fn start_game(arguments: Str) -> HostProcess {
  game = start_command(arguments, has_terminal: true)
  game.type_text("\r")
  expect becomes_true(1s, () => screen(game).contains("╡"))
  game
}

fn under_brake(game: HostProcess) -> u8 {
  text = screen(game)
  (_, after) = text.cut_text("╡")
  (after else panic("there's no brake"))[0].lower_ascii()
}

test "the letter that's caught is the one on the screen, however close to a tick" with scenarios {
  // Otherwise a frame takes 2 ms to reach the screen, and the player would be looking at the past.
  sim.set_max_delay(0ms)
  set_time_limit(120s)
  scenarios.run(main, autostart: false, () => {
    game = start_game("")
    for delay in 200..250 {
      wait(Duration.from_ms(delay))

      // If a tick falls on this very instant, it has to be painted before the player can look.
      _ = tasks.sleep(1us)
      seen = under_brake(game)
      game.type_text(" ")
      wait(500ms)
      expect under_brake(game) == seen
      game.type_text(" ")
    }

    game.type_text("q")
    expect game.wait_for_exit(1s) == 0
  })
}

test "Ctrl-C and SIGTERM aren't a success" with scenarios {
  scenarios.run(main, autostart: false, () => {
    first = start_game("")
    second = start_game("")
    first.type_text("\x03")
    second.signal(:term)
    expect first.wait_for_exit(1s) == 130 and second.wait_for_exit(1s) == 143
  })
}

test "it says so if there's no terminal" with scenarios {
  scenarios.run(main, autostart: false, () => {
    result = run_command("")
    expect result.exit_code == 1 and result.stderr.contains("can't use the terminal")
  })
}

test "a supplied list replaces the built-in one" with scenarios {
  scenarios.run(main, autostart: false, () => {
    write_file("list", concat(["Owl\nhowl\nnightingale\ncaf", [u8(0xe9)]]))
    game = start_command("--words list", has_terminal: true)
    expect becomes_true(1s, () => screen(game).contains("and 2 words"))
    expect screen(game).contains("(2 left out")
    game.type_text("\r")
    expect becomes_true(1s, () => screen(game).contains("howl"))
  })
}

test "a list that can't be played is refused" with scenarios {
  scenarios.run(main, autostart: false, () => {
    write_file("long", "nightingale")
    (name, reason) = each(("missing", "no such file"), ("long", "no word of 1 to 8 letters"))
    result = run_command("--words {name}", has_terminal: true)
    expect result.exit_code == 2 and result.stderr.contains(reason)
  })
}

test "a seed repeats an evening, and the pace sets its speed" with scenarios {
  sim.set_max_delay(0ms)
  scenarios.run(main, autostart: false, () => {
    screens = [("sleeper", 820ms), ("local", 512ms), ("express", 328ms)].map(((pace, time)) => {
      game = start_command("--seed 7 --pace {pace}", has_terminal: true)
      game.type_text("\r")
      wait(time)  // This is twenty and a half ticks.
      screen(game)
    })

    expect screens[0].contains("╡") and screens[0] == screens[1] and screens[1] == screens[2]
  })
}
