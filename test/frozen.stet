// Stops reading the built program's terminal, as a dead connection does, and then sends SIGTERM.
// The poem has to be saved even though the screen can never be given back.
import exec
import io
import tasks
import extra/tui
import ./player { wait_for }

fn has_poem() -> Bool {
  poems = io.read_text("poems.txt") catch io.Error { reason: :missing, .. } { "" }
  poems.ends_with("(1 point)\n\n")
}

fn main() {
  io.save("list.txt", player.letter_list)
  child = player.start()
  terminal = Exec.stream(child, :input) else panic("it has no terminal")
  var screen = tui.Pane.new(80, 24, 0)
  wait_for(terminal, edit screen, "26 words")
  terminal.add("\r ".bytes)
  wait_for(terminal, edit screen, "Enter sends it for 1.")

  // Each Ctrl-L paints the whole screen, so these fill the terminal's buffer.
  terminal.add("\x0c".repeat(200).bytes)
  _ = tasks.sleep(1s)
  :done = Exec.signal(child, :term, false) else panic("it couldn't be signaled")
  for _ in 0..100 {
    if has_poem() { return }
    _ = tasks.sleep(100ms)
  }

  panic("the poem wasn't saved")
}
