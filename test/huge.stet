// Gives the built program's terminal the largest size that one can report. It still has to leave
// promptly, with the poem saved.
import exec
import io
import tasks
import extra/tui
import ./player { wait_for }

fn main() {
  io.save("list.txt", player.letter_list)
  child = player.start()
  terminal = Exec.stream(child, :input) else panic("it has no terminal")
  var screen = tui.Pane.new(80, 24, 0)
  wait_for(terminal, edit screen, "26 words")
  terminal.add("\r ".bytes)
  wait_for(terminal, edit screen, "Enter sends it for 1.")
  :done = Exec.resize(terminal, 65_535, 65_535) else panic("it couldn't be resized")

  // A frame is drawn between any two keys, so one is drawn at the new size.
  start = Clock.monotonic()
  terminal.add("dq".bytes)
  while tasks.limit_waits(10s, () => terminal.next()) is not none {}
  if not exec.wait_for_end(child) is :exited(0) { panic("it didn't end cleanly") }
  if Clock.monotonic() - start > 2s { panic("it took over 2 seconds to leave") }
  if not io.read_text("poems.txt").ends_with("(1 point)\n\n") { panic("the poem wasn't saved") }
}
