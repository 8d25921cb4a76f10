// Types into the built program, PROGRAM, on a terminal of its own. It plays one word from a list of
// a million, in free verse and then in a sonnet, calls it back and plays another, and checks that
// the poem is saved.
import exec
import io
import net
import tasks
import extra/tui
import ./player { wait_for }

// Counts from a to z, then from aa, and so on. So whichever letter is caught first is a word.
fn huge_list() -> Text {
  var list = ""
  for number in 1..=1_000_000 {
    var rest = number
    while rest > 0 {
      list.push_char(Char(u8('a' + (rest - 1) % 26)))
      rest = (rest - 1) / 26
    }

    list.add("\n")
  }

  list
}

fn main() {
  io.save("list.txt", huge_list())
  play("", 12, "(1 point)")
  play("dddd", 14, "(sonnet, 1 point)")
}

fn play(form_keys: Str, trains: Int, total: Str) {
  child = player.start()
  terminal = Exec.stream(child, :input) else panic("it has no terminal")
  var screen = tui.Pane.new(80, 24, 0)
  wait_for(terminal, edit screen, "1,000,000 words")
  terminal.add("{form_keys}\r".bytes)
  wait_for(terminal, edit screen, "╚")
  send_letter(terminal, edit screen, trains)
  terminal.add("u".bytes)
  wait_for(terminal, edit screen, "Train 1 of {trains}   Score 0")
  send_letter(terminal, edit screen, trains)
  terminal.add("q".bytes)

  // Read to the end, since it can't end while the terminal's buffer is full.
  while tasks.limit_waits(10s, () => terminal.next()) is not none {}
  if not exec.wait_for_end(child) is :exited(0) { panic("it didn't end cleanly") }
  if not io.read_text("poems.txt").ends_with("{total}\n\n") { panic("the poem wasn't saved") }
}

fn send_letter(terminal: net.Conn, edit screen: tui.Pane, trains: Int) {
  terminal.add(" ".bytes)
  wait_for(terminal, edit screen, "Enter sends it for 1.")
  terminal.add("\r".bytes)
  wait_for(terminal, edit screen, "Train 2 of {trains}   Score 1")
}
