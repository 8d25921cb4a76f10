// What the tests in this folder share. They run the real main on a simulated machine, where waiting
// takes no time, and play it through its terminal.
import extra/tui
import server/scenarios { HostProcess, becomes_true, read_file, start_command, wait, write_file }
import ../forms { Form }
import ../main
import ../samples { letter_list, short_list }

pub fn on_machine(scene: fn()) { scenarios.run(main.main, autostart: false, scene) }

// Follows a game's terminal, taking in just what's new at each look.
pub data Watcher {
  pane: tui.Pane = tui.Pane.new(80, 24, 0),
  bytes_seen: Size = 0,
  shown: Text = "",
}

pub fn Watcher.look(edit self, game: HostProcess) {
  output = game.terminal_output()
  if output.size == @bytes_seen { return }
  _ = @pane.push(output.bytes[@bytes_seen..])
  @bytes_seen = output.size
  @shown = @pane.frame(0).text()
}

// This goes through all of the game's output, so keep a Watcher if you look often.
pub fn screen(game: HostProcess) -> Text {
  var watcher = Watcher {}
  watcher.look(game)
  watcher.shown
}

pub fn under_brake(game: HostProcess) -> u8 {
  text = screen(game)
  (_, after) = text.cut_text("╡")
  (after else panic("there's no brake"))[0].lower_ascii()
}

pub fn has_printed(game: HostProcess, text: Str) -> Bool {
  game.terminal_output().replace("\r", "").contains(text)
}

// Goes on from the welcome screen to the first row.
fn begin(game: HostProcess) -> HostProcess {
  game.type_text("\r")
  expect becomes_true(1s, () => screen(game).contains("╡"))
  game
}

pub fn start_game(arguments: Str) -> HostProcess {
  begin(start_command(arguments, has_terminal: true))
}

// This stops at the welcome screen.
pub fn open_limerick(list: [u8] = short_list) -> HostProcess {
  write_file("list", list)
  start_command("--words list --seed 5 --form limerick", has_terminal: true)
}

pub fn start_limerick(list: [u8] = short_list) -> HostProcess { begin(open_limerick(list)) }

// Starts a game whose only word is this letter, and catches it.
pub fn catch_word(letter: Str, arguments: Str = "") -> HostProcess {
  write_file(letter, letter)
  game = start_game("--words {letter} --seed 3 {arguments}")
  while under_brake(game) != letter[0] { wait(100ms) }
  game.type_text(" ")
  expect becomes_true(1s, () => screen(game).contains("Enter sends it"))
  game
}

// Starts a game in which any letter is a word, and sends one on every line but the last.
pub fn reach_last_train(form: Form = :free) -> HostProcess {
  write_file("list", letter_list)
  game = start_game("--words list --seed 3 --form {form.name}")
  trains = form.line_count
  game.resize(72, 24)
  game.type_text(" \rpp".repeat(trains - 1))  // A pause cuts each crossing short.
  expect becomes_true(20s, () => screen(game).contains("Train {trains} of {trains}"))
  game
}

// Catches each word's letters as they come round, and sends all but the last word.
pub fn spell(game: HostProcess, rows: Str) {
  var watcher = Watcher {}
  for at, word in rows.words().list() {
    if at > 0 { game.type_text("\rpp") }
    for letter in word.upper_ascii().chars {
      loop {
        wait(100ms)
        watcher.look(game)
        if watcher.shown.contains("╡{letter}╞") { break }
      }

      game.type_text(" d")
    }
  }
}

// Leaves the row alone, and checks that it's wiped within a tenth of a second of `due`, or up to
// `extra` later.
pub fn expect_train_at(game: HostProcess, due: MonotonicTime, extra: Duration = 0s) {
  train = copy screen(game).lines()[0]
  wait(due - 100ms - Clock.monotonic())
  shown = screen(game)
  expect shown.lines()[0] == train and not shown.contains("leaves empty")
  wait(200ms + extra)

  // With enough extra time, the train has crossed and the next is showing.
  later = screen(game)
  expect later.contains("leaves empty") or later.lines()[0] != train
}

// The closing screen's title, three verses and total, as the file would hold them.
pub fn poem_on_screen(game: HostProcess) -> Text {
  text = screen(game).lines()[2..20].map(line => "{line.trim()}\n").join("") + "\n"
  expect text.starts_with("The 18:05 to ") and text.ends_with(" points)\n\n")
  text
}

pub fn has_one_whole_poem() -> Bool {
  text = read_file("poems.txt") else return false
  text.lines().size == 19 and text.starts_with("The 18:05 to") and text.ends_with("(12 points)\n\n")
}

pub const failed_sync_and_undo =
  "error(Disk.sync_yielding, 1, failed(other)), error(Disk.truncate_and_reopen, 1, failed(other))"
