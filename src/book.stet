// The file of poems.
import io
import tasks
import ./evening { Evening }

// How long a save waits for another program that has locked the file.
pub const lock_wait = 5s

// How far the save that follows the last train has got.
pub type SaveStatus = not_due | waiting(deadline: MonotonicTime) | saved | failed(io.Error)

// A lock keeps a save from starting. Any other failure may have left some of the poem behind.
pub fn may_be_in_file(status: SaveStatus) -> Bool {
  match status {
    :not_due | :waiting(_) => false
    :saved => true
    :failed(e) => e.reason is not :busy
  }
}

// Fails if the file can't be created or opened for adding to. It writes nothing and doesn't wait.
// Saving an empty text wouldn't do, since that ends the file's last line.
pub fn check(path: Path) {
  claim never uses files except [io.open_appender, io.open_to_write]

  _ = io.open_appender(path, wait: 0s) catch io.Error { reason: :busy | :not_file, .. } {
    // A locked file, or a device such as /dev/null, only has to open.
    _ = io.open_to_write(path, create: false)
  }
}

pub fn save(path: Path, text: Str, wait: Duration) {
  claim before io.append_lines(_, bytes, _, _) { bytes == text.bytes + ['\n'] }
  claim succeeds == (io.append_lines returned _)

  // If a signal ended the game, it has also canceled this task.
  tasks.uncanceled(forever, () => io.append_lines(path, "{text}\n", wait: wait))
}

// Saves the poem if the last train has gone. The wait for a locked file is spread over many calls,
// so that the screen and Ctrl-C still work meanwhile.
pub fn save_if_due(path: Path, game: Evening, status: SaveStatus) -> SaveStatus {
  if not game.is_over() or status is :saved | :failed(_) { return status }
  text = game.poem.text() else return :not_due
  now = Clock.monotonic()
  deadline = if status is :waiting(time) { time } else { now + lock_wait }
  save(path, text, wait: 0s) catch e {
    return if e.reason is :busy and now < deadline { :waiting(deadline) } else { :failed(e) }
  }

  :saved
}

// A save that fails is undone, unless that fails too or another program has replaced the file. What
// it leaves can't be trusted to last, and saving again would repeat it.
pub fn was_left_behind(path: Path, text: Str, failure: io.Error) -> Bool {
  failure.reason is not :busy
    and io.stat(path)?.kind == :file
    and io.read(path).contains(text.trim_end())
}
