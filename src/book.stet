// The file of poems.
import io
import tasks
import ./evening { Evening }

// How long a save waits for another program that has locked the file.
pub const lock_wait = 5s

// How far the save that follows the last train has got.
pub type SaveStatus = not_due | waiting(deadline: MonotonicTime) | saved | failed

pub fn save(path: Path, text: Str, wait: Duration) {
  claim before io.append_lines(_, bytes, _, _) { bytes == text.bytes + ['\n'] }
  claim succeeds == (io.append_lines returned _)

  // If a signal ended the game, it has also canceled this task.
  tasks.uncanceled(forever, () => io.append_lines(path, "{text}\n", wait: wait))
}

// Saves the poem if the last train has gone. The wait for a locked file is spread over many calls,
// so that the screen and Ctrl-C still work meanwhile.
pub fn save_if_due(path: Path, game: Evening, status: SaveStatus) -> SaveStatus {
  if not game.is_over() or status is :saved | :failed { return status }
  text = game.poem.text() else return :not_due
  now = Clock.monotonic()
  deadline = if status is :waiting(time) { time } else { now + lock_wait }
  save(path, text, wait: 0s) catch e {
    return if e.reason is :busy and now < deadline { :waiting(deadline) } else { :failed }
  }

  :saved
}
