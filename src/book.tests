import system { FakeDisk }
import ./evening { evening_with }

with Fs, Disk, FileInfo, FileControl = FakeDisk.new()

test "a whole evening without a word has nothing to save" {
  var game = evening_with("sea")
  while not game.is_over() { game.tick() }
  expect save_if_due("poems.txt", game, :not_due) is :not_due
  expect not Fs.files.has("poems.txt")
}
