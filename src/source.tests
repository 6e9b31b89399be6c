import system { FakeDisk }
import tasks

with Fs, Disk, FileInfo, FileControl = FakeDisk.new()

fn opened() -> Source {
  io.save("lesson.txt", "x")
  Source("lesson.txt", "x")
}

test "one save follows another" {
  var source = opened()
  for contents in ["2x", "2x", "x"] {
    expect source.save(contents) == :saved and io.read_text("lesson.txt") == contents
  }
}

test "a file that has changed is left as it is, even if it's back as it was read" {
  var source = opened()
  expect source.save("2x") == :saved
  theirs = each("2x\n", "3x", "x", "")
  io.save("lesson.txt", theirs)
  for contents in ["4x", "2x", theirs] { expect source.save(contents) == :has_changed }
  expect io.read_text("lesson.txt") == theirs
}

test "a file that's gone isn't brought back" {
  var source = opened()
  io.remove("lesson.txt")
  expect source.save("2x") == :has_changed and not io.exists("lesson.txt")
}

test "a full disk leaves the old file, and a later save still works" {
  var source = opened()
  Fs.free_bytes = 0
  expect source.save("2x") == :failed(:full) and io.read_text("lesson.txt") == "x"
  Fs.free_bytes = 1_000_000
  expect source.save("3x") == :saved and io.read_text("lesson.txt") == "3x"
}

test "wherever the disk fails, the file is whole, and a later save still works" {
  var source = opened()
  Fs.failing_changes = [each(0..10)]
  saving = source.save("2x")
  contents = io.read_text("lesson.txt")
  expect contents == "2x" or (contents == "x" and saving is :failed(_))

  Fs.failing_changes = []
  expect source.save("3x") == :saved and io.read_text("lesson.txt") == "3x"
}

test "wherever the power fails, the file is whole, and a save that was reported is kept" {
  var source = opened()
  Disk.power_loss_after = each(0..10)
  saving = source.save("2x")
  Disk.restart(each(0..10))
  contents = io.read_text("lesson.txt")
  expect contents == "2x" or (contents == "x" and saving is :failed(_))
}

fn save_from_copy(source: Source, contents: Str) -> Saving {
  var own = source
  own.save(contents)
}

test "of two programs that save at once, one is told that the file has changed" {
  source = opened()
  versions: List<Text> = ["2x", "3x"]
  savings = tasks.map(versions, contents => save_from_copy(source, contents))
  expect savings.has(:has_changed)
  expect savings.find(:saved) is some(at) and io.read_text("lesson.txt") == versions[at]
}
