// Typing, editing and deleting lines, and saving them.
import io
import system { FakeDisk }
import /src/view { Explorer, down, erase, escape, left, screen_after, up }

with Fs, Disk, FileInfo, FileControl = FakeDisk.new()

test "a formula is typed, mended, searched and deleted" {
  var explorer = Explorer.new("x^2 - 2")
  var screen = explorer.press("nsqrt(x\r")
  expect not explorer.session.has_quit() and screen.status() == "New: sqrt(x"
  expect screen.lines()[23] == "At column 7: expected )"
  expect not explorer.press(")").contains("expected")
  expect explorer.press("\r") == screen_after("x^2 - 2\nsqrt(x)", "\t")
  expect explorer.press("c").status().starts_with("Confirmed crossing at x ≈ 1.8311772072, ")

  expect explorer.press("e").status() == "Edit: sqrt(x)"
  screen = explorer.press("\x7f".repeat(7) + "\r")
  expect screen.lines()[0].trim() == "● x^2 - 2" and not screen.contains("░")
  refused = explorer.press("e{erase}\r")
  expect refused.contains("the only formula can't be deleted")
  expect explorer.press(escape) == screen

  keys = "nsqrt(x\r)\rce{"\x7f".repeat(7)}\re{erase}\r"
  expect screen_after("x^2 - 2", keys) == refused
}

test "an edit forgets the stop, and leaves the view alone" {
  var explorer = Explorer.new("x - 1")
  first = explorer.press("r")
  expect first.status() == "Confirmed root at x ≈ 1"
  screen = explorer.press("e{erase}1/(x - 1)\r")
  expect screen.status() == "x = 1   y is undefined" and screen.shows_shading_at(1.0)
  expect screen.y_numbers() == first.y_numbers() and screen.lines()[21] == first.lines()[21]
  expect explorer.press("n2x{escape}") == screen
}

test "Esc, or an empty new line, leaves even the stop or the message" {
  search = each("r", "rr")
  keys = each("n2x{escape}", "e{erase}{escape}", "n\r", "n  \r", "nx+\r{escape}")
  expect screen_after("x - 1", search + keys) == screen_after("x - 1", search)
}

test "in the input line, keys only type and edit" {
  var explorer = Explorer.new("a = 1\nax\nx^2")
  first = explorer.press("")
  screen = explorer.press("nq?+u sp{up}{down}\t{left}{left}ne")
  expect screen.status() == "New: q?+u nesp" and not explorer.session.has_quit()
  expect screen.lines()[..22] == first.lines()[..22]
}

test "a line starts afresh, however soon after the last one" {
  expect screen_after("x + 1", "e{left}{left}{escape}e0").status() == "Edit: x + 10"
}

test "an edited formula keeps its place, and whether it's kept" {
  expect screen_after("x\n2x\n3x", "\t e{erase}x^2\r\t") == screen_after("x\nx^2\n3x", "\t \t")
  expect screen_after("x\n2x", "onx^2\r") == screen_after("x\n2x\nx^2", " \t \t")
}

test "after a deletion, the next formula is traced, or else the last" {
  expect screen_after("x\n2x\n3x\n4x", "\t\t \x1b[Ze{erase}\r") == screen_after("x\n3x\n4x", "\t ")
  expect screen_after("x\n2x\n3x", "\t\te{erase}\r") == screen_after("x\n2x", "\t")
}

test "a typed parameter is chosen, and the first one makes room for its row" {
  expect screen_after("x", "na = 2\re{erase}ax\r") == screen_after("a = 2\nax", "")
  expect screen_after("a = 1\nax", "nb = 3\r") == screen_after("a = 1\nax\nb = 3", "p")
  expect screen_after("a = 1 step 2\nb = 1\nax", "pna = 3\ru")
    == screen_after("a = 5\nb = 1\nax", "")
  expect screen_after("a = 1\nax", "e{erase}a = 2\r").contains("At column 1: a parameter can't")
}

test "s saves the changes, but not over another program's" {
  var explorer = Explorer.new("# waves\na = 1 step 0.5  # height\ny = a sin(x)  # main\n")
  expect explorer.press("uncos(x)\rs").status() == "Saved the formulas and values to the file."
  saved = "# waves\na = 1.5 step 0.5  # height\ny = a sin(x)  # main\ncos(x)\n"
  expect io.read_text("lesson.txt") == saved

  io.save("lesson.txt", "{saved}x\n")
  expect not explorer.press("u").contains("Saved")
  expect explorer.press("s").status() == "The file has changed on disk, and wasn't saved."
  expect io.read_text("lesson.txt") == "{saved}x\n"
}

test "s says so if the file can't be written, and keeps the changes for another try" {
  var explorer = Explorer.new("a = 1\nax")
  Fs.free_bytes = 0
  expect explorer.press("us").status().starts_with("The file can't be written, and wasn't saved: ")
  expect io.read_text("lesson.txt") == "a = 1\nax"
  Fs.free_bytes = 1_000_000
  expect explorer.press("s").contains("Saved") and io.read_text("lesson.txt") == "a = 1.1\nax"
}
