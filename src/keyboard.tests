with Mending = Mender()

// Mends these reads in turn, and returns all that comes of them.
fn mended(reads: [Str]) -> Text { reads.flat_map(each => Mending.mend(each)).utf8_lossy() }

test "only a P or a ] that's right behind Esc is kept apart from it, even in the next read" {
  key = each("P", "]")
  expect mended(["\x1b", key, key]) == "\x1b\0{key}{key}"
  expect mended(["\x1b[A\x1bp"]) == "\x1b[A\x1bp"
}

test "line ends between pasted lines are one break, and those at the end are dropped" {
  end = each("\n", "\r", "\r\n\r\n")
  expect mended([paste_start, "a", end, "b", end, paste_end, "c\r"])
    == "{paste_start}a{line_break}b{paste_end}c\r"
}

test "with no marks, LF is a break unless Enter, Esc or an arrow comes next" {
  key = each("\r", "\x1b", "\x1b[A")
  expect mended(["a\n", "b\n", key]) == "a{line_break}b{key}"
}
