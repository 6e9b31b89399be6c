// A line of the file, with all that's needed to write it back as it was.

// `comment` includes its #. It may be empty, and so may the last line's `end`.
pub data Line { text: Text, comment: Text, end: Text }

const common_ends: List<Text> = ["\r\n", "\n", "\r"]
const ends: List<Text> = common_ends + ["\x0b", "\x0c", "\u{85}", "\u{2028}", "\u{2029}"]

pub fn Line.new(whole: Str, end: Str = "") -> Line {
  (text, _) = whole.cut('#')
  Line { text, comment: whole[text.size..], end }
}

// `Str.lines` knows only LF and CR LF. A formula would take a lone CR for a space, and so for a
// product.
pub fn split(contents: Str) -> List<Line> {
  var plain: Text = contents
  for end in ends { plain = plain.replace(end, "\n") }

  var lines = List<Line>(), rest = contents
  for whole in plain.split('\n') {
    if rest.is_empty() { break }

    rest = rest[whole.size..]
    end = ends.first_where(each => rest.starts_with(each)) else ""
    rest = rest[end.size..]
    lines.push(Line(whole, end))
  }

  lines
}

pub fn Line.written(self) -> Text { "{@text}{@comment}{@end}" }

// Adds a line that ends as the others do.
pub fn append(edit lines: List<Line>, added: Line) {
  end = lines.map(line => line.end).last_where(each => common_ends.has(each)) else "\n"
  if edit lines.last() is some(last) and last.end.is_empty() { last.end = end }
  lines.push(Line { ..added, end })
}

// Any comment that's already there stays.
pub fn Line.add_comment(edit self, comment: Str) {
  if comment.is_empty() { return }

  if not @comment.is_empty() {
    @comment.add("  ")
  } else if not @text.is_empty() {
    @text = "{@text.trim_end()}  "
  }

  @comment.add(comment)
}

// Returns `words` with the spaces that are around `text`.
pub fn in_place_of(text: Str, words: Str) -> Text {
  indent = text.size - text.trim_start().size
  "{text[..indent]}{words}{text[indent + text.trim().size..]}"
}

test "a file's lines make up the whole of it" (picks: List<u8>, tail: Text) {
  tokens = ends + ["x", " ", "#", "π", "\u{feff}"]
  contents = picks.map(pick => tokens[pick % tokens.size]).join("") + tail
  lines = split(contents)
  expect lines.map(line => line.written()).join("") == contents
  expect not lines.any(line => ends.any(end => (line.text + line.comment).contains(end)))
}
