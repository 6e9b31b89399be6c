// Mends the terminal's bytes where the library would misread them.
//
// It would take Esc with a P or a ] right behind it for the start of a terminal's reply, and drop
// the keys that follow. This program asks for no replies. Its input line would also run two pasted
// lines together.
import screen_io { ScreenIo }

// Wraps the ScreenIo around it, and needs a Splitter too.
pub data Keyboard {}

pub Keyboard is ScreenIo {
  forward size, palette, is_full_screen, hold, release, draw, write, wait_for_resize, suspend

  fn read(self, max_bytes: Size) -> ScreenIo.read {
    loop {
      answer = ScreenIo.read(max_bytes)
      :bytes(bytes) = answer else return answer
      keys = Splitting.split(bytes)
      if not keys.is_empty() { return :bytes(keys) }
    }
  }
}

// What a byte means may depend on an earlier read. That's kept behind a port of its own, since a
// provider that tasks share can't both wait and change.
pub port Splitting {
  split(bytes: [u8]) -> List<u8>
}

pub shared type Splitter {
  pub sequence: List<u8> = [],  // The last Esc, and the first few bytes after it.
  pub is_pasting: Bool = false,
  pub has_line_end: Bool = false,  // One is held back, until it's clear whether more text follows.
}

const escape: u8 = 0x1b

// Most terminals put these around a paste.
const paste_start = "\x1b[200~"
const paste_end = "\x1b[201~"

// This is Ctrl-Space, which does nothing here.
const separator: u8 = 0

// Unlike LF and CR, this stays in the input line, where Enter refuses it.
const line_break = "\u{2028}"

pub Splitter is Splitting {
  fn split(edit self, bytes: [u8]) -> List<u8> {
    var keys = List<u8>()
    for byte in bytes {
      if @sequence == [escape] and byte is 'P' | ']' { keys.push(separator) }
      @follow(byte)

      // Outside a paste's marks, CR is Enter.
      if byte == '\n' or (byte == '\r' and @is_pasting) {
        @has_line_end = true
        continue
      }

      if not @is_pasting and (byte == '\r' or byte == escape) { @has_line_end = false }
      if @has_line_end and not paste_end.starts_with(@sequence) {
        keys.extend(line_break)
        @has_line_end = false
      }

      keys.push(byte)
    }

    keys
  }
}

fn Splitter.follow(edit self, byte: u8) {
  if byte == escape { @sequence.clear() }
  if @sequence.size <= paste_end.size { @sequence.push(byte) }
  if @sequence == paste_start.bytes { @is_pasting = true }
  if @sequence == paste_end.bytes { (@is_pasting, @has_line_end) = (false, false) }
}
