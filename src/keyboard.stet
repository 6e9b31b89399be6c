// Mends the terminal's bytes in the two places where the library would misread them: a key that's
// right behind Esc, and the line ends in a paste.
import screen_io { ScreenIo }

// Wraps the ScreenIo around it, and needs a Mender too.
pub data Keyboard {}

pub Keyboard is ScreenIo {
  forward size, palette, is_full_screen, hold, release, draw, write, wait_for_resize, suspend

  fn read(self, max_bytes: Size) -> ScreenIo.read {
    loop {
      answer = ScreenIo.read(max_bytes)
      :bytes(bytes) = answer else return answer
      keys = Mending.mend(bytes)
      if not keys.is_empty() { return :bytes(keys) }
    }
  }
}

// What a byte means may depend on an earlier read. That's kept behind a port of its own, since a
// provider that tasks share can't both wait and change.
pub port Mending {
  mend(bytes: [u8]) -> List<u8>
}

pub shared type Mender { escapes: Escapes = Escapes {}, line_ends: LineEnds = LineEnds {} }

pub fn Mender.new() -> Mender { Mender {} }

pub Mender is Mending {
  // Each repair goes by the terminal's own bytes, and not by what the other has made of them.
  fn mend(edit self, bytes: [u8]) -> List<u8> {
    var keys = List<u8>()
    for byte in bytes {
      if @escapes.needs_separator_before(byte) { keys.push(separator) }
      @line_ends.pass_on(byte, edit keys)
    }

    keys
  }
}

const escape: u8 = 0x1b

// Keeps Esc apart from the next key. The library would take Esc with a P or a ] right behind it for
// the start of a terminal's reply, and drop the keys that follow. This program asks for no replies.
data Escapes { is_after_escape: Bool = false }

// This is Ctrl-Space, which does nothing here.
const separator: u8 = 0

fn Escapes.needs_separator_before(edit self, byte: u8) -> Bool {
  was_after_escape = replace(edit @is_after_escape, byte == escape)
  was_after_escape and byte is 'P' | ']'
}

// Keeps a break between two pasted lines, which the library's input line would run together, and
// drops the line ends that no text follows.
data LineEnds {
  sequence: List<u8> = [],  // The last Esc, and enough bytes after it to tell a paste's mark.
  is_pasting: Bool = false,
  is_holding: Bool = false,  // A line end is held back, until it's clear whether more text follows.
}

// Most terminals put these marks around a paste.
const paste_start = "\x1b[200~"
const paste_end = "\x1b[201~"

// Unlike LF and CR, this stays in the input line, where Enter refuses it.
const line_break = "\u{2028}"

fn LineEnds.pass_on(edit self, byte: u8, edit keys: List<u8>) {
  @follow_marks(byte)

  // Outside a paste's marks, CR is Enter.
  if byte == '\n' or (byte == '\r' and @is_pasting) {
    @is_holding = true
    return
  }

  // With no marks, Enter, Esc or an arrow is the only sign that a paste is over.
  if not @is_pasting and (byte == '\r' or byte == escape) { @is_holding = false }

  // It's still held through what may turn out to be the closing mark.
  if @is_holding and not paste_end.starts_with(@sequence) {
    keys.extend(line_break)
    @is_holding = false
  }

  keys.push(byte)
}

fn LineEnds.follow_marks(edit self, byte: u8) {
  if byte == escape { @sequence.clear() }
  if @sequence.size <= paste_end.size { @sequence.push(byte) }
  if @sequence == paste_start.bytes { @is_pasting = true }
  if @sequence == paste_end.bytes { (@is_pasting, @is_holding) = (false, false) }
}
