// Keeps Esc apart from a P or a ] that's right behind it. The library would take those for the
// start of a terminal's reply, and drop the keys that follow. This program asks for no replies.
import screen_io { ScreenIo }

// Wraps the ScreenIo around it, and needs a Splitter too.
pub data Keyboard {}

pub Keyboard is ScreenIo {
  forward size, palette, is_full_screen, hold, release, draw, write, wait_for_resize, suspend

  fn read(self, max_bytes: Size) -> ScreenIo.read {
    answer = ScreenIo.read(max_bytes)
    if answer is :bytes(bytes) { :bytes(Splitting.split(bytes)) } else { answer }
  }
}

// Esc may be the last byte of an earlier read. That's kept behind a port of its own, since a
// provider that tasks share can't both wait and change.
pub port Splitting {
  split(bytes: [u8]) -> List<u8>
}

pub shared type Splitter { pub is_after_escape: Bool = false }

// This is Ctrl-Space, which does nothing here.
const separator: u8 = 0

pub Splitter is Splitting {
  fn split(edit self, bytes: [u8]) -> List<u8> {
    var keys = List<u8>()
    for byte in bytes {
      if @is_after_escape and byte is 'P' | ']' { keys.push(separator) }
      keys.push(byte)
      @is_after_escape = byte == 0x1b
    }

    keys
  }
}
