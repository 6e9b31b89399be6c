// The file that the formulas came from, which is never saved over another program's changes.
import io
import system { FsError }

// `known` has what the file held when it was read or last saved. It also has what each save has
// tried to write since, because a disk can fail after the new file has taken the old one's place.
pub type Source { path: Path, known: List<Frozen<Text>> }

pub type Saving = saved | has_changed | failed(FsError)

pub fn Source.new(path: Path, contents: Str) -> Source {
  Source { path, known: [Frozen.of(Text(contents))] }
}

pub fn Source.save(edit self, contents: Str) -> Saving {
  written = Frozen.of(Text(contents))
  io.update(@path, found => {
    if not (found is some(bytes) and @known.any(text => text.bytes == bytes)) {
      fail io.error(@path, :changed)
    }

    copy contents.bytes
  }) catch e {
    if e.reason is :changed { return :has_changed }

    @known.push_unique(written)
    return :failed(e.reason)
  }

  @known = [written]
  :saved
}
