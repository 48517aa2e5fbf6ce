// Reads the lines of a file or of standard input, and refuses a file that changes meanwhile.
import io
import ./refusals { Refusal }
import ./symbols

pub type Source {
  reader: io.Reader,
  watched: Watched?,  // none for a standard input that can't be opened as a file
  pub readonly lines_read: Int = 0,
}

// `opened` is the file's state before any read.
type Watched { file: io.File, opened: io.Stat }

// Without a path, it's standard input.
pub fn Source.open(path: Path?) -> Source {
  {
    found: io.File? = if path is some(named) { io.open(named) } else { io.open_stdin() }
    file = take found else return Source { reader: io.stdin(), watched: none }
    opened = file.stat()
    Source { reader: file.reader(), watched: Watched { file, opened } }
  } catch e {
    fail Refusal { message: "{e}" }
  }
}

// Returns none at the end of an input that hasn't changed.
pub fn Source.next_line(edit self) -> List<u8>? {
  line = @reader.read_line() catch e { fail @refusal_for(e) }
  if line is none { @check_unchanged() } else { @lines_read += 1 }
  line
}

pub fn Source.next_starts_with(edit self, byte: u8) -> Bool {
  buffered = @reader.fill(1) catch e { fail @refusal_for(e) }
  buffered > 0 and @reader.buffered()[0] == byte
}

// A read fails if the file has become shorter, and then the change is what's reported.
fn Source.refusal_for(self, error: io.Error) -> Refusal {
  @check_unchanged() catch change { return change }
  Refusal { message: "{error}" }
}

// What was read from a file that has changed may be pieces of two versions. A pipe's time changes
// with every write, and that does no harm.
//
// `io.File.fail_if_changed` makes the same comparison, but the loop over the lines would have to be
// inside its closure, where an invariant can't say which calls have failed. It also refuses pipes.
fn Source.check_unchanged(self) {
  if @watched is some(Watched { file, opened }) and opened.kind is :file {
    now = file.stat() catch e { fail Refusal { message: "{e}" } }
    if now.size != opened.size or now.modified != opened.modified {
      fail Refusal {
        message: "\"{symbols.visible(file.name)}\": it changed while it was being read",
      }
    }
  }
}
