// Opens a file or standard input, and refuses a file that changes while it's read.
import io
import ./refusals { Refusal }
import ./symbols

// Gives `read` the file, or standard input if there's none.
pub fn with_reader(path: Path?, read: fn(edit io.Reader) fails io.Error) {
  {
    source = Source.open(path)
    var reader = source.reader()
    read(edit reader) catch e {
      source.check_unchanged()  // A read fails if the file has become shorter.
      fail e
    }

    source.check_unchanged()
  } catch io.Error(e) {
    fail Refusal { message: "{e}" }
  }
}

type Source =
  | file(file: io.File, opened: io.Stat)  // with its state before any read
  | stream                                // a standard input that can't be opened as a file

fn Source.open(path: Path?) -> Source {
  file = if path is some(named) { io.open(named) } else { io.open_stdin() else return :stream }
  opened = file.stat()
  :file(file, opened)
}

fn Source.reader(self) -> io.Reader {
  match self {
    :file(file, _) => file.reader()
    :stream => io.stdin()
  }
}

// What was read from a file that has changed may be pieces of two versions. A pipe's time changes
// with every write, and that does no harm.
//
// `io.File.fail_if_changed` makes the same comparison, but only around a closure that reads a
// regular file. Pipes and streams would then each need their own call of `read`, and the prover
// can't follow a loop over the lines through three calls.
fn Source.check_unchanged(self) {
  if self is :file(file, opened) and opened.kind is :file {
    now = file.stat()
    if now.size != opened.size or now.modified != opened.modified {
      fail Refusal {
        message: "\"{symbols.visible(file.name)}\": it changed while it was being read",
      }
    }
  }
}

pub spec fn is_unchanged() -> Bool { Source.check_unchanged never failed }
