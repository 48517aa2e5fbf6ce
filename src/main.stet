// The commands. Only this module prints an answer.
import cli
import io
import system
import ./directory { Directory, Line }
import ./explaining
import ./ldif
import ./matching
import ./moves { Move, Preview }
import ./names { Name }
import ./reading
import ./references { NotAName, References }
import ./refusals { BadLines, Refusal, complain }
import ./reports
import ./sources
import ./symbols
import ./writing

// Untangles directory names, such as 'CN=Doe\, Pat,OU=Sales,DC=example,DC=com'.
// A name may also be given as a path, such as '/DC=com/DC=example/OU=Sales/CN=Doe, Pat'.
// to-name also reads a short path, such as 'example.com/Sales/Doe, Pat'.
// A FILE has one name on each line, or is LDIF with --ldif. Without one, standard input is read.
type Command =
  | explain(name: Text)                 // decode a name's escapes, and list its components
  | to_path(names: List<Text>, Style)   // convert names, or the lines of standard input, to paths
  | to_name(paths: List<Text>)          // convert paths, or the lines of standard input, to names
  | same(first: Text, second: Text)     // say whether two names mean the same entry (exit 1 if not)
  | under(name: Text, container: Text)  // say whether an entry lies under another (exit 1 if not)
  // group the names that mean the same entry
  | duplicates(file: cli.FileOrDash?, Input)
  // draw the names and their containers as a tree
  | tree(file: cli.FileOrDash?, Input)
  // preview a move (exit 1 on a collision)
  | move(container: Text, file: cli.FileOrDash?, Destination, Input)

data Style {
  short: Bool,  // write short paths, such as example.com/Sales/Lee
}

data Input {
  ldif: Bool,  // read an LDIF export, and not a list of names
}

data Destination {
  into: Text?,  // the container to move it into
  to: Text?,    // its whole new name, to rename it
}

Command is cli.Cli
Style is cli.Cli
Input is cli.Cli
Destination is cli.Cli { into as "--into PARENT", to as "--to NAME" }

data Answer { output: Text, exit_code: u8 = 0 }

const exit_no: u8 = 1
const exit_refused: u8 = 2
const exit_output_lost: u8 = 3

const ldif_hint = ". If this is an LDIF export, use --ldif with tree, duplicates or move"

// No text has been refused so far.
spec fn is_all_read() -> Bool {
  reading.check_one_cell never failed
    and reading.read_name never failed
    and reading.read_path never failed
    and reading.read_any_path never failed
    and ldif.Reader.read never failed
    and References.add never failed
}

// The input hasn't been found to lack a page, or to have changed.
spec fn is_whole() -> Bool { ldif.Reader.finish never failed and sources.is_unchanged() }

fn read_argument<T: Owned>(argument: Str, read: fn([u8]) -> T fails reading.Error) -> T {
  text = system.raw_name_bytes(argument)
  {
    reading.check_one_cell(text)
    read(text)
  } catch e {
    fail Refusal { message: "'{symbols.visible(text)}': {e.describe()}" }
  }
}

fn name_argument(argument: Str) -> Name { read_argument(argument, reading.read_name) }

// Adds the lines that continue an export's `line` to it, and returns how many there were.
fn unfold(edit input: io.Reader, edit line: List<u8>) -> Int {
  var count = 0
  while not line.is_empty() and input.fill(1) > 0 and input.buffered()[0] == ' ' {
    continuation = input.read_line() else panic("a line has begun")
    line.extend(continuation[1..])
    count += 1
  }

  count
}

// Passes on each line of a list that isn't blank, or each unfolded line of an export, with its
// number. It reports every line that `handle` refuses.
fn each_line(
  file: Path?,
  is_ldif: Bool,
  handle: fn([u8], Int) fails reading.Error | ldif.Error | NotAName,
) -> BadLines {
  var lines_read = 0, bad_lines = BadLines.new()
  sources.with_reader(file, (edit input) => {
    while input.read_line() is some(start) {
      // Any refusal so far has been counted.
      invariant bad_lines.count > 0 or is_all_read()

      var line = start
      lines_read += 1
      number = lines_read
      if is_ldif {
        lines_read += unfold(edit input, edit line)
      } else if line.trim().is_empty() {
        continue
      }

      handle(line, number) catch e {
        reason = match e {
          reading.Error(error) => error.describe()
          ldif.Error(error) => error.mistake.message
          NotAName(value) => value.describe()
        }

        hint = if not is_ldif and line.lower_ascii().starts_with("dn:") { ldif_hint } else { "" }
        bad_lines.report(number, reason + hint)
      }
    }
  })

  bad_lines
}

// A list's line and an export's `dn` are both read here, so the same rules hold for them.
fn read_listed(text: [u8], number: Int, handle: fn(Name, take Line)) {
  reading.check_one_cell(text)
  handle(reading.read_name(text), Line { number, text: symbols.visible(text) })
}

// `handle_field` gets the other fields of an export's entries, each with its number and its `dn`.
fn each_name(
  file: Path?,
  is_ldif: Bool,
  handle: fn(Name, take Line),
  handle_field: fn(ldif.Field, Int, [u8]) fails NotAName,
) {
  var export = ldif.Reader.new(), dn = List<u8>()
  var bad_lines = each_line(file, is_ldif, (line, number) => {
    if not is_ldif { return read_listed(line, number, handle) }

    match export.read(line, number) {
      some(:dn(text)) => {
        dn = text
        read_listed(dn, number, handle)
      }
      some(:field(field)) => handle_field(field, number, dn)
      none => {}
    }
  })

  export.finish() catch e { bad_lines.report(e.line_number, e.mistake.message) }
  bad_lines.refuse_if_any()
}

fn read_directory(file: Path?, is_ldif: Bool) -> Directory {
  claim if succeeds { is_all_read() }
  claim before Directory.add(_, added, _) { last reading.read_name returned name and name == added }
  claim before reading.read_name(_) {
    not is_all_read() or Directory.add.calls.size == reading.read_name.calls.size
  }

  claim if succeeds {
    not is_all_read() or Directory.add.calls.size == reading.read_name.calls.size
  }

  var entries = Directory.new()
  each_name(file, is_ldif, (name, line) => entries.add(name, line), (_, _, _) => {})
  entries
}

type Form = name | path | short_path

fn convert(text: [u8], to: Form) -> Text {
  match to {
    :path => writing.write_path(reading.read_name(text))
    :short_path => writing.write_shortened(reading.read_name(text))
    :name => writing.write_name(reading.read_any_path(text))
  }
}

fn convert_each(arguments: [Text], to: Form) -> Answer {
  claim if succeeds { is_all_read() }
  claim if to is not :name { reading.read_any_path never called }
  claim if to is not :short_path { writing.write_shortened never called }

  var output = ""
  for argument in arguments {
    output.add("{read_argument(argument, text => convert(text, to))}\n")
  }

  if arguments.is_empty() {
    bad_lines = each_line(none, is_ldif: false, (line, _) => {
      reading.check_one_cell(line)
      output.add("{convert(line, to)}\n")
    })

    bad_lines.refuse_if_any()
  }

  Answer { output }
}

fn verdict(is_true: Bool, word: Str) -> Answer {
  if is_true {
    Answer { output: "{word}\n" }
  } else {
    Answer { output: "not {word}\n", exit_code: exit_no }
  }
}

fn read_move(container: Str, destination: Destination) -> Move {
  from = name_argument(container)
  match (destination.into, destination.to) {
    (some(parent), none) => Move.into(from, name_argument(parent))
    (none, some(name)) => Move.new(from, name_argument(name))
    else => fail Refusal { message: "move needs either --into PARENT or --to NAME" }
  } catch moves.IntoItself(_) {
    fail Refusal { message: "a container can't move into itself" }
  }
}

spec fn is_every_field_added() -> Bool {
  References.add.calls.size
    == ldif.Reader.read.calls.count(call => call.result is some(some(:field(_))))
}

fn read_preview(move: Move, file: Path?, is_ldif: Bool, edit references: References) -> Preview {
  claim if succeeds { is_all_read() }

  // Each name that's read goes into the preview once, before the next is read.
  claim before Preview.add(_, added, _) { last reading.read_name returned name and name == added }
  claim before reading.read_name(_) {
    not is_all_read() or Preview.add.calls.size == reading.read_name.calls.size
  }

  claim if succeeds {
    not is_all_read() or Preview.add.calls.size == reading.read_name.calls.size
  }

  // Each of an entry's other fields is looked at once, as a possible reference.
  claim before References.add(_, added, _, _) {
    last ldif.Reader.read returned some(:field(field)) and field == added
  }

  claim before ldif.Reader.read(_, _, _) { not is_all_read() or is_every_field_added() }
  claim if succeeds { not is_all_read() or is_every_field_added() }

  var preview = Preview.new(move)
  each_name(
    file,
    is_ldif,
    (name, line) => preview.add(name, line),
    (field, number, dn) => references.add(field, number, dn),
  )
  preview
}

fn preview_move(move: Move, file: Path?, is_ldif: Bool) -> Answer {
  claim if succeeds { is_all_read() }

  // The exit code is 0 only if the finished preview has no collisions.
  claim before Preview.add(_, _, _) { Preview.collisions never called }
  claim before Preview.collisions(asked) { last read_preview returned whole and asked == whole }
  claim if succeeds {
    last Preview.collisions returned found and (result.exit_code == 0) == (found.size == 0)
  }

  var references = References.new(move)
  preview = read_preview(move, file, is_ldif, edit references)

  // It's likely a typo or the wrong list, and "no collisions" would pass for an all-clear.
  if preview.renames.is_empty() {
    fail Refusal { message: "the list has nothing at or under {writing.write_name(move.from)}" }
  }

  collisions = preview.collisions()
  Answer {
    output: reports.move(preview, collisions, if is_ldif { references } else { none }),
    exit_code: if collisions.is_empty() { 0 } else { exit_no },
  }
}

fn run(command: Command) -> Answer {
  // The answer is only returned, so a refusal can still hold it back.
  claim never uses Console
  claim never uses Stdout

  claim if succeeds { is_all_read() }
  claim if succeeds {
    every Preview.collisions returned found { found.size == 0 or result.exit_code != 0 }
  }

  // Short paths play no part in any other answer.
  claim if command is not :to_name(_) { reading.read_any_path never called }
  claim if not (command is :to_path(_, style) and style.short) {
    writing.write_shortened never called
  }

  match command {
    :explain(name) => Answer { output: explaining.explain(name_argument(name)) }
    :to_path(names, style) => convert_each(names, if style.short { :short_path } else { :path })
    :to_name(paths) => convert_each(paths, :name)
    :same(first, second) =>
      verdict(matching.is_same(name_argument(first), name_argument(second)), "the same")
    :under(name, container) =>
      verdict(matching.is_under(name_argument(name), name_argument(container)), "under")
    :duplicates(file, input) => Answer {
      output: reports.duplicates(read_directory(file?.path(), input.ldif)),
    }
    :tree(file, input) => Answer { output: reports.tree(read_directory(file?.path(), input.ldif)) }
    :move(container, file, destination, input) =>
      preview_move(read_move(container, destination), file?.path(), input.ldif)
  }
}

fn main() -> u8 {
  // Once any text has been refused, no answer is printed.
  claim before io.with_stdout(_) { is_all_read() }
  claim is_all_read() or result == exit_refused

  // Nor is one printed for an input that's been found not to be whole.
  claim before io.with_stdout(_) { is_whole() }
  claim is_whole() or result == exit_refused

  // Separate lines or columns are never read as one name, wherever they come from.
  claim before reading.read_name(text) { not symbols.has_line_break(text) }
  claim before reading.read_name(text) { not text.has('\t') }
  claim before reading.read_any_path(text) { not symbols.has_line_break(text) }
  claim before reading.read_any_path(text) { not text.has('\t') }

  // A move that has collisions never exits with 0.
  claim every Preview.collisions returned found { found.size == 0 or result != 0 }

  command = cli.read<Command>("untangle", reject_repeats: true) catch e { return cli.report(e) }
  answer = run(command) catch refusal {
    complain(refusal.message)
    return exit_refused
  }

  io.with_stdout(add => add(answer.output)) catch e {
    complain("the output is incomplete: {e}")
    return exit_output_lost
  }

  answer.exit_code
}
