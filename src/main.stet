// The commands. Only this module prints an answer.
import cli
import io
import system
import ./explaining
import ./inputs { Input, is_all_read, is_whole }
import ./matching
import ./moves { Move, Preview }
import ./names { Name }
import ./reading
import ./references { References }
import ./refusals { Refusal, complain }
import ./reports
import ./symbols
import ./writing

// Untangles directory names, such as 'CN=Doe\, Pat,OU=Sales,DC=example,DC=com'.
// A name may also be given as a path, such as '/DC=com/DC=example/OU=Sales/CN=Doe, Pat'.
// to-name also reads a short path, such as 'example.com/Sales/Doe, Pat'.
// A FILE has one name on each line, or is LDIF with --ldif. Without one, standard input is read.
type Command =
  | explain(name: Text)                 // decode a name's escapes, and list its components
  | to_path(names: List<Text>, Style)   // convert names, or the lines of standard input, to paths
  | to_name(paths: List<Text>)          // convert paths, or the lines of standard input, to names
  | same(first: Text, second: Text)     // say whether two names mean the same entry (exit 1 if not)
  | under(name: Text, container: Text)  // say whether an entry lies under another (exit 1 if not)
  // group the names that mean the same entry
  | duplicates(file: cli.FileOrDash?, Format)
  // draw the names and their containers as a tree
  | tree(file: cli.FileOrDash?, Format)
  // preview a move (exit 1 on a collision)
  | move(container: Text, file: cli.FileOrDash?, Destination, Format)

data Style {
  short: Bool,  // write short paths, such as example.com/Sales/Lee
}

data Format {
  ldif: Bool,  // read an LDIF export, and not a list of names
}

data Destination {
  into: Text?,  // the container to move it into
  to: Text?,    // its whole new name, to rename it
}

Command is cli.Cli
Style is cli.Cli
Format is cli.Cli
Destination is cli.Cli { into as "--into PARENT", to as "--to NAME" }

data Answer { output: Text, exit_code: u8 = 0 }

const exit_no: u8 = 1
const exit_refused: u8 = 2
const exit_output_lost: u8 = 3

fn read_argument<T: Owned>(argument: Str, read: fn([u8]) -> T fails reading.Error) -> T {
  text = system.raw_name_bytes(argument)
  {
    reading.check_one_cell(text)
    read(text)
  } catch e {
    fail Refusal { message: "'{symbols.visible(text)}': {e.describe()}" }
  }
}

fn name_argument(argument: Str) -> Name { read_argument(argument, reading.read_name) }

fn input_of(file: cli.FileOrDash?, format: Format) -> Input {
  if format.ldif { :export(file?.path()) } else { :list(file?.path()) }
}

type Conversion = to_name | to_path | to_short_path

fn convert(text: [u8], conversion: Conversion) -> Text {
  match conversion {
    :to_name => writing.write_name(reading.read_any_path(text))
    :to_path => writing.write_path(reading.read_name(text))
    :to_short_path => writing.write_shortened(reading.read_name(text))
  }
}

fn convert_each(arguments: [Text], conversion: Conversion) -> Answer {
  claim if succeeds { is_all_read() }
  claim if conversion is not :to_name { reading.read_any_path never called }
  claim if conversion is not :to_short_path { writing.write_shortened never called }

  var output = ""
  for argument in arguments {
    output.add("{read_argument(argument, text => convert(text, conversion))}\n")
  }

  if arguments.is_empty() {
    inputs.each_nonblank_line(none, (line, _) => {
      reading.check_one_cell(line)
      output.add("{convert(line, conversion)}\n")
    })
  }

  Answer { output }
}

fn verdict(is_true: Bool, word: Str) -> Answer {
  if is_true {
    Answer { output: "{word}\n" }
  } else {
    Answer { output: "not {word}\n", exit_code: exit_no }
  }
}

fn read_move(container: Str, destination: Destination) -> Move {
  from = name_argument(container)
  match (destination.into, destination.to) {
    (some(parent), none) => Move.into(from, name_argument(parent))
    (none, some(name)) => Move.new(from, name_argument(name))
    else => fail Refusal { message: "move needs either --into PARENT or --to NAME" }
  } catch moves.IntoItself(_) {
    fail Refusal { message: "a container can't move into itself" }
  }
}

fn preview_move(move: Move, input: Input) -> Answer {
  claim if succeeds { is_all_read() }

  // The exit code is 0 only if the finished preview has no collisions.
  claim before Preview.add(_, _, _) { Preview.collisions never called }
  claim before Preview.collisions(asked) {
    last inputs.read_preview returned whole and asked == whole
  }

  claim if succeeds {
    last Preview.collisions returned found and (result.exit_code == 0) == (found.size == 0)
  }

  var references = References.new(move)
  preview = inputs.read_preview(move, input, edit references)

  // It's likely a typo or the wrong list, and "no collisions" would pass for an all-clear.
  if preview.renames.is_empty() {
    fail Refusal { message: "the list has nothing at or under {writing.write_name(move.from)}" }
  }

  collisions = preview.collisions()
  Answer {
    output: reports.move(preview, collisions, if input is :export(_) { references } else { none }),
    exit_code: if collisions.is_empty() { 0 } else { exit_no },
  }
}

fn run(command: Command) -> Answer {
  // The answer is only returned, so a refusal can still hold it back.
  claim never uses Console
  claim never uses Stdout

  claim if succeeds { is_all_read() }
  claim if succeeds {
    every Preview.collisions returned found { found.size == 0 or result.exit_code != 0 }
  }

  // Short paths play no part in any other answer.
  claim if command is not :to_name(_) { reading.read_any_path never called }
  claim if not (command is :to_path(_, style) and style.short) {
    writing.write_shortened never called
  }

  match command {
    :explain(name) => Answer { output: explaining.explain(name_argument(name)) }
    :to_path(names, style) =>
      convert_each(names, if style.short { :to_short_path } else { :to_path })
    :to_name(paths) => convert_each(paths, :to_name)
    :same(first, second) =>
      verdict(matching.is_same(name_argument(first), name_argument(second)), "the same")
    :under(name, container) =>
      verdict(matching.is_under(name_argument(name), name_argument(container)), "under")
    :duplicates(file, format) => Answer {
      output: reports.duplicates(inputs.read_directory(input_of(file, format))),
    }
    :tree(file, format) => Answer {
      output: reports.tree(inputs.read_directory(input_of(file, format))),
    }
    :move(container, file, destination, format) =>
      preview_move(read_move(container, destination), input_of(file, format))
  }
}

fn main() -> u8 {
  // Once any text has been refused, no answer is printed.
  claim before io.with_stdout(_) { is_all_read() }
  claim is_all_read() or result == exit_refused

  // Nor is one printed for an input that's been found not to be whole.
  claim before io.with_stdout(_) { is_whole() }
  claim is_whole() or result == exit_refused

  // Separate lines or columns are never read as one name, wherever they come from.
  claim before reading.read_name(text) { not symbols.has_line_break(text) }
  claim before reading.read_name(text) { not text.has('\t') }
  claim before reading.read_any_path(text) { not symbols.has_line_break(text) }
  claim before reading.read_any_path(text) { not text.has('\t') }

  // A move that has collisions never exits with 0.
  claim every Preview.collisions returned found { found.size == 0 or result != 0 }

  command = cli.read<Command>("untangle", reject_repeats: true) catch e { return cli.report(e) }
  answer = run(command) catch refusal {
    complain(refusal.message)
    return exit_refused
  }

  io.with_stdout(add => add(answer.output)) catch e {
    complain("the output is incomplete: {e}")
    return exit_output_lost
  }

  answer.exit_code
}
