// Reads a whole list or export. It reports every bad line, and then refuses the input.
import ./directory { Directory, Line }
import ./ldif
import ./moves { Move, Preview }
import ./names { Name }
import ./reading
import ./references { NotAName, References }
import ./refusals { BadLines }
import ./sources { Source }
import ./symbols

// Without a path, it's standard input.
pub type Input = list(Path?) | export(Path?)

const ldif_hint = ". If this is an LDIF export, use --ldif with tree, duplicates or move"

// No text has been refused so far.
pub spec fn is_all_read() -> Bool {
  reading.check_one_cell never failed
    and reading.read_name never failed
    and reading.read_any_path never failed
    and ldif.Reader.read never failed
    and References.add never failed
}

// The input hasn't been found to lack a page, or to have changed.
pub spec fn is_whole() -> Bool {
  ldif.Reader.finish never failed and Source.check_unchanged never failed
}

// This and `read_preview` each choose their own loop. If a helper chose for them, the prover would
// no longer work out the loops' invariants from their claims.
pub fn read_directory(input: Input) -> Directory {
  claim if succeeds { is_all_read() }

  // Each name that's read goes into the directory once, before the next is read. Reading goes on
  // after a refusal, so the counts only agree until there's been one.
  claim before Directory.add(_, added, _) { last reading.read_name returned name and name == added }
  claim before reading.read_name(_) {
    not is_all_read() or Directory.add.calls.size == reading.read_name.calls.size
  }

  // Given the first claim, `not is_all_read()` excuses nothing here. It's there because the prover
  // takes this for the loops' invariant, which has to hold after a bad line too.
  claim if succeeds {
    not is_all_read() or Directory.add.calls.size == reading.read_name.calls.size
  }

  var entries = Directory.new()
  match input {
    :list(path) => each_name_in_list(path, (name, line) => entries.add(name, line))
    :export(path) =>
      each_name_in_export(path, (name, line) => entries.add(name, line), (_, _, _) => {})
  }

  entries
}

spec fn is_every_field_added() -> Bool {
  References.add.calls.size
    == ldif.Reader.read.calls.count(call => call.result is some(some(:field(_))))
}

pub fn read_preview(move: Move, input: Input, edit references: References) -> Preview {
  claim if succeeds { is_all_read() }

  // Each name that's read goes into the preview once, before the next is read. `read_directory`
  // says why these claims, and those about fields, have `not is_all_read()`.
  claim before Preview.add(_, added, _) { last reading.read_name returned name and name == added }
  claim before reading.read_name(_) {
    not is_all_read() or Preview.add.calls.size == reading.read_name.calls.size
  }

  claim if succeeds {
    not is_all_read() or Preview.add.calls.size == reading.read_name.calls.size
  }

  // Each of an entry's other fields is looked at once, as a possible reference.
  claim before References.add(_, added, _, _) {
    last ldif.Reader.read returned some(:field(field)) and field == added
  }

  claim before ldif.Reader.read(_, _, _) { not is_all_read() or is_every_field_added() }
  claim if succeeds { not is_all_read() or is_every_field_added() }

  var preview = Preview.new(move)
  match input {
    :list(path) => each_name_in_list(path, (name, line) => preview.add(name, line))
    :export(path) => each_name_in_export(
      path,
      (name, line) => preview.add(name, line),
      (field, number, dn) => references.add(field, number, dn),
    )
  }

  preview
}

fn each_name_in_list(path: Path?, handle: fn(Name, take Line)) {
  each_nonblank_line(path, (line, number) => pass_on_name(line, number, handle))
}

// Passes on each line that isn't blank, with its number.
pub fn each_nonblank_line(path: Path?, handle: fn([u8], Int) fails reading.Error) {
  var source = Source.open(path), bad_lines = BadLines.new()
  while source.next_line() is some(line) {
    invariant bad_lines.count > 0 or is_all_read()
    invariant is_whole()

    if line.trim().is_empty() { continue }

    handle(line, source.lines_read) catch e {
      var reason = e.describe()
      if line.lower_ascii().starts_with("dn:") { reason.add(ldif_hint) }
      bad_lines.report(source.lines_read, reason)
    }
  }

  bad_lines.refuse_if_any()
}

// `handle_field` gets the other fields of the entries, each with its number and its `dn`.
fn each_name_in_export(
  path: Path?,
  handle: fn(Name, take Line),
  handle_field: fn(ldif.Field, Int, [u8]) fails NotAName,
) {
  var source = Source.open(path), bad_lines = BadLines.new()
  var export = ldif.Reader.new(), dn = List<u8>()
  while ldif.next_unfolded_line(edit source) is some((line, number)) {
    invariant bad_lines.count > 0 or is_all_read()
    invariant is_whole()

    match export.read(line, number) {
      some(:dn(text)) => {
        dn = text
        pass_on_name(dn, number, handle)
      }
      some(:field(field)) => handle_field(field, number, dn)
      none => {}
    } catch e {
      reason = match e {
        ldif.Error(error) => error.mistake.message
        reading.Error(error) => error.describe()
        NotAName(value) => value.describe()
      }

      bad_lines.report(number, reason)
    }
  }

  export.finish() catch e { bad_lines.report(e.line_number, e.mistake.message) }
  bad_lines.refuse_if_any()
}

// A list's line and an export's `dn` are both read here, so the same rules hold for them.
fn pass_on_name(text: [u8], number: Int, handle: fn(Name, take Line)) {
  reading.check_one_cell(text)
  handle(reading.read_name(text), Line { number, text: symbols.visible(text) })
}
