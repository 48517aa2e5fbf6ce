// Reads an export in LDIF, the format of RFC 2849.
import codec
import ./names { Attribute }
import ./sources { Source }

pub table Mistake | message: Str {
  bad_line        | "expected ATTRIBUTE: TEXT, ATTRIBUTE:: BASE64 or ATTRIBUTE:< URL"
  bare_cr         | "a CR has to be followed by LF, and a value with a CR in it needs base64"
  bad_base64      | "the value after :: isn't base64"
  stray_space     | "a line that starts with a space continues the one above, and there's nothing there"
  bad_version     | "only version 1 of LDIF can be read"
  no_dn           | "a record has to start with dn"
  late_dn         | "a dn has to be first in its record, so it needs an empty line before it"
  url_dn          | "a dn can't be a URL"
  change          | "only entries can be read, so a changetype has to be add"
  failed_search   | "the search's result code isn't 0, so the export is incomplete"
  more_pages      | "the last page's cookie says that more remain, so the export is incomplete"
}

pub data Error { mistake: Mistake, line_number: Int }

// `attribute` is as it was written, and `kind` is that in lower case, without its options.
// `value` is decoded. It's none for a URL, which is never opened.
pub data Field { attribute: List<u8>, kind: Text, value: List<u8>? }

// An entry is its `dn`, decoded but not yet read as a name, and then its other fields.
pub type Item = dn(List<u8>) | field(Field)

// Returns the next line, with its continuations joined to it, and the number of its start.
pub fn next_unfolded_line(edit source: Source) -> (List<u8>, Int)? {
  var line = try source.next_line()
  number = source.lines_read
  while not line.is_empty() and source.next_starts_with(' ') {
    invariant Source.check_unchanged never failed

    continuation = source.next_line() else panic("a line has begun")
    line.extend(continuation[1..])
  }

  (line, number)
}

type Record = entry | search | referral

pub type Reader {
  record: Record? = none,  // the kind that's being read, or none between two records
  open_page: Int? = none,  // the line of the latest page, if its cookie says that more remain
}

pub fn Reader.new() -> Reader { Reader {} }

// Reads the next unfolded line. Returns none if it's no part of an entry. Reading can go on after a
// failure, to find the other bad lines.
pub fn Reader.read(edit self, line: [u8], number: Int) -> Item? {
  // What may be several lines is never read, or skipped, as one.
  claim if line.has('\r') { fails }

  // No entry is ever skipped, whatever came before it.
  claim if succeeds and read_field(line) returns field and field.kind == "dn" {
    result is some(:dn(text)) and field.value == text
  }

  // Nor is any of its fields, up to the empty line that ends it.
  claim if succeeds and result is some(:dn(_)) { @record == :entry }
  claim if succeeds and old @record == :entry and line.size > 0 {
    @record == :entry
      and (line[0] == '#' or (result is some(:field(field)) and read_field(line) == field))
  }

  if line.is_empty() {
    @record = none
    return none
  }

  {
    field = try read_line(line)
    record = @record else return @start_record(field)
    @continue_record(record, field, number)
  } catch mistake {
    // A refused line may still start a record, so that the lines after it aren't blamed too.
    if @record is none { @record = record_meant_by(line) }

    fail Error { mistake, line_number: number }
  }
}

// Call this after the last line, since every page but the last has a cookie.
pub fn Reader.finish(self) {
  if @open_page is some(line_number) { fail Error { mistake: :more_pages, line_number } }
}

fn Reader.start_record(edit self, take field: Field) -> Item? {
  @record = record_started_by(field.kind)
  match field.kind {
    "dn" => :dn(field.value else fail Mistake.url_dn)
    "version" if field.value != "1".bytes => fail Mistake.bad_version
    "version" | "search" | "ref" => none
    else => fail Mistake.no_dn
  }
}

table record_started_by(kind: Str) -> Record? {
  "version" => none
  "search"  => :search
  "ref"     => :referral
  else      => :entry
}

// Returns the record that a refused line was most likely meant to start.
fn record_meant_by(line: [u8]) -> Record? {
  if line[0] is '#' | ' ' { return none }

  field = read_field(line) catch _ { return :entry }
  record_started_by(field.kind)
}

fn Reader.continue_record(edit self, record: Record, take field: Field, number: Int) -> Item? {
  if field.kind == "dn" { fail Mistake.late_dn }
  if field.kind == "changetype" and not is_add(field) { fail Mistake.change }

  match record {
    :entry => return :field(field)
    :search => @read_outcome(field, number)
    :referral => {}
  }

  none
}

// A search's record says whether the export is complete.
fn Reader.read_outcome(edit self, field: Field, number: Int) {
  match field.kind {
    "result" if not is_success(field) => fail Mistake.failed_search
    "pagedresults" => @open_page = if has_cookie(field) { number } else { none }
    else => {}
  }
}

fn is_add(change: Field) -> Bool {
  change.value is some(value) and value.equals_no_case_ascii("add")
}

// A result is a code and then its meaning, as in `4 Size limit exceeded`.
fn is_success(outcome: Field) -> Bool {
  outcome.value is some(value) and value.cut(' ').0.parse_digits(10) == 0
}

// A page is reported as in `estimate=9 cookie=AQ==`, with nothing after `cookie=` if it's the last.
fn has_cookie(page: Field) -> Bool {
  page.value is some(value)
    and value.lower_ascii().cut_bytes("cookie=") is (_, some(cookie))
    and not cookie.is_empty()
}

// Reads a line that isn't empty. Returns none for a comment.
fn read_line(line: [u8]) -> Field? {
  if line.has('\r') { fail Mistake.bare_cr }

  match line[0] {
    '#' => none
    ' ' => fail Mistake.stray_space
    else => read_field(line)
  }
}

fn read_field(line: [u8]) -> Field {
  (attribute, some(rest)) = line.cut(':') else fail Mistake.bad_line
  kind = read_kind(attribute) else fail Mistake.bad_line
  Field { attribute, kind, value: read_value(rest) }
}

fn read_kind(attribute: [u8]) -> Text? {
  (without_options, _) = attribute.cut(';')
  (try Attribute.of(try without_options.utf8())).lower_ascii()
}

// Decodes what follows the attribute's colon.
fn read_value(rest: [u8]) -> List<u8>? {
  if rest.starts_with("<") { return none }
  encoded = rest.strip_prefix(":") else return copy rest.trim_start_chars(" ")

  // A lenient decoder would accept a name that had been cut short.
  value = codec.from_base64_exact(encoded.trim_start_chars(" "), codec.base64_standard)
    else fail Mistake.bad_base64

  value
}

// A value is read as the same bytes, whether it's written as text or in base64.
pub fn reads_either_way(value: [u8]) -> Bool {
  claim succeeds and result

  encoded = codec.base64(value)
  (as_text, as_base64) = (concat([" ", value]), concat([": ", encoded]))
  prove as_base64[1..].trim_start_chars(" ") == encoded.bytes
  read_value(as_base64) == value and (value.starts_with(" ") or read_value(as_text) == value)
}
