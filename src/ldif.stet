// Reads an export in LDIF, the format of RFC 2849.
import codec
import ./names { Attribute }

pub table Mistake | message: Str {
  bad_line        | "expected ATTRIBUTE: TEXT, ATTRIBUTE:: BASE64 or ATTRIBUTE:< URL"
  bare_cr         | "a CR has to be followed by LF, and a value with a CR in it needs base64"
  bad_base64      | "the value after :: isn't base64"
  stray_space     | "a line that starts with a space continues the one above, and there's nothing there"
  bad_version     | "only version 1 of LDIF can be read"
  no_dn           | "a record has to start with dn"
  late_dn         | "a dn has to be first in its record, so it needs an empty line before it"
  url_dn          | "a dn can't be a URL"
  change          | "only entries can be read, so a changetype has to be add"
  incomplete      | "the search's result code isn't 0, so the export is incomplete"
}

// The line that reports an export's last page says that more remain.
pub data MorePages { line_number: Int }

pub const more_pages = "the last page's cookie says that more remain, so the export is incomplete"

// `attribute` is as it was written, and `kind` is that in lower case, without its options.
// `value` is decoded. It's none for a URL, which is never opened.
pub data Field { attribute: List<u8>, kind: Text, value: List<u8>? }

// An entry is its `dn`, decoded but not yet read as a name, and then its other fields.
pub type Item = dn(List<u8>) | field(Field)

type Record = entry | search | referral

pub type Reader {
  record: Record? = none,  // the kind that's being read, or none between two records
  open_page: Int? = none,  // the line of the latest page, if its cookie says that more remain
}

pub fn Reader.new() -> Reader { Reader {} }

// Reads the next line, with its continuations joined to it. Returns none if it's no part of an
// entry. Reading can go on after a failure, to find the other bad lines.
pub fn Reader.read(edit self, line: [u8], number: Int) -> Item? {
  // What may be several lines is never read, or skipped, as one.
  claim if line.has('\r') { fails }

  // No entry is ever skipped, whatever came before it.
  claim if succeeds and read_field(line) returns field and field.kind == "dn" {
    result is some(:dn(text)) and field.value == text
  }

  // Nor is any of its fields, up to the empty line that ends it.
  claim if succeeds and result is some(:dn(_)) { @record == :entry }
  claim if succeeds and old @record == :entry and line.size > 0 {
    @record == :entry
      and (line[0] == '#' or (result is some(:field(field)) and read_field(line) == field))
  }

  if line.is_empty() {
    @record = none
    return none
  }

  if line.has('\r') {
    // The line may still start a record, so that the lines after it aren't blamed too.
    if @record is none and line[0] is not '#' | ' ' {
      _ = @start_record(line) catch _ {}
    }

    fail Mistake.bare_cr
  }

  if line[0] == '#' { return none }
  if line[0] == ' ' { fail Mistake.stray_space }

  record = @record else return @start_record(line)
  field = read_field(line)
  if record is :search and field.kind == "pagedresults" {
    @open_page = if has_cookie(field) { number } else { none }
  }

  read_in(record, field)
}

// Call this after the last line, since every page but the last has a cookie.
pub fn Reader.finish(self) {
  if @open_page is some(line_number) { fail MorePages { line_number } }
}

fn Reader.start_record(edit self, line: [u8]) -> Item? {
  // If this line is refused, the rest of its record isn't blamed for that too.
  @record = :entry

  field = read_field(line)
  match field.kind {
    "dn" => return :dn(field.value else fail Mistake.url_dn)
    "search" => @record = :search
    "ref" => @record = :referral
    "version" => {
      @record = none
      if field.value != "1".bytes { fail Mistake.bad_version }
    }
    else => fail Mistake.no_dn
  }

  none
}

fn read_in(record: Record, take field: Field) -> Item? {
  match field.kind {
    "dn" => fail Mistake.late_dn
    "changetype" if not is_add(field) => fail Mistake.change
    "result" if record is :search and not is_success(field) => fail Mistake.incomplete
    else => if record is :entry { :field(field) } else { none }
  }
}

fn is_add(change: Field) -> Bool {
  change.value is some(value) and value.equals_no_case_ascii("add")
}

// A result is a code and then its meaning, as in `4 Size limit exceeded`.
fn is_success(outcome: Field) -> Bool {
  outcome.value is some(value) and value.cut(' ').0.parse_digits(10) == 0
}

// A page is reported as in `estimate=9 cookie=AQ==`, with nothing after `cookie=` if it's the last.
fn has_cookie(page: Field) -> Bool {
  page.value is some(value)
    and value.lower_ascii().cut_bytes("cookie=") is (_, some(cookie))
    and not cookie.is_empty()
}

fn read_field(line: [u8]) -> Field {
  (attribute, some(rest)) = line.cut(':') else fail Mistake.bad_line
  kind = read_kind(attribute) else fail Mistake.bad_line
  Field { attribute, kind, value: read_value(rest) }
}

fn read_kind(attribute: [u8]) -> Text? {
  (without_options, _) = attribute.cut(';')
  (try Attribute.of(try without_options.utf8())).lower_ascii()
}

// Decodes what follows the attribute's colon.
fn read_value(rest: [u8]) -> List<u8>? {
  if rest.starts_with("<") { return none }
  encoded = rest.strip_prefix(":") else return copy rest.trim_start_chars(" ")

  // A lenient decoder would accept a name that had been cut short.
  value = codec.from_base64_exact(encoded.trim_start_chars(" "), codec.base64_standard)
    else fail Mistake.bad_base64

  value
}

// A value is read as the same bytes, whether it's written as text or in base64.
pub fn reads_either_way(value: [u8]) -> Bool {
  claim succeeds and result

  encoded = codec.base64(value)
  (as_text, as_base64) = (concat([" ", value]), concat([": ", encoded]))
  prove as_base64[1..].trim_start_chars(" ") == encoded.bytes
  read_value(as_base64) == value and (value.starts_with(" ") or read_value(as_text) == value)
}
