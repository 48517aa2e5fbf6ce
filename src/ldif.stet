// Reads an export in LDIF, the format of RFC 2849.
import codec
import ./names { Attribute }

pub table Mistake | message: Str {
  bad_line        | "expected ATTRIBUTE: TEXT, ATTRIBUTE:: BASE64 or ATTRIBUTE:< URL"
  bad_base64      | "the value after :: isn't base64"
}

// `attribute` is as it was written, and `kind` is that in lower case, without its options.
// `value` is decoded. It's none for a URL, which is never opened.
pub data Field { attribute: List<u8>, kind: Text, value: List<u8>? }

fn read_field(line: [u8]) -> Field {
  (attribute, some(rest)) = line.cut(':') else fail Mistake.bad_line
  kind = read_kind(attribute) else fail Mistake.bad_line
  Field { attribute, kind, value: read_value(rest) }
}

fn read_kind(attribute: [u8]) -> Text? {
  (without_options, _) = attribute.cut(';')
  (try Attribute.of(try without_options.utf8())).lower_ascii()
}

// Decodes what follows the attribute's colon.
fn read_value(rest: [u8]) -> List<u8>? {
  if rest.starts_with("<") { return none }
  encoded = rest.strip_prefix(":") else return copy rest.trim_start_chars(" ")

  // A lenient decoder would accept a name that had been cut short.
  value = codec.from_base64_exact(encoded.trim_start_chars(" "), codec.base64_standard)
    else fail Mistake.bad_base64

  value
}
