// What a name holds once it's decoded.

// The outermost container comes first and the entry itself last, as in a path.
pub type Name = List<Component> where it.size > 0

pub fn parent(name: Name) -> Name? { Name.of(copy name[..name.size - 1]) }

// One level of a name. Its parts are in the order in which they were written.
pub type Component = List<Part> where it.size > 0

pub data Part { attribute: Attribute, value: Value }

// An encoded value is one that's written as `#` and hex digits. It holds the value's BER bytes.
pub type Value = text(Text) | encoded(Encoding)
pub type Encoding = List<u8> where it.size > 0

pub type Attribute = Text where is_attribute(it)

// An attribute is a word, such as `CN`, or a dotted number, such as `2.5.4.3` or `OID.2.5.4.3`.
fn is_attribute(text: Str) -> Bool {
  text.bytes.all(byte => byte.is_letter() or byte.is_digit() or byte is '-' | '.')
    and (is_word(text) or is_dotted_number(without_oid_prefix(text)))
}

fn is_word(text: Str) -> Bool {
  text.get(0) is some(first) and first.is_letter() and not text.has('.')
}

fn is_dotted_number(text: Str) -> Bool { text.has('.') and text.split('.').all(is_number) }

fn is_number(text: Str) -> Bool {
  text.size > 0 and text.bytes.all(byte => byte.is_digit()) and (text.size == 1 or text[0] != '0')
}

pub fn without_oid_prefix(attribute: Str) -> Str {
  claim if attribute.starts_with("OID.") or attribute.starts_with("oid.") {
    result.bytes == attribute.bytes[4..]
  } else {
    result == attribute
  }

  attribute.strip_prefix("OID.") else attribute.trim_prefix("oid.")
}

// The two ways to write a name: `CN=Pat,DC=com` and `/DC=com/CN=Pat`.
pub table Notation | separator: u8 {
  distinguished    | ','
  path             | '/'
}

// Returns true for a byte that can't stand bare anywhere in a value.
pub fn Notation.reserves(self, byte: u8) -> Bool {
  match byte {
    '\\' | '"' | '+' | 0 => true
    ';' | '<' | '>' => self is :distinguished
    else => byte == @separator
  }
}
