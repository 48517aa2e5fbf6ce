// Finds the text in an encoded value. Java and OpenSSL write any attribute that they don't know in
// that form, so `E=#1603614062` and `E=a@b` can both turn up for one entry.

const utf8_string = 0x0c
const numeric_string = 0x12
const printable_string = 0x13
const ia5_string = 0x16
const visible_string = 0x1a
const bmp_string = 0x1e

// Returns none unless the bytes are exactly one valid string, of one of the kinds above.
pub fn text_in(encoding: [u8]) -> Text? {
  bytes = try contents(encoding)
  match encoding[0] {
    ber.utf8_string => try bytes.utf8()
    ber.numeric_string | ber.printable_string | ber.ia5_string | ber.visible_string
      if bytes.is_ascii() => try bytes.utf8()
    ber.bmp_string => from_bmp(bytes)
    else => none
  }
}

// The tag is followed by a length below 0x80, or by 0x80 plus the number of bytes in the length.
fn contents(encoding: [u8]) -> [u8]? {
  first = Int(try encoding.get(1))
  if first < 0x80 {
    return if encoding.size - 2 == first { encoding[2..] } else { none }
  }

  start = 2 + first - 0x80
  var length = 0
  for byte in try encoding.slice(2, start) {
    length = length * 256 + byte
    if length > encoding.size { return none }
  }

  if start > 2 and encoding.size - start == length { encoding[start..] } else { none }
}

// Each character takes two bytes, and there are no surrogate pairs.
fn from_bmp(bytes: [u8]) -> Text? {
  var text = ""
  for pair in bytes.chunks(2) { text.push_char(try Char.of(try pair.be16(0))) }
  text
}
