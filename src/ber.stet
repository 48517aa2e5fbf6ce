// Finds the text in an encoded value. Java and OpenSSL write any attribute that they don't know in
// that form, so `E=#1603614062` and `E=a@b` can both turn up for one entry.

const utf8_string = 0x0c
const numeric_string = 0x12
const printable_string = 0x13
const teletex_string = 0x14
const ia5_string = 0x16
const visible_string = 0x1a
const universal_string = 0x1c
const bmp_string = 0x1e

// Returns none unless the bytes are exactly one valid string, of one of the kinds above.
pub fn text_in(encoding: [u8]) -> Text? {
  bytes = try contents(encoding)
  match encoding[0] {
    ber.utf8_string => try bytes.utf8()
    ber.numeric_string | ber.printable_string | ber.ia5_string | ber.visible_string
      if bytes.is_ascii() => try bytes.utf8()
    ber.teletex_string => from_code_points(bytes, 1)  // Java and OpenSSL both take it as Latin-1.
    ber.bmp_string => from_code_points(bytes, 2)
    ber.universal_string => from_code_points(bytes, 4)
    else => none
  }
}

// The tag is followed by a length below 0x80, or by 0x80 plus the number of bytes in the length.
fn contents(encoding: [u8]) -> [u8]? {
  first = Int(try encoding.get(1))
  if first < 0x80 {
    return if encoding.size - 2 == first { encoding[2..] } else { none }
  }

  start = 2 + first - 0x80
  var length = 0
  for byte in try encoding.slice(2, start) {
    length = length * 256 + byte
    if length > encoding.size { return none }
  }

  if start > 2 and encoding.size - start == length { encoding[start..] } else { none }
}

// Each character takes `width` bytes, and there are no surrogate pairs.
fn from_code_points(bytes: [u8], width: Int) -> Text? {
  require 1 <= width <= 4

  if bytes.size % width != 0 { return none }

  var text = ""
  for group in bytes.chunks(width) {
    var code: u32 = 0
    for byte in group { code = code * 256 + byte }
    text.push_char(try Char.of(code))
  }

  text
}
