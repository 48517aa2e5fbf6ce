import codec

fn text_in_hex(digits: Str) -> Text? { text_in(codec.from_hex(digits) else panic("not hex")) }

expect text_in_hex(each("0c024869", "13024869", "16024869", "1a024869", "1e0400480069")) == "Hi"
expect text_in_hex(each("0c81024869", "0c8200024869")) == "Hi"
expect text_in_hex(each("0c02c3a9", "1e0200e9")) == "é"
expect text_in_hex("120137") == "7"
expect text_in_hex("0c00") == ""
expect text_in_hex("0c820100" + "61".repeat(256)) == "a".repeat(256)

// These are all five choices of X.520's DirectoryString. Each has a tag, a number of bytes for each
// character, and a first code point that it can't hold. UTF-8's size varies.
table Kind  | tag: u8 | width: Int | end: Int {
  printable | 0x13    | 1          | 0x80
  teletex   | 0x14    | 1          | 0x100
  bmp       | 0x1e    | 2          | 0x1_0000
  universal | 0x1c    | 4          | 0x11_0000
  utf8      | 0x0c    | 0          | 0x11_0000
}

fn encode(text: Str, kind: Kind) -> List<u8> {
  bytes = if kind is :utf8 {
    copy text.bytes
  } else {
    text.char_list().flat_map(c => u32(c).be_bytes().last_items(kind.width).list())
  }

  concat([[kind.tag, 0x84], u32(bytes.size).be_bytes(), bytes])
}

test "text is found in every kind of string that a directory can hold it in" (chars: List<Char>) {
  kind = each(Kind.all)
  text =
    (chars + ['a', 'é', 'ÿ', '李', '😀']).filter(c => Int(c) < kind.end).map(c => "{c}").join("")
  expect text_in(encode(text, kind)) == text
}

// An octet string isn't text.
expect text_in_hex("04024869") is none

// The length is missing, wrong, indefinite or huge.
expect text_in_hex(each("0c", "0c014869", "0c034869", "0c81", "0c81014869", "0c80")) is none
expect text_in_hex("0c89ffffffffffffffffff48") is none

// The contents aren't valid for their kind.
expect text_in_hex(each("0c01e9", "1302c3a9", "1e03004800", "1e02d800")) is none
expect text_in_hex(each("1c020048", "1c040000d800", "1c0400110000", "1c04ffffffff")) is none

test "any bytes can be tried" (encoding: List<u8>) { _ = text_in(encoding) }
