import codec

fn text_in_hex(digits: Str) -> Text? { text_in(codec.from_hex(digits) else panic("not hex")) }

expect text_in_hex(each("0c024869", "13024869", "16024869", "1a024869", "1e0400480069")) == "Hi"
expect text_in_hex(each("0c81024869", "0c8200024869")) == "Hi"
expect text_in_hex(each("0c02c3a9", "1e0200e9")) == "é"
expect text_in_hex("120137") == "7"
expect text_in_hex("0c00") == ""
expect text_in_hex("0c820100" + "61".repeat(256)) == "a".repeat(256)

// An octet string isn't text.
expect text_in_hex("04024869") is none

// The length is missing, wrong, indefinite or huge.
expect text_in_hex(each("0c", "0c014869", "0c034869", "0c81", "0c81014869", "0c80")) is none
expect text_in_hex("0c89ffffffffffffffffff48") is none

// The contents aren't valid for their kind.
expect text_in_hex(each("0c01e9", "1302c3a9", "1e03004800", "1e02d800")) is none

test "any bytes can be tried" (encoding: List<u8>) { _ = text_in(encoding) }
