// Escapes and quotes. They're resolved here, once, before anything looks for a separator, so no
// later step can mistake an escaped comma for the end of a component.
import unicode

// One byte of a name. Only a bare one can be syntax, and an escaped one is always data.
pub type Symbol = bare(u8) | escaped(u8)

// `bad_escape` holds the text from the backslash on.
pub type Error = bad_escape(List<u8>) | unclosed_quote

pub fn Symbol.byte(self) -> u8 {
  match self {
    :bare(byte) | :escaped(byte) => byte
  }
}

// The characters that may follow a backslash: those of RFC 4514, and the slash of a path.
fn is_special(byte: u8) -> Bool {
  byte is ' ' | '"' | '#' | '+' | ',' | '/' | ';' | '<' | '=' | '>' | '\\'
}

// Reads the escape that `text` starts with, and returns its byte and how much text it took.
fn read_escape(text: [u8]) -> (u8, Size)? {
  first = try text.get(1)
  if is_special(first) { return (first, 2) }
  high = try first.to_digit(16)
  low = try text.get(2)?.to_digit(16)
  (u8(high * 16 + low), 3)
}

// What's between double quotes counts as escaped. The quotes themselves stay, as bare symbols, so
// that the caller can check that they surround a whole value.
pub fn read(text: [u8]) -> List<Symbol> {
  claim if decoded(text) is some(whole) { succeeds and result == whole } else { fails }

  var symbols = List<Symbol>(), at = 0, is_quoted = false
  while at < text.size {
    // What's been read, followed by what the rest decodes to, is the whole.
    invariant match decoded_rest(text[at..], is_quoted) {
      some(rest) => decoded(text) == some(symbols + rest)
      none => decoded(text) is none
    }

    byte = text[at]
    if byte == '\\' {
      (escaped, size) = read_escape(text[at..]) else fail Error.bad_escape(text[at..])
      symbols.push(:escaped(escaped))
      at += size
    } else {
      if byte == '"' { is_quoted = not is_quoted }
      symbols.push(if is_quoted and byte != '"' { :escaped(byte) } else { :bare(byte) })
      at += 1
    }
  }

  if is_quoted { fail Error.unclosed_quote }

  symbols
}

// Returns the piece of `text` that `read` turned into the symbols from `start` up to `end`.
pub fn source(text: [u8], start: Int, end: Int) -> [u8] {
  text[offset_of(text, start)..offset_of(text, end)]
}

fn offset_of(text: [u8], symbol: Int) -> Int {
  var at = 0
  for _ in 0..symbol {
    at += if text[at] == '\\' { (read_escape(text[at..]) else panic("it was read")).1 } else { 1 }
  }

  at
}

fn hex_digit(number: Int) -> u8 {
  require 0 <= number < 16

  u8(if number < 10 { '0' + number } else { 'A' + number - 10 })
}

// A space is written in hex, since mail and editors drop the end of `\ ` when it ends a line.
fn Symbol.spelling(self) -> List<u8> {
  claim result == spelled(self)

  match self {
    :bare(byte) => [byte]
    :escaped(byte) if is_special(byte) and byte != ' ' => ['\\', byte]
    :escaped(byte) => ['\\', hex_digit(byte / 16), hex_digit(byte % 16)]
  }
}

pub fn write(symbols: [Symbol]) -> List<u8> {
  claim if every symbol in symbols { is_writable(symbol) } { decoded(result) == some(symbols) }
  claim if not symbols.has(:bare('\t')) { not result.has('\t') }

  text = symbols.flat_map(symbol => symbol.spelling())
  proof flat_map_same(symbols, symbol => symbol.spelling(), symbols, symbol => spelled(symbol))
  proof decodes_spelled(symbols)
  text
}

// Returns true if the text has any of the characters that end a line in Unicode: LF, VT, FF, CR,
// NEL, and the separators of lines and paragraphs.
pub fn has_line_break(text: [u8]) -> Bool {
  text.any(byte => byte is 0x0a..=0x0d)
    or ["\u{85}", "\u{2028}", "\u{2029}"].any(ending => text.contains(ending))
}

// Returns true for a character that a terminal would act on, or that a reader would overlook or
// take for a plain space.
fn is_hidden(c: Char) -> Bool {
  if c is ' '..='~' { return false }
  c.is_unsafe_to_print() or c.is_space() or is_invisible(c)
}

// Returns true for a character that matching ignores. RFC 4518 adds the last two: a Mongolian soft
// hyphen, and what rich text leaves in place of a picture.
pub fn is_invisible(c: Char) -> Bool {
  claim if c is ' '..='~' { not result }

  unicode.category(c) is :control | :format
    or unicode.is_default_ignorable(c)
    or c is '\u{1806}' | '\u{fffc}'
}

// Returns true if the byte at `at` belongs to a hidden character, or to no valid one.
pub fn is_hidden_at(text: [u8], at: Int) -> Bool {
  claim if text.get(at) == '\t' { result }

  for start in reverse max(at - 3, 0)..at + 1 {
    if text.decode_char(start) is some((c, size)) { return start + size <= at or is_hidden(c) }
  }

  true
}

// Returns text from outside as it was written, but with hex escapes for whatever is hidden.
pub fn visible(text: [u8]) -> Text {
  symbols = List<Symbol>.filled_by(text.size, at => {
    if is_hidden_at(text, at) { :escaped(text[at]) } else { :bare(text[at]) }
  })

  write(symbols).into_text() else panic("bytes that aren't UTF-8 are escaped")
}

// A bare backslash or quote would be read as the start of something else.
pub spec fn is_writable(symbol: Symbol) -> Bool { symbol is not :bare('\\' | '"') }

// The symbols of a text, or none if it has a bad escape or a quote that's never closed.
pub spec fn decoded(text: [u8]) -> [Symbol]? { decoded_rest(text, false) }

pub spec fn decoded_rest(text: [u8], is_quoted: Bool) -> [Symbol]? {
  first = text.first() else return if is_quoted { none } else { some([]) }
  if first == '"' {
    return some([Symbol.bare(first)] + try decoded_rest(text[1..], not is_quoted))
  }

  if first != '\\' {
    symbol = if is_quoted { Symbol.escaped(first) } else { Symbol.bare(first) }
    return some([symbol] + try decoded_rest(text[1..], is_quoted))
  }

  if text.size >= 2
      and text[1] is ',' | '+' | '"' | '\\' | '<' | '>' | ';' | ' ' | '#' | '=' | '/' {
    return some([Symbol.escaped(text[1])] + try decoded_rest(text[2..], is_quoted))
  }

  if text.size < 3 or digit_of(text[1]) >= 16 or digit_of(text[2]) >= 16 { return none }
  byte = u8(digit_of(text[1]) * 16 + digit_of(text[2]))
  some([Symbol.escaped(byte)] + try decoded_rest(text[3..], is_quoted))
}

spec fn spelled(symbol: Symbol) -> [u8] {
  match symbol {
    :bare(byte) => [byte]
    :escaped(byte) if is_special(byte) and byte != ' ' => ['\\', byte]
    :escaped(byte) => ['\\', hex_digit(byte / 16), hex_digit(byte % 16)]
  }
}

proof fn decodes_spelled(symbols: [Symbol]) {
  claim if every symbol in symbols { is_writable(symbol) } {
    decoded(symbols.flat_map(symbol => spelled(symbol))) == some(symbols)
  }

  if symbols.size > 0 and every symbol in symbols { is_writable(symbol) } {
    rest = symbols[1..]
    decodes_spelled(rest)
    prove [symbols[0]] + rest == symbols
  }
}
