// Counts a name's levels straight from its text, without decoding it, and shows that the grammar
// agrees. None of this is built into the program.
import ./grammar { unpadded }
import ./names { Name }
import ./symbols { Symbol, decoded_rest }

// Only a separator makes a level, and only if it's neither escaped nor between quotes.
pub spec fn count_in(text: [u8]) -> Int {
  if is_path(text) { separators(text, '/', false) } else { separators(text, ',', false) + 1 }
}

pub spec fn is_path(text: [u8]) -> Bool {
  first = text.first() else return false
  first == '/' or (first == ' ' and is_path(text[1..]))
}

spec fn separators(text: [u8], separator: u8, is_quoted: Bool) -> Int {
  first = text.first() else return 0
  match first {
    '\\' => if text.size < 2 { 0 } else { separators(text[2..], separator, is_quoted) }
    '"' => separators(text[1..], separator, not is_quoted)
    else => Int(first == separator and not is_quoted) + separators(text[1..], separator, is_quoted)
  }
}

pub proof fn grammar_agrees(text: [u8], name: Name) {
  require grammar.means(text, name)

  claim name.size == count_in(text)

  if symbols.decoded(text) is some(written) {
    separator: u8 = if is_path(text) { '/' } else { ',' }
    starts_alike(text, written)
    decoding_keeps_separators(text, separator, false)
    padding_has_no_separators(written, separator)
  }
}

spec fn bare_count(written: [Symbol], byte: u8) -> Int {
  written.count(symbol => symbol == :bare(byte))
}

proof fn decoding_keeps_separators(text: [u8], separator: u8, is_quoted: Bool) {
  require separator is ',' | '/'
  decreases text.size

  claim if decoded_rest(text, is_quoted) is some(written) {
    bare_count(written, separator) == separators(text, separator, is_quoted)
  }

  if text.size >= 1 { decoding_keeps_separators(text[1..], separator, is_quoted) }
  if text.size >= 1 {
    decoding_keeps_separators(text[1..], separator, not is_quoted)
  }

  if text.size >= 2 { decoding_keeps_separators(text[2..], separator, is_quoted) }
  if text.size >= 3 { decoding_keeps_separators(text[3..], separator, is_quoted) }
}

proof fn padding_has_no_separators(written: [Symbol], separator: u8) {
  require separator != ' '

  claim bare_count(unpadded(written), separator) == bare_count(written, separator)
}

pub proof fn starts_alike(text: [u8], written: [Symbol]) {
  require symbols.decoded(text) == some(written)
  decreases text.size

  claim is_path(text) == (unpadded(written).first() == :bare('/'))

  if text.first() == ' ' { starts_alike(text[1..], written[1..]) } else { keeps_first(written) }
}

proof fn keeps_first(written: [Symbol]) {
  claim if written.first() != :bare(' ') { unpadded(written).first() == written.first() }
}
