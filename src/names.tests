// The grammar takes `Attribute` as given, so this compares it with RFC 4512's rule, as a state
// machine. `zero` and `digits` are in the first number, and the `last_` states are in a later one.
type State = start | word | number | zero | digits | dot | last_zero | last_digits | refused

table next(state: State, byte: u8) -> State {
  :start or :word            | 'a'..='z' or 'A'..='Z' => :word
  :word                      | '0'..='9' or '-'       => :word
  :start or :number          | '0'                    => :zero
  :start or :number          | '1'..='9'              => :digits
  :digits                    | '0'..='9'              => :digits
  :zero or :digits           | '.'                    => :dot
  :dot                       | '0'                    => :last_zero
  :dot                       | '1'..='9'              => :last_digits
  :last_digits               | '0'..='9'              => :last_digits
  :last_zero or :last_digits | '.'                    => :dot
  _                          | _                      => :refused
}

fn is_accepted(text: Str) -> Bool {
  has_prefix = text.starts_with("OID.") or text.starts_with("oid.")
  var state = if has_prefix { State.number } else { State.start }
  for byte in text.bytes[if has_prefix { 4 } else { 0 }..] { state = next(state, byte) }
  state is :word | :last_zero | :last_digits
}

test "every attribute of up to five pieces is accepted or refused as the RFC says" {
  pieces = ["", "a", "0", "7", ".", "-", "OID.", "oid."]
  var texts: List<Text> = [""]
  for _ in 0..5 {
    texts = texts.flat_map(text => pieces.map(piece => "{text}{piece}").list())
  }

  for text in texts { expect (Attribute.of(text) is not none) == is_accepted(text) }
}

test "only ASCII letters, digits, hyphens and dots can be in an attribute" {
  for byte in 0..256 {
    c = Char(u8(byte))
    for text in ["{c}", "{c}N", "C{c}", "{c}.5", "2{c}5", "2.{c}"] {
      expect (Attribute.of(text) is not none) == is_accepted(text)
    }
  }
}
