expect read(`a\,,`) == [:bare('a'), :escaped(','), :bare(',')]
expect read(`\2c\2C`) == [:escaped(','), :escaped(',')]

// The second backslash is data, so the comma after it is bare.
expect read(`\\,`) == [:escaped('\\'), :bare(',')]
expect read(`\5C2C`) == [:escaped('\\'), :bare('2'), :bare('C')]

expect read(`",\"",`) == [:bare('"'), :escaped(','), :escaped('"'), :bare('"'), :bare(',')]
expect read(`"a`) fails :unclosed_quote

test "a backslash needs a special character or two hex digits" {
  text = each(`\`, `\p`, `\2`, `\2g`, `\é`)
  expect read("a{text}") fails :bad_escape(rest) and rest == text.bytes
}

expect write([:bare('a'), :escaped(','), :escaped(' '), :escaped('\n')]) == `a\,\20\0A`.bytes

test "every byte can be escaped and read back" {
  for byte in 0..256 {
    expect read(write([:escaped(u8(byte))])) == [:escaped(u8(byte))]
  }
}

expect visible(`Zoë \, 李`) == `Zoë \, 李`
expect visible("a\u{1b}[2J\u{a0}\u{200b}\u{202e}") == `a\1B[2J\C2\A0\E2\80\8B\E2\80\AE`
expect visible("a\u{fff9}\u{fffc}") == `a\EF\BF\B9\EF\BF\BC`
expect visible([0xc3, 0xa9, 0xa9, 0xc3]) == `é\A9\C3`

test "any bytes can be shown safely" (text: List<u8>) {
  for c in visible(text).chars { expect not c.is_unsafe_to_print() }
}
