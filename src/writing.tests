import ./reading { read_name }

fn rewritten(text: Str) -> Text { write_name(read_name(text)) }

expect rewritten(`cn = "Doe, Pat" + L=x , OU=Sales`) == `cn=Doe\, Pat+L=x,OU=Sales`
expect rewritten(`CN=\22\2B\2C\3B\3C\3E\5C\00`) == `CN=\"\+\,\;\<\>\\\00`
expect rewritten(`CN=\#\#\=\/,OU="  a  "`) == `CN=\##=/,OU=\20 a \20`
expect rewritten(`CN=Lu\C4\8Di\C4\87\0a\c2\a0`) == `CN=Lučić\0A\C2\A0`
expect rewritten("2.5.4.3=#0C014A,OU=") == "2.5.4.3=#0c014a,OU="

expect write_path(read_name(`CN=Doe\, Pat,OU=Sales,DC=example,DC=com`))
  == "/DC=com/DC=example/OU=Sales/CN=Doe, Pat"

expect write_path(read_name(`CN=A/B \<x\>+L=\+\\,OU=\#1\ `)) == `/OU=\#1\20/CN=A\/B <x>+L=\+\\`

fn expect_round_trip(values: [[Value]]) {
  components = values.filter_map(level => {
    Component.of(level.map(value => Part { attribute: "CN", value }))
  })

  name = Name.of(components) else return
  for written in [write_name(name), write_path(name)] {
    expect read_name(written) == name
    for c in written.chars { expect not c.is_unsafe_to_print() }
    expect not symbols.has_line_break(written) and not written.has('\t')
  }
}

test "a written name or path reads back, and is safe to print" (values: List<List<Value>>) {
  expect_round_trip(values.map(level => level[..]))
}

// Otherwise the program would refuse its own output.
test "a tab and every line break are written as escapes" {
  ending = each("\t", "\n", "\u{b}", "\u{c}", "\r", "\u{85}", "\u{2028}", "\u{2029}")
  expect_round_trip([[Value.text(ending), Value.text("é{ending}é")]])
}

test "every value of up to three awkward characters reads back" {
  pieces = ["", " ", "#", `\`, `"`, ",", "+", "=", "/", ";", "2", "é", "\n", "\u{0}", "\u{202e}"]
  for a in pieces {
    for b in pieces {
      for c in pieces {
        value = Value.text("{a}{b}{c}")
        expect_round_trip([[value, value], [value]])
      }
    }
  }
}
