import ./names { Attribute }
import ./reading { read_name }

fn rewritten(text: Str) -> Text { write_name(read_name(text)) }

expect rewritten(`cn = "Doe, Pat" + L=x , OU=Sales`) == `cn=Doe\, Pat+L=x,OU=Sales`
expect rewritten(`CN=\22\2B\2C\3B\3C\3E\5C\00`) == `CN=\"\+\,\;\<\>\\\00`
expect rewritten(`CN=\#\#\=\/,OU="  a  "`) == `CN=\##=/,OU=\20 a \20`
expect rewritten(`CN=Lu\C4\8Di\C4\87\0a\c2\a0`) == `CN=Lučić\0A\C2\A0`
expect rewritten("2.5.4.3=#0C014A,OU=") == "2.5.4.3=#0c014a,OU="

expect write_path(read_name(`CN=Doe\, Pat,OU=Sales,DC=example,DC=com`))
  == "/DC=com/DC=example/OU=Sales/CN=Doe, Pat"

expect write_path(read_name(`CN=A/B \<x\>+L=\+\\,OU=\#1\ `)) == `/OU=\#1\20/CN=A\/B <x>+L=\+\\`

fn expect_round_trip(values: [[Value]]) {
  components = values.filter_map(level => {
    Component.of(level.map(value => Part { attribute: "CN", value }))
  })

  name = Name.of(components) else return
  for written in [write_name(name), write_path(name)] {
    expect read_name(written) == name
    for c in written.chars { expect not c.is_unsafe_to_print() }
    expect not symbols.has_line_break(written) and not written.has('\t')
  }
}

test "a written name or path reads back, and is safe to print" (values: List<List<Value>>) {
  expect_round_trip(values.map(level => level[..]))
}

// Otherwise the program would refuse its own output.
test "a tab and every line break are written as escapes" {
  ending = each("\t", "\n", "\u{b}", "\u{c}", "\r", "\u{85}", "\u{2028}", "\u{2029}")
  expect_round_trip([[Value.text(ending), Value.text("é{ending}é")]])
}

test "every value of up to three awkward characters reads back" {
  pieces = ["", " ", "#", `\`, `"`, ",", "+", "=", "/", ";", "2", "é", "\n", "\u{0}", "\u{202e}"]
  for a in pieces {
    for b in pieces {
      for c in pieces {
        value = Value.text("{a}{b}{c}")
        expect_round_trip([[value, value], [value]])
      }
    }
  }
}

fn shortened(text: Str) -> Text { write_shortened(read_name(text)) }

test "a level keeps its attribute unless the value alone reads back" {
  (inner, short) = each([
    ("OU=Sales", "OU=Sales"),
    ("ou=Field,ou=Sales", "Sales/ou=Field"),
    ("CN=Lee,CN=Users", "CN=Users/Lee"),
    ("UID=pd,OU=Sales", "Sales/UID=pd"),
    ("CN=Lee+UID=7,OU=a+OU=a", "OU=a+OU=a/CN=Lee+UID=7"),
    ("CN=UID=pd,OU==", "OU==/CN=UID=pd"),
    ("CN=,OU=", "OU=/CN="),
    ("CN=x,DC=c,OU=d", "d/DC=c/x"),
    (`CN=\ ,OU=\#1\+\0A,OU=#0c0161`, `#0c0161/\#1\+\0A/\20`),
    ("2.5.4.3=LEE,OID.2.5.4.11=b,organizationalUnitName=A", "A/b/LEE"),
  ])

  expect shortened("{inner},DC=a,DC=b") == "a.b/{short}"
}

expect shortened("domainComponent=A,0.9.2342.19200300.100.1.25=b-1,dc=2") == "A.b-1.2/"

test "the domain ends at the first component that isn't just a DC with a label" {
  odd = each("DC=_msdcs", "DC=a.b", "DC=é", "DC=", "DC=#160161", "DC=a+DC=b", `DC=a\20`, "O=a")
  expect shortened("CN=x,DC=c,{odd},DC=a,DC=b") == "a.b/{odd}/DC=c/x"
  expect shortened("CN=x,DC=a,{odd},DC=b") == "/DC=b/{odd}/DC=a/CN=x"
  expect shortened("CN=x,DC=a,DC=b,{odd}") == "/{odd}/DC=b/DC=a/CN=x"
}

// These are often nearly a label, or nearly a level that needs no attribute.
const short_attributes: [Attribute] = ["DC", "dc", "OU", "2.5.4.11", "CN", "commonName", "UID"]

const short_pieces: [Str] = [
  "a",
  "B-1",
  "",
  ".",
  "=",
  "/",
  "+",
  " ",
  "#",
  `\`,
  `"`,
  "é",
  "\n",
  "\t",
]

// The same attributes, in the spellings that a short path implies.
const usual_attributes: [Attribute] = ["DC", "DC", "OU", "OU", "CN", "CN", "UID"]

data Pick { attribute: u8, pieces: (u8, u8), other: Value? }

fn Pick.part(self) -> Part {
  (first, second) = (@pieces.0 % short_pieces.size, @pieces.1 % short_pieces.size)
  Part {
    attribute: short_attributes[@attribute % short_attributes.size],
    value: @other else :text(short_pieces[first] + short_pieces[second]),
  }
}

fn with_usual_attributes(name: Name) -> List<List<Part>> {
  name.map(component => component.map(part => {
    at = short_attributes.find(part.attribute) else panic("no other attribute was written")
    Part { ..part, attribute: usual_attributes[at] }
  }))
}

fn expect_short_round_trip(name: Name) {
  written = write_shortened(name)
  reading.check_one_cell(written)
  for c in written.chars { expect not c.is_unsafe_to_print() }
  expect with_usual_attributes(reading.read_any_path(written)) == with_usual_attributes(name)
}

test "a short path reads back, and is safe to print" (levels: List<(Pick, Pick?)>) {
  inner = levels.map(((first, second)) => {
    Component(if second is some(other) { [first.part(), other.part()] } else { [first.part()] })
  })

  expect_short_round_trip(read_name(each("DC=a", "DC=a,dc=B")) + inner)
}

test "every level of two awkward pieces reads back from a short path, wherever it is" {
  name = read_name("CN=x,OU=y,DC=a,DC=b")
  attribute = each(short_attributes)
  for first in short_pieces {
    for second in short_pieces {
      level: Component = [Part { attribute, value: :text(first + second) }]
      for at in 0..=name.size { expect_short_round_trip(name[..at] + [level] + name[at..]) }
    }
  }
}
