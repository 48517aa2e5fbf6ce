fn value_in(line: Str) -> Text? { (try read_field(line).value).utf8_lossy() }

test value_in {
  "cn: Pat"          => "Pat"
  "cn:Pat"           => "Pat"
  "cn:   Pat  "      => "Pat  "
  "cn: \tPat"        => "\tPat"
  "cn: a: b"         => "a: b"
  "cn: :UGF0"        => ":UGF0"
  "cn: <Pat>"        => "<Pat>"
  "cn:: Sm9zw6k="    => "José"
  "cn::UGF0"         => "Pat"
  "cn::   IFBhdA=="  => " Pat"
  "cn:"              => ""
  "cn::"             => ""
  "cn:< file:///pat" => none
}

test "an attribute is kept as written, and recognized without its case and options" {
  field = read_field("Member;range=0-*;x: a;b")
  expect field.attribute == "Member;range=0-*;x".bytes and field.kind == "member"
  expect read_field("2.5.4.3;binary:: AA==").kind == "2.5.4.3"
  expect read_field("msDS-Site2:< x").kind == "msds-site2"
}

test "any bytes can be a value" (value: List<u8>) {
  expect read_field("photo:: {codec.base64(value)}").value == value
  expect read_field(concat(["photo: x", value])).value == concat(["x", value])
}

expect read_field(
  each("-", "cn", ": x", ";x: y", "cn : x", "\tcn: x", "CN=a:b,DC=com", "é: x")
) fails Mistake.bad_line

expect read_field(
  "cn:: " + each("U", "UGE", "UGE==", "UG E=", "UGF0 ", "UG\rF0", "-_-_", "UA==UA==")
) fails Mistake.bad_base64

// Describes each item and each mistake. A bar separates the lines.
fn outline(export: Str) -> Text {
  var reader = Reader.new(), seen = List<Text>()
  for index, line in export.split('|').list() {
    item = reader.read(line, index + 1) catch e {
      expect e.line_number == index + 1
      seen.push("({e.mistake.name})")
      continue
    }

    match item {
      some(:dn(text)) => seen.push(text.utf8_lossy())
      some(:field(field)) => seen.push(field.kind)
      none => {}
    }
  }

  seen.join(" ")
}

test outline {
  "dn: O=a|cn: x|||DN;x:: Tz1i|sn:< y"               => "O=a cn O=b sn"
  "# dn: O=a|dn: O=b|# x|cn: x"                      => "O=b cn"
  "version: 1|dn: O=a||Version:1||dn: O=b"           => "O=a O=b"
  "dn: O=a|version: 2|ref: x|search: 2|result: 4"    => "O=a version ref search result"
  "ref: x|ref: y|member: O=a||dn: O=b"               => "O=b"
  "search: 2|result: 0 Success|matchedDN: O=a"       => ""
  "search: 2|result: 0||search: 3"                   => ""
  "dn: O=a|changetype: add||dn: O=b|changeType: Add" => "O=a changetype O=b changetype"
  "version: 2|dn: O=a"                               => "(bad_version) O=a"
  "cn: x|sn: y||result: 0"                           => "(no_dn) sn (no_dn)"
  "dn:< O=a|cn: x"                                   => "(url_dn) cn"
  "dn:: O=a|cn: x"                                   => "(bad_base64) cn"
  "dn: O=a|| |dn: O=b"                               => "O=a (stray_space) O=b"
  "dn: O=a|\t|dn: O=b"                               => "O=a (bad_line) (late_dn)"
  "ref: x|-|y:: z"                                   => "(bad_line) (bad_base64)"
}

test "a refused line starts the record that it was meant to" {
  (first, after) = each([
    ("dn: O=a\r", "(bare_cr) result"),
    ("x\r", "(bare_cr) result"),
    ("search:: \r", "(bare_cr) result"),
    ("search: 2\r", "(bare_cr) (failed_search)"),
    ("ref: x\r", "(bare_cr)"),
    ("version: 1\r", "(bare_cr) (no_dn)"),
    ("# x\r", "(bare_cr) (no_dn)"),
    (" x\r", "(bare_cr) (no_dn)"),
  ])

  expect outline("{first}|result: 4") == after
}

// Skipping it along with the rest of the record would lose an entry.
expect outline(each("dn: O=a", "ref: x", "search: 2", "cn: x") + "|# x|dn: O=b")
  .ends_with("(late_dn)")

expect outline("dn: O=a|changetype:" + each(" modify", " modrdn", " delete", " adds", "", "< add"))
  == "O=a (change)"

expect outline("SEARCH: 2|Result:" + each(" 4 Size limit exceeded", " 10", " 04", " 0x", "", "< 0"))
  == "(failed_search)"
