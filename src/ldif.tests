fn value_in(line: Str) -> Text? { (try read_field(line).value).utf8_lossy() }

test value_in {
  "cn: Pat"          => "Pat"
  "cn:Pat"           => "Pat"
  "cn:   Pat  "      => "Pat  "
  "cn: \tPat"        => "\tPat"
  "cn: a: b"         => "a: b"
  "cn: :UGF0"        => ":UGF0"
  "cn: <Pat>"        => "<Pat>"
  "cn:: Sm9zw6k="    => "José"
  "cn::UGF0"         => "Pat"
  "cn::   IFBhdA=="  => " Pat"
  "cn:"              => ""
  "cn::"             => ""
  "cn:< file:///pat" => none
}

test "an attribute is kept as written, and recognized without its case and options" {
  field = read_field("Member;range=0-*;x: a;b")
  expect field.attribute == "Member;range=0-*;x".bytes and field.kind == "member"
  expect read_field("2.5.4.3;binary:: AA==").kind == "2.5.4.3"
  expect read_field("msDS-Site2:< x").kind == "msds-site2"
}

test "any bytes can be a value" (value: List<u8>) {
  expect read_field("photo:: {codec.base64(value)}").value == value
  expect read_field(concat(["photo: x", value])).value == concat(["x", value])
}

expect read_field(
  each("-", "cn", ": x", ";x: y", "cn : x", "\tcn: x", "CN=a:b,DC=com", "é: x")
) fails Mistake.bad_line

expect read_field(
  "cn:: " + each("U", "UGE", "UGE==", "UG E=", "UGF0 ", "UG\rF0", "-_-_", "UA==UA==")
) fails Mistake.bad_base64
