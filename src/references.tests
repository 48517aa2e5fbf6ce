import codec
import ./writing { write_name }

fn field_in(line: Str) -> Field {
  var reader = ldif.Reader.new()
  _ = reader.read("dn: O=holder", 1)
  some(:field(field)) = reader.read(line, 2) else panic("it's a field of the entry")
  field
}

fn target_in(line: Str) -> Text? { write_name(try target_of(field_in(line))) }

test target_in {
  `seeAlso: cn = "Doe, Pat", O=a`           => `cn=Doe\, Pat,O=a`
  "member:: Q049Sm9zw6k="                   => "CN=José"
  `owner;x: CN=a\09b`                       => `CN=a\09b`
  "memberUid: Pat"                          => none
  "description: moved from OU=Sales,DC=com" => none
  "gPLink: [LDAP://CN=x,DC=com;0]"          => none
  "objectGUID:: //4ACQrI"                   => none
  "distinguishedName: O=a"                  => none
  "ENTRYDN;x: O=a"                          => none
  "member:  "                               => none
  "manager::"                               => none
}

test "only the four attributes that have to hold a name are refused for anything else" {
  (value, reason) = each([
    (": CN=Doe, Pat", "at 'Pat': {reading.Mistake.no_equals.message}"),
    (": /O=a", "a path doesn't count"),
    (":: {codec.base64("  /O=a")}", "a path doesn't count"),
    (":< O=a", "a URL is never opened"),
    (":: IA==", "the name is empty"),
    (":: Tz3/", `at 'O=\FF': the value isn't UTF-8`),
    (": O=a\tb", "{reading.Mistake.tab.message}"),
    (":: {codec.base64("O=a\nO=b")}", "{reading.Mistake.line_break.message}"),
  ])

  for attribute in ["member", "uniqueMember", "MEMBEROF", "manager;x-y"] {
    expect target_in(attribute + value) fails NotAName(e) and e == NotAName { attribute, reason }
  }

  for attribute in ["seeAlso", "members", "distinguishedName"] {
    expect target_in(attribute + value) is none
  }
}
