fn part(attribute: Attribute, value: Str) -> Part { Part { attribute, value: :text(value) } }

fn value_of(written: Str) -> Value { read_name("CN={written}")[0][0].value }

fn mistake_in(text: [u8]) -> Mistake? {
  _ = read_name(text) catch e { return e.mistake }
  none
}

test "the spec's example has four levels" {
  expect read_name(`CN=Doe\, Pat,OU=Sales,DC=example,DC=com`) == [
    [part("DC", "com")],
    [part("DC", "example")],
    [part("OU", "Sales")],
    [part("CN", "Doe, Pat")],
  ]
}

test "the examples of RFC 4514" {
  expect read_name("OU=Sales+CN=J.  Smith,DC=net")
    == [[part("DC", "net")], [part("OU", "Sales"), part("CN", "J.  Smith")]]
  expect value_of(`James \"Jim\" Smith\, III`) == :text(`James "Jim" Smith, III`)
  expect value_of(`Before\0dAfter`) == :text("Before\rAfter")
  expect value_of(`Lu\C4\8Di\C4\87`) == :text("Lučić")
  expect read_name("1.3.6.1.4.1.1466.0=#04024869")
    == [[Part { attribute: "1.3.6.1.4.1.1466.0", value: :encoded([4, 2, 'H', 'i']) }]]
}

test "a comma is a level only if it's bare" {
  expect value_of(each(`a\,OU=b`, `a\2COU\=b`, `"a,OU=b"`)) == :text("a,OU=b")
  expect read_name(`CN=a\\,OU=b`) == [[part("OU", "b")], [part("CN", `a\`)]]
  expect value_of(`a\\\,OU=b`) == :text(`a\,OU=b`)
}

test "only escaped or quoted spaces count at the ends of a value" {
  expect read_name(" CN = a b + L = c , OU = d ") == read_name("CN=a b+L=c,OU=d")
  expect value_of(each(` \ a\  `, `\20a\20`, ` " a " `)) == :text(" a ")
  expect value_of(`a\\ `) == :text(`a\`)
  expect value_of(each("", " ", `""`)) == :text("")
}

expect value_of(each(`\#1`, `"#1"`)) == :text("#1")
expect value_of("a#=/b") == :text("a#=/b")
expect value_of("a CN=b") == :text("a CN=b")
expect read_name("OID.2.5.4.3=a+x-1=b") == [[part("OID.2.5.4.3", "a"), part("x-1", "b")]]

expect mistake_in(each("", "  ")) == :empty_name
expect mistake_in(each("CN=a,", ",CN=a", "CN=a, ,OU=b", "CN=a+")) == :empty_part
expect mistake_in(each(`CN=a\`, `CN=CORP\pat`)) == :bad_escape
expect mistake_in(`CN="a,OU=b`) == :unclosed_quote
expect mistake_in(each("Pat", "CN=A+B", `CN\=a`, `"CN=a"`)) == :no_equals

expect mistake_in(each("=a", "C N=a", `\43N=a`, "3=a", "2..5=a", "2.05=a", "a.b=c"))
  == :bad_attribute

expect mistake_in(each(`CN=a"b"`, `CN="a"b`, `CN="a" "b"`, `CN=5",OU=3"`)) == :stray_quote
expect mistake_in(each("CN=a;OU=b", "CN=<a", "CN=a>", "CN=\u{0}")) == :needs_escape
expect mistake_in(each("CN=#", "CN=#1", "CN=#zz", "CN=#04 02", `CN=#\30\30`)) == :bad_encoding
expect mistake_in(`CN=\FF`) == :not_utf8
expect mistake_in(['C', 'N', '=', 0xe9]) == :not_utf8

expect read_name("CN=Doe, Pat,OU=Sales") fails Error { mistake: :no_equals, place: "Pat" }

// Windows' dsquery puts quotes around each whole name.
expect read_name(`"CN=Pat,DC=com"`) fails Error { mistake: :no_equals, place: `"CN=Pat,DC=com"` }

test "a mistake's place is the first bad part, just as it was written" (value: Text) {
  spelled = each(
    value.bytes.map(byte => `\` + Int(byte).hex(2)).join("") + `\ `,
    `"` + value.replace(`\`, `\\`).replace(`"`, `\"`) + `, é"`,
  )

  good = "CN={spelled}"
  bad = each(spelled, "C N={spelled}", "CN=#{spelled}", "CN={spelled}\"x\"", "CN={spelled}\\ff")
  for text in [
    bad,
    " {good} , {bad} , x",
    "{good},{good}+{bad}+x",
    "/{bad}",
    " / {good}+{good}/  {bad}  /x",
  ] {
    expect read_name(text) fails Error { place, .. } and place == symbols.visible(bad)
  }
}

test "a path starts at the outermost container, and only a bare slash is a level" {
  expect read_full_path(each(`/OU=A\/B/CN=Doe, Pat <x>;`, ` / OU = "A/B" / CN=Doe\, Pat <x>; `))
    == [[part("OU", "A/B")], [part("CN", "Doe, Pat <x>;")]]
}

expect read_full_path(each("DC=com/DC=example", "", "\t/DC=com")) fails Error {
  mistake: :not_a_path,
  ..,
}

expect mistake_in(each("/", "/DC=com/", "//DC=com")) == :empty_part
expect mistake_in("/OU=A/B") == :no_equals

// These ranges are RFC 4514's SUTF1, which lists what's allowed where the code lists what isn't.
test "a byte can stand bare inside a value exactly when the RFC allows it" {
  for byte in 0..256 {
    is_allowed = byte is 0x01..=0x21 | 0x23..=0x2a | 0x2d..=0x3a | 0x3d | 0x3f..=0x5b | 0x5d..=0x7f
    expect (mistake_in(concat(["CN=x", [u8(byte)], "x"])) is none) == is_allowed
  }
}

test "other programs' spellings decode to the original value" (value: Text) {
  written = each(
    value.bytes.map(byte => `\` + Int(byte).hex(2)).join(""),
    `"` + value.replace(`\`, `\\`).replace(`"`, `\"`) + `"`,
  )

  expected: Name = [[part("OU", value)], [part("CN", value), part("L", value)]]
  expect read_name("CN = {written} + L={written} , OU={written} ") == expected
  expect read_name("/OU={written} / CN={written}+L={written}") == expected
}

test "a damaged name is refused, or reads as one that can be written again" {
  intact = `CN=Doe\, P\C3\A9+L="a,b" , 2.5.4.3=#0C0161,O=é`.bytes
  for at in 0..intact.size {
    for byte in 0..256 {
      var damaged = copy intact
      damaged[at] = u8(byte)
      for text in [damaged[..], damaged[..at + 1]] {
        name = read_name(text) catch _ { continue }
        expect spelling.reads_back(name)
      }
    }
  }
}

test "a short path means what the path with its attributes does" {
  (short, path) = each([
    ("", ""),
    ("  ", ""),
    ("Lee", "/CN=Lee"),
    (" a b / c /Doe, Pat <x>; ", "/OU=a b/OU=c/CN=Doe, Pat <x>;"),
    ("CN=Users/Lee", "/CN=Users/CN=Lee"),
    ("Sales/ uid = pd + CN=a=b", "/OU=Sales/uid=pd+CN=a=b"),
    (`a\=b/a\3Db/"a=b/c+d"`, `/OU=a=b/OU=a=b/CN=a=b\/c\+d`),
    (`a\\/b\/c/\20`, `/OU=a\\/OU=b\/c/CN=\20`),
    (`""/#0c0161/\#1`, `/OU=/OU=#0c0161/CN=\#1`),
    ("example.org/a.b", "/OU=example.org/CN=a.b"),
  ])

  expect read_any_path(" 1.Ex-2.com/{short}") == read_full_path("/DC=com/DC=Ex-2/DC=1{path}")
}

test "a short path's bad level is refused, and shown as it was written" {
  (level, mistake) = each([
    ("", Mistake.empty_part),
    ("R+D", Mistake.no_equals),
    ("CN=a+b", Mistake.no_equals),
    ("a b=c", Mistake.bad_attribute),
    ("=", Mistake.bad_attribute),
    (`a "b/\2c"`, Mistake.stray_quote),
    ("#1 Team", Mistake.bad_encoding),
    (`\ff`, Mistake.not_utf8),
  ])

  for text in ["a.b/{level}/x+y", `a.b/\41/"/"/` + level, "a.b/x/  {level}  /y"] {
    expect read_any_path(text) fails Error(e) and e == Error { mistake, place: level }
  }
}

expect read_any_path(`a.b/CORP\pat`) fails Error { mistake: :bad_escape, place: `\pat` }
expect read_any_path(`a.b/"x/y`) fails Error { mistake: :unclosed_quote, .. }
expect read_any_path("a.b") fails Error { mistake: :no_slash, .. }

test "what doesn't start with a domain is refused as it is for a path" {
  start = each("a", ".a", "a.", "a..b", ".", "a.b ", "a. b", "é.b", `\61.b`, `"a".b`, "DC=a.b")
  expect read_any_path(start + each("/", "/x", `/\`)) fails Error { mistake: :not_a_path, .. }
}

test "only ASCII letters, digits and hyphens can be in a label" {
  allowed = "abcdefghijklmnopqrstuvwxyzABCDEFGHIJKLMNOPQRSTUVWXYZ0123456789-"
  for byte in 0..256 {
    expect (read_domain(concat(["a.", [u8(byte)]])) is not none) == allowed.bytes.has(u8(byte))
  }
}
