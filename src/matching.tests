import ./reading { read_name }

fn same(first: Str, second: Str) -> Bool { is_same(read_name(first), read_name(second)) }

fn under(name: Str, container: Str) -> Bool { is_under(read_name(name), read_name(container)) }

test "escapes, case, spaces and an attribute's other names don't matter" {
  expect same(
    `CN=Doe\, Pat,OU=Sales`,
    each(
      `cn = "DOE,   PAT" , ou = sales`,
      `commonName=\20Doe\2c\09Pat\20,organizationalUnitName=Sales`,
      `2.5.4.3=Doe\, Pat,OID.2.5.4.11=Sales`,
      "/OU=Sales/CN=Doe,\u{a0}P\u{200b}at",
    ),
  )
}

expect same("CN=Zoë", each("CN=ZOË", "CN=Zoe\u{308}", `CN=Zo\C3\AB`, "CN=Ｚoë"))
expect same("L=Straße", "L=STRASSE")

// These need the second round of folding, and the accents put in order before the first.
expect same("CN=㎒", "CN=mhz")
expect same("CN=\u{1fb4}", "CN=α\u{345}\u{301}")

// An accent that stands alone, as many people type for an apostrophe, has no space in it.
expect not same("CN=Jan van ´t Hof", "CN=Jan van´t Hof")

// Rich text leaves U+FFFC behind where it had a picture.
expect same("CN=Pat", each("CN=Pat\u{fffc}", "CN=P\u{1806}at"))

// The Hangul and Khmer fillers are ignored too, although RFC 4518 keeps them.
expect fold("a{each("\u{115f}", "\u{1160}", "\u{17b4}", "\u{17b5}", "\u{3164}", "\u{ffa0}")}b")
  == "ab"

// These ranges are those of RFC 4518, section 2.2.
test "whatever the RFC maps to nothing is ignored" {
  (first, last) = each([
    (0x00, 0x08),
    (0x0e, 0x1f),
    (0x7f, 0x84),
    (0x86, 0x9f),
    (0xad, 0xad),
    (0x34f, 0x34f),
    (0x6dd, 0x6dd),
    (0x70f, 0x70f),
    (0x1806, 0x1806),
    (0x180b, 0x180e),
    (0x200b, 0x200f),
    (0x202a, 0x202e),
    (0x2060, 0x2063),
    (0x206a, 0x206f),
    (0xfe00, 0xfe0f),
    (0xfeff, 0xfeff),
    (0xfff9, 0xfffc),
    (0x1d173, 0x1d17a),
    (0xe0001, 0xe0001),
    (0xe0020, 0xe007f),
  ])

  for c in chars_in(u32(first), u32(last + 1)) { expect fold("{c}a{c}b{c}") == "ab" }
}

test "whatever matching ignores is printed as an escape" {
  for c in chars_in(0, 0xd800) + chars_in(0xe000, 0x2_0000) + chars_in(0xe_0000, 0xe_1000) {
    if c != ' ' and fold("{c}").is_empty() { expect symbols.visible("{c}").starts_with(`\`) }
  }
}

test "every kind of space counts as one plain space" {
  for c in chars_in(0, 0x3001).filter(c => c.is_space()) { expect fold("{c}a{c}{c}b{c}") == "a b" }
}

test "a single space between visible characters always counts, and further ones never do" {
  for c in chars_in(0x21, 0x3400) + chars_in(0xf900, 0x1_0000) {
    if c.is_space() or is_invisible(c) { continue }

    // RFC 4518's case folding turns this one character into a real space and an iota.
    expect (fold("a{c}b") == fold("a {c}b")) == (c == '\u{37a}')
    expect fold("a{c}b") != fold("a{c} b")
    expect fold("a{c} b") == fold(" a{c}   b ")

    // A combining mark would take the last space as the thing that it's drawn on.
    if unicode.category(unicode.nfkd("{c}").char_list()[0]).label.starts_with("M") { continue }
    expect fold("a {c}b") == fold("a   {c}b")
    expect fold("{c}b") == fold("  {c}b")
  }
}

fn chars_in(first: u32, end: u32) -> List<Char> {
  List.filled_by(end - first, at => Char.of(u32(first + at)) else panic("not a character"))
}

// The proof of `fold` only covers ASCII.
test "different letters of other alphabets never match" {
  accented = "àáâãäåæçèéêëìíîïðñòóôõöøùúûüýþÿ".char_list()
  letters = "aceinouy".char_list()
    + accented
    + "αβγδεζηθικλμνξοπρστυφχψω".char_list()
    + chars_in(0x430, 0x460)    // Cyrillic
    + chars_in(0x5d0, 0x5eb)    // Hebrew
    + chars_in(0x3041, 0x3097)  // Hiragana
    + chars_in(0x4e00, 0x5000)  // Han
    + chars_in(0xac00, 0xae00)  // Hangul

  expect Set.of(letters.map(c => fold("{c}"))).size == letters.size
}

expect not same(
  "CN=Zoe Doe,OU=a",
  each(
    "CN=Zoë Doe,OU=a",
    "CN=ZoeDoe,OU=a",
    "UID=Zoe Doe,OU=a",
    "OU=a,CN=Zoe Doe",
    "CN=Zoe Doe+OU=a",
    `CN=Zoe Doe\,OU=a`,
    "CN=Zoe Doe",
    "OU=a",
  ),
)

expect same(
  "CN=a+UID=b+CN=c",
  each("UID=b+CN=c+CN=a", "userid=B+cn=A+CN=C", "CN=c+CN=a+UID=b+CN=A"),
)

expect not same("CN=a+UID=b", each("CN=b+UID=a", "CN=a", `CN=a\+UID=b`))

expect same("CN=pat", each("CN=#0C03506174", "2.5.4.3=#1303504154"))

// Java wrote the first name, and OpenSSL the second, for one certificate's subject.
expect same("2.5.4.4=#1403446fe9", `SN=Do\C3\A9`)

test "one subject is the same in each form that Java and OpenSSL print" {
  expect same(
    "mail=a@b,name=n,postalCode=1,businessCategory=b,description=d,pseudonym=p,"
      + "dnQualifier=q,generationQualifier=Jr,initials=PD,title=R&D,organizationIdentifier=o",
    each(
      "rfc822Mailbox=a@b,name=n,postalCode=1,businessCategory=b,description=d,pseudonym=p,"
        + "dnQualifier=q,generationQualifier=Jr,initials=PD,title=R&D,organizationIdentifier=o",
      "0.9.2342.19200300.100.1.3=#1603614062,2.5.4.41=#13016e,2.5.4.17=#130131,2.5.4.15=#130162,"
        + "2.5.4.13=#130164,2.5.4.65=#130170,2.5.4.46=#130171,2.5.4.44=#13024a72,"
        + "2.5.4.43=#13025044,2.5.4.12=#1403522644,2.5.4.97=#13016f",
      "OID.0.9.2342.19200300.100.1.3=a@b, OID.2.5.4.41=n, OID.2.5.4.17=1, OID.2.5.4.15=b, "
        + "OID.2.5.4.13=d, OID.2.5.4.65=p, DNQ=q, GENERATION=Jr, INITIALS=PD, T=R&D, OID.2.5.4.97=o",
    ),
  )
}

// These are two attributes, with different numbers.
expect not same("mail=a@b", "emailAddress=a@b")

// No schema is read, so an attribute outside the list has one name, and the usual matching.
expect not same("employeeNumber=7", "2.16.840.1.113730.3.1.3=7")
expect same("homeDirectory=Pat  Doe", "HOMEDIRECTORY=pat doe")

// An encoded value isn't the text of its digits.
expect same("CN=#04014A", "cn=#04014a")
expect not same("CN=#04014A", each(`CN=\#04014A`, "CN=04014A", "CN=#04016A"))

expect under(`CN=Doe\, Pat,ou=SALES,DC=com`, each("OU=Sales,DC=com", "DC=com"))
expect under(`CN=a\\,OU=Sales`, "OU=Sales")
expect under("CN=a,L=x+OU=Sales", "OU=Sales+L=x")

test "ending with the same text doesn't put an entry under a container" {
  name = each(
    `CN=a\,OU=Sales,DC=com`,
    `CN=b,CN=a\2COU=Sales,DC=com`,
    `CN="a,OU=Sales",DC=com`,
    "CN=b,CN=a+OU=Sales,DC=com",
    "CN=a,XOU=Sales,DC=com",
    "CN=a,OU=Sales,DC=com,DC=org",
    "OU=Sales,DC=com",
    "DC=com",
  )

  expect not under(name, "OU=Sales,DC=com")
}
