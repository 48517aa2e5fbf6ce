// Decides which differently written names mean the same entry, and which lie under another.
part likeness

import codec
import unicode
import ./ber
import ./names { Attribute, Component, Name, Part, Value }
import ./symbols { is_invisible }

// Two components name the same level exactly when their keys are equal. Keys also put siblings in
// order. The proofs about them are in likeness.stet.
pub type Key = List<Text>

// The keys of a name's components. Two names mean the same entry exactly when these are equal.
pub type Identity = List<Key>

pub fn identity(name: Name) -> Identity {
  claim result == keys_of(name)

  name.map(key)
}

// The identity, for claims that can't suppose that there's memory to work it out.
pub spec fn keys_of(name: [Component]) -> [Key] { name.map(key) }

pub fn is_same(first: Name, second: Name) -> Bool { identity(first) == identity(second) }

// Returns true if `name` is the container itself, or lies under it at any depth.
pub fn is_within(name: Name, container: Name) -> Bool {
  // Each of the container's levels matches a whole component, at the same depth.
  claim result
    == (name.size >= container.size
      and every i in 0..container.size { key(name[i]) == key(container[i]) })

  name.size >= container.size and name[..container.size].map(key) == identity(container)
}

// An entry doesn't lie under itself.
pub fn is_under(name: Name, container: Name) -> Bool {
  claim result
    == (name.size > container.size
      and every i in 0..container.size { key(name[i]) == key(container[i]) })

  name.size > container.size and is_within(name, container)
}

// A component is a set of parts, so neither their order nor a repeat matters.
pub fn key(component: Component) -> Key {
  claim every part in component { result.has(part_key(part)) }
  claim every each in result { component.any(part => part_key(part) == each) }
  claim result.strictly_sorted((a, b) => a < b)

  var keys = component.map(part_key)
  keys.sort()
  keys.dedup()
  keys
}

// The key of `commonName=Pat` is `cn =pat`. A space sorts before anything in an attribute. So the
// key can't be taken apart in two ways, and an attribute comes before any longer one that begins
// with it.
fn part_key(part: Part) -> Text { attribute_key(part.attribute) + " " + value_key(part.value) }

pub fn is_same_attribute(first: Attribute, second: Attribute) -> Bool {
  attribute_key(first) == attribute_key(second)
}

fn attribute_key(attribute: Attribute) -> Text {
  spelling = names.without_oid_prefix(attribute).lower_ascii()
  short_name(spelling) else spelling
}

// The other names of the attributes that RFC 4514 lists, and of those common in certificates.
table short_name(spelling: Str) -> Str? {
  "commonname" or "2.5.4.3"                 => "cn"
  "surname" or "2.5.4.4"                    => "sn"
  "2.5.4.5"                                 => "serialnumber"
  "countryname" or "2.5.4.6"                => "c"
  "localityname" or "2.5.4.7"               => "l"
  "stateorprovincename" or "s" or "2.5.4.8" => "st"
  "streetaddress" or "2.5.4.9"              => "street"
  "organizationname" or "2.5.4.10"          => "o"
  "organizationalunitname" or "2.5.4.11"    => "ou"
  "t" or "2.5.4.12"                         => "title"
  "2.5.4.13"                                => "description"
  "2.5.4.15"                                => "businesscategory"
  "2.5.4.17"                                => "postalcode"
  "2.5.4.41"                                => "name"
  "gn" or "2.5.4.42"                        => "givenname"
  "2.5.4.43"                                => "initials"
  "generation" or "2.5.4.44"                => "generationqualifier"
  "dnq" or "2.5.4.46"                       => "dnqualifier"
  "2.5.4.65"                                => "pseudonym"
  "2.5.4.97"                                => "organizationidentifier"
  "userid" or "0.9.2342.19200300.100.1.1"   => "uid"
  "rfc822mailbox" or "0.9.2342.19200300.100.1.3" => "mail"
  "domaincomponent" or "0.9.2342.19200300.100.1.25" => "dc"
  "e" or "email" or "1.2.840.113549.1.9.1"  => "emailaddress"
  else                                      => none
}

// The first character keeps a binary value from matching any text. It also puts binary values
// first, since `#` sorts before `=`.
fn value_key(value: Value) -> Text {
  match value {
    :text(text) => "={fold(text)}"
    :encoded(bytes) if ber.text_in(bytes) is some(text) => "={fold(text)}"
    :encoded(bytes) => "#{codec.hex(bytes)}"
  }
}

// Prepares text as RFC 4518 does for a match that ignores case. The nested calls are Unicode's
// compatibility caseless match, in which each step can expose more for the next.
fn fold(text: Str) -> Text {
  // In printable ASCII, only case and extra spaces are lost.
  claim if is_printable_ascii(text) { result == text.lower_ascii().word_list().join(" ") }

  kept = significant(text)
  folded = decompose(fold_case(decompose(fold_case(unicode.nfd(kept)))))
  protect_lone_accents(folded).words().list().join(" ")
}

// An accent that stands alone, such as ´, decomposes to a space and a combining mark. That space
// doesn't separate words, so it's made a no-break space, which decomposed text never has.
fn protect_lone_accents(text: Str) -> Text {
  claim if is_printable_ascii(text) { result == text }

  if text.is_ascii() { return text }

  var protected = ""
  for c in text.chars {
    if protected.ends_with(" ") and is_mark(c) {
      protected.truncate(protected.size - 1)
      protected.push_char('\u{a0}')
    }

    protected.push_char(c)
  }

  protected
}

fn is_mark(c: Char) -> Bool {
  unicode.category(c) is :nonspacing_mark | :spacing_mark | :enclosing_mark
}

spec fn is_printable_ascii(text: [u8]) -> Bool {
  every byte in text { ' ' <= byte <= '~' }
}

// These two are here for their claims, which are quicker to prove one at a time.
fn decompose(text: Str) -> Text {
  claim if is_printable_ascii(text) { result == text }

  unicode.nfkd(text)
}

fn fold_case(text: Str) -> Text {
  claim if is_printable_ascii(text) { result == text.lower_ascii() }

  unicode.fold_full(text)
}

// Drops what's invisible, and turns every kind of space into a plain one. A tab or a line break is
// a control character too, but it counts as a space.
fn significant(text: Str) -> Text {
  claim if is_printable_ascii(text) { result == text }

  var kept = ""
  for c in text.chars {
    invariant if is_printable_ascii(text) { kept + _rest == text }

    if c.is_space() { kept.push(' ') } else if not is_invisible(c) { kept.push_char(c) }
  }

  kept
}
