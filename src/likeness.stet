// Says when two names mean the same entry, without regard to keys, and shows that their keys are
// equal exactly then. None of this is built into the program.
part of matching

pub proof fn same_exactly_when_alike(first: Name, second: Name) {
  claim is_same(first, second)
    == (first.size == second.size
      and every i in 0..first.size { components_match(first[i], second[i]) })

  prove every i in 0..min(first.size, second.size) {
    (key(first[i]) == key(second[i])) == components_match(first[i], second[i])
  } by {
    keys_tell_components_apart(first[i], second[i])
  }
}

// This also says what `is_within` and `is_under` mean by equal keys.
pub proof fn keys_tell_components_apart(first: Component, second: Component) {
  claim (key(first) == key(second)) == components_match(first, second)

  prove every a in first {
    every b in second { (part_key(a) == part_key(b)) == parts_match(a, b) }
  } by {
    keys_tell_parts_apart(a, b)
  }

  if components_match(first, second) {
    same_members_sorted(key(first), key(second), (a, b) => a < b)
  }
}

// Each part of either one matches a part of the other.
spec fn components_match(first: Component, second: Component) -> Bool {
  (every a in first {
    any b in second { parts_match(a, b) }
  })
    and every b in second {
      any a in first { parts_match(a, b) }
    }
}

spec fn parts_match(first: Part, second: Part) -> Bool {
  standard(first.attribute) == standard(second.attribute)
    and values_match(first.value, second.value)
}

// Text is compared as `fold` leaves it. Any other value matches only the same bytes.
spec fn values_match(first: Value, second: Value) -> Bool {
  match (text_of(first), text_of(second)) {
    (some(a), some(b)) => fold(a) == fold(b)
    else => first == second
  }
}

spec fn text_of(value: Value) -> Text? {
  match value {
    :text(text) => text
    :encoded(bytes) => ber.text_in(bytes)
  }
}

// A well-known attribute's number, or any other in lower case. The code goes the other way, from
// numbers to short names.
spec fn standard(attribute: Attribute) -> Str {
  spelling = names.without_oid_prefix(attribute).lower_ascii()
  match spelling {
    "cn" | "commonname" => "2.5.4.3"
    "sn" | "surname" => "2.5.4.4"
    "serialnumber" => "2.5.4.5"
    "c" | "countryname" => "2.5.4.6"
    "l" | "localityname" => "2.5.4.7"
    "s" | "st" | "stateorprovincename" => "2.5.4.8"
    "street" | "streetaddress" => "2.5.4.9"
    "o" | "organizationname" => "2.5.4.10"
    "ou" | "organizationalunitname" => "2.5.4.11"
    "gn" | "givenname" => "2.5.4.42"
    "uid" | "userid" => "0.9.2342.19200300.100.1.1"
    "dc" | "domaincomponent" => "0.9.2342.19200300.100.1.25"
    "e" | "email" | "emailaddress" => "1.2.840.113549.1.9.1"
    else => spelling
  }
}

proof fn keys_tell_parts_apart(first: Part, second: Part) {
  claim (part_key(first) == part_key(second)) == parts_match(first, second)

  attribute_keys_agree(first.attribute, second.attribute)
  value_keys_agree(first.value, second.value)
  splits_one_way(
    attribute_key(first.attribute),
    value_key(first.value),
    attribute_key(second.attribute),
    value_key(second.value),
  )
}

proof fn attribute_keys_agree(first: Attribute, second: Attribute) {
  claim (attribute_key(first) == attribute_key(second)) == (standard(first) == standard(second))
}

proof fn value_keys_agree(first: Value, second: Value) {
  claim (value_key(first) == value_key(second)) == values_match(first, second)
}

// The value's key starts at the first = or #.
proof fn splits_one_way(attribute: [u8], value: [u8], other_attribute: [u8], other_value: [u8]) {
  require every byte in attribute + other_attribute { byte is not '=' | '#' }
  require value.first() is some('=' | '#'), other_value.first() is some('=' | '#')

  claim (attribute + value == other_attribute + other_value)
    == (attribute == other_attribute and value == other_value)

  prove (attribute + value)[attribute.size] == value[0]
  prove (other_attribute + other_value)[other_attribute.size] == other_value[0]
}
