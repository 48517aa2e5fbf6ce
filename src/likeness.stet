// Says when two names mean the same entry, without regard to keys, and shows that their keys are
// equal exactly then. It also shows how keys sort. None of this is built into the program.
part of matching

pub proof fn same_exactly_when_alike(first: Name, second: Name) {
  require every component in first { has_keys(component) }
  require every component in second { has_keys(component) }

  claim is_same(first, second)
    == (first.size == second.size
      and every i in 0..first.size { components_match(first[i], second[i]) })

  prove every i in 0..min(first.size, second.size) {
    (key(first[i]) == key(second[i])) == components_match(first[i], second[i])
  } by {
    keys_tell_components_apart(first[i], second[i])
  }
}

// The order of the parts that a plus sign joins never changes which entry a name means.
pub proof fn order_of_parts_is_ignored(first: Name, second: Name) {
  require first.size == second.size
  require every i in 0..first.size { is_permutation(first[i], second[i]) }

  claim is_same(first, second)

  prove every i in 0..first.size { key(first[i]) == key(second[i]) } by {
    same_parts_same_key(first[i], second[i])
  }
}

proof fn same_parts_same_key(first: Component, second: Component) {
  require is_permutation(first, second)

  claim key(first) == key(second)

  same_members_sorted(key(first), key(second), (a, b) => a < b)
}

// This also says what `is_within` and `is_under` mean by equal keys.
pub proof fn keys_tell_components_apart(first: Component, second: Component) {
  require has_keys(first), has_keys(second)

  claim (key(first) == key(second)) == components_match(first, second)

  covering_is_inclusion(first, second)
  covering_is_inclusion(second, first)
  if components_match(first, second) {
    same_members_sorted(key(first), key(second), (a, b) => a < b)
  }
}

// This is false only where the program would crash, as it would if memory ran out.
spec fn has_keys(component: Component) -> Bool {
  every part in component { part_key(part) returns _ }
}

spec fn components_match(first: Component, second: Component) -> Bool {
  is_covered(first, second) and is_covered(second, first)
}

spec fn is_covered(component: Component, other: Component) -> Bool {
  every part in component { has_match(other, part) }
}

spec fn has_match(component: Component, part: Part) -> Bool {
  any each in component { parts_match(part, each) }
}

spec fn parts_match(first: Part, second: Part) -> Bool {
  opaque
  standard(first.attribute) == standard(second.attribute)
    and values_match(first.value, second.value)
}

// Text is compared as `fold` leaves it. Any other value matches only the same bytes.
spec fn values_match(first: Value, second: Value) -> Bool {
  match (text_of(first), text_of(second)) {
    (some(a), some(b)) => fold(a) == fold(b)
    else => first == second
  }
}

spec fn text_of(value: Value) -> Text? {
  match value {
    :text(text) => text
    :encoded(bytes) => ber.text_in(bytes)
  }
}

// A well-known attribute's number, or any other in lower case. The code goes the other way, from
// numbers to short names.
spec fn standard(attribute: Attribute) -> Str {
  spelling = names.without_oid_prefix(attribute).lower_ascii()
  match spelling {
    "cn" | "commonname" => "2.5.4.3"
    "sn" | "surname" => "2.5.4.4"
    "serialnumber" => "2.5.4.5"
    "c" | "countryname" => "2.5.4.6"
    "l" | "localityname" => "2.5.4.7"
    "s" | "st" | "stateorprovincename" => "2.5.4.8"
    "street" | "streetaddress" => "2.5.4.9"
    "o" | "organizationname" => "2.5.4.10"
    "ou" | "organizationalunitname" => "2.5.4.11"
    "t" | "title" => "2.5.4.12"
    "description" => "2.5.4.13"
    "businesscategory" => "2.5.4.15"
    "postalcode" => "2.5.4.17"
    "name" => "2.5.4.41"
    "gn" | "givenname" => "2.5.4.42"
    "initials" => "2.5.4.43"
    "generation" | "generationqualifier" => "2.5.4.44"
    "dnq" | "dnqualifier" => "2.5.4.46"
    "pseudonym" => "2.5.4.65"
    "organizationidentifier" => "2.5.4.97"
    "uid" | "userid" => "0.9.2342.19200300.100.1.1"
    "mail" | "rfc822mailbox" => "0.9.2342.19200300.100.1.3"
    "dc" | "domaincomponent" => "0.9.2342.19200300.100.1.25"
    "e" | "email" | "emailaddress" => "1.2.840.113549.1.9.1"
    else => spelling
  }
}

proof fn covering_is_inclusion(component: Component, other: Component) {
  require has_keys(component), has_keys(other)

  claim is_covered(component, other) == every part in component {
    any each in other { part_key(part) == part_key(each) }
  }

  prove every part in component {
    every each in other {
      parts_match(part, each) == (part_key(part) == part_key(each))
    }
  } by {
    keys_tell_parts_apart(part, each)
  }
}

proof fn keys_tell_parts_apart(first: Part, second: Part) {
  claim (part_key(first) == part_key(second)) == parts_match(first, second)

  attribute_keys_agree(first.attribute, second.attribute)
  value_keys_agree(first.value, second.value)
  splits_one_way(
    attribute_key(first.attribute),
    value_key(first.value),
    attribute_key(second.attribute),
    value_key(second.value),
  )
}

proof fn attribute_keys_agree(first: Attribute, second: Attribute) {
  claim (attribute_key(first) == attribute_key(second)) == (standard(first) == standard(second))
}

proof fn value_keys_agree(first: Value, second: Value) {
  claim (value_key(first) == value_key(second)) == values_match(first, second)
}

// A part's key splits at its first space, since no attribute has one.
proof fn splits_one_way(attribute: [u8], value: [u8], other_attribute: [u8], other_value: [u8]) {
  require every byte in attribute + other_attribute { byte != ' ' }

  claim (attribute + [' '] + value == other_attribute + [' '] + other_value)
    == (attribute == other_attribute and value == other_value)
}

// Keys put the parts of a component, and the siblings of a tree, in order.
pub proof fn keys_sort_by_attribute_then_value(first: Part, second: Part) {
  claim (part_key(first) < part_key(second))
    == if is_same_attribute(first.attribute, second.attribute) {
      value_key(first.value) < value_key(second.value)
    } else {
      attribute_key(first.attribute) < attribute_key(second.attribute)
    }

  space_sorts_first(
    attribute_key(first.attribute),
    value_key(first.value),
    attribute_key(second.attribute),
    value_key(second.value),
  )
}

proof fn space_sorts_first(attribute: [u8], value: [u8], other_attribute: [u8], other_value: [u8]) {
  require every byte in attribute + other_attribute { byte > ' ' }

  spec joined = attribute + [' '] + value
  spec other = other_attribute + [' '] + other_value
  claim joined.less(other)
    == if attribute == other_attribute {
      value.less(other_value)
    } else {
      attribute.less(other_attribute)
    }

  spec shorter = min(attribute.size, other_attribute.size)
  if attribute == other_attribute {
    // The values decide.
    less_past(joined, other, shorter + 1)
  } else if attribute[..shorter] == other_attribute[..shorter] {
    // The shorter attribute's space meets a byte of the longer one.
    less_past(attribute, other_attribute, shorter)
    less_past(joined, other, shorter)
  } else {
    less_before(attribute, other_attribute, shorter)
    less_before(joined, other, shorter)
  }
}
