// The form that Active Directory's consoles show, such as `example.com/Sales/Doe, Pat`, and the
// name that it stands for.
import ./matching
import ./names { Attribute, Component, Name, Part, Value }

pub data ShortPath { domain: Domain, levels: List<Level> }

// The labels are in the order in which they're written, so the outermost is last.
pub type Domain = List<Label> where it.size >= 2
pub type Label = Text where it.size > 0 and it.bytes.all(is_in_label)

fn is_in_label(byte: u8) -> Bool { byte.is_letter() or byte.is_digit() or byte == '-' }

// A level is either just a value, whose place implies its attribute, or a whole component.
pub type Level = implied(Value) | explicit(Component)

fn implied_attribute(is_last: Bool) -> Attribute {
  if is_last { "CN" } else { "OU" }
}

pub fn ShortPath.name(self) -> Name {
  claim result.size == @domain.size + @levels.size
  claim every i in 0..@domain.size {
    result[@domain.size - 1 - i] == [Part { attribute: "DC", value: :text(@domain[i]) }]
  }

  claim every i in 0..@levels.size {
    result[@domain.size + i] == match @levels[i] {
      :explicit(component) => component
      :implied(value) if i < @levels.size - 1 => [Part { attribute: "OU", value }]
      :implied(value) => [Part { attribute: "CN", value }]
    }
  }

  outer = @domain.reversed().map(label => component_of("DC", :text(label)))
  outer + List<Component>.filled_by(@levels.size, at => match @levels[at] {
    :implied(value) => component_of(implied_attribute(at == @levels.size - 1), value)
    :explicit(component) => component
  })
}

fn component_of(attribute: Attribute, value: Value) -> Component { [Part { attribute, value }] }

// Returns none if the name has no domain.
pub fn shorten(name: Name) -> ShortPath? {
  claim (result is not none)
    == (name.size >= 2 and label_in(name[0]) is not none and label_in(name[1]) is not none)
  claim if result is some(path) { is_respelling(path.name(), name) }
  claim if result is some(path) {
    every level in path.levels { is_writable(level) }
  }

  var labels = List<Label>()
  for component in name { labels.push(label_in(component) else break) }

  inner = name[labels.size..]
  ShortPath {
    domain: try Domain.of(labels.reversed()),
    levels: List<Level>.filled_by(inner.size, at => level_of(inner[at], at == inner.size - 1)),
  }
}

fn label_in(component: Component) -> Label? {
  some(:text(text)) = only_value(component, "DC") else return none
  Label.of(text)
}

// The attribute stays wherever the value alone would be refused, or read as something else.
fn level_of(component: Component, is_last: Bool) -> Level {
  match only_value(component, implied_attribute(is_last)) {
    some(value) if can_stand_alone(value) => :implied(value)
    else => :explicit(component)
  }
}

fn can_stand_alone(value: Value) -> Bool {
  match value {
    :text(text) => not text.is_empty() and not text.has('=')
    :encoded(_) => true
  }
}

// The level isn't empty, and a value can't be taken for a component.
pub spec fn is_writable(level: Level) -> Bool {
  if level is :implied(:text(text)) { text.size > 0 and not text.bytes.has('=') }
}

// The names have the same levels, parts and values, and differ at most in how attributes are
// spelled.
pub spec fn is_respelling(first: Name, second: Name) -> Bool {
  first.size == second.size and every i in 0..first.size { has_same_parts(first[i], second[i]) }
}

spec fn has_same_parts(first: Component, second: Component) -> Bool {
  first == second
    or (first.size == 1
      and second.size == 1
      and first[0].value == second[0].value
      and matching.is_same_attribute(second[0].attribute, first[0].attribute))
}

// Returns the value, if the component is just one part with this attribute.
fn only_value(component: Component, attribute: Attribute) -> Value? {
  [part] = component else return none
  if matching.is_same_attribute(part.attribute, attribute) { part.value } else { none }
}
