// The form that Active Directory's consoles show, such as `example.com/Sales/Doe, Pat`, and the
// name that it stands for.
import ./names { Attribute, Component, Name, Part, Value }

pub data ShortPath { domain: Domain, levels: List<Level> }

// The labels are in the order in which they're written, so the outermost is last.
pub type Domain = List<Label> where it.size >= 2
pub type Label = Text where it.size > 0 and it.bytes.all(is_in_label)

fn is_in_label(byte: u8) -> Bool { byte.is_letter() or byte.is_digit() or byte == '-' }

// A level is either just a value, whose place implies its attribute, or a whole component.
pub type Level = implied(Value) | explicit(Component)

fn implied_attribute(is_last: Bool) -> Attribute {
  if is_last { "CN" } else { "OU" }
}

pub fn ShortPath.name(self) -> Name {
  outer = @domain.reversed().map(label => component_of("DC", :text(label)))
  outer + List<Component>.filled_by(@levels.size, at => match @levels[at] {
    :implied(value) => component_of(implied_attribute(at == @levels.size - 1), value)
    :explicit(component) => component
  })
}

fn component_of(attribute: Attribute, value: Value) -> Component { [Part { attribute, value }] }
