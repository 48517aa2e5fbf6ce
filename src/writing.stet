// Writes a name as RFC 4514 gives it, or as a path. Attributes, values and the order of parts stay
// as they are.
import codec
import ./names { Component, Name, Notation, Part, Value }
import ./symbols { Symbol }

pub fn write_name(name: Name) -> Text { to_text(join_components(name.reversed(), :distinguished)) }

pub fn write_path(name: Name) -> Text { to_text([:bare('/')] + join_components(name, :path)) }

pub fn write_path_component(component: Component) -> Text {
  to_text(component_symbols(component, :path))
}

pub fn write_path_value(value: Value) -> Text { to_text(value_symbols(value, :path)) }

fn join_components(components: [Component], notation: Notation) -> List<Symbol> {
  join(components.map(component => component_symbols(component, notation)), notation.separator)
}

fn component_symbols(component: Component, notation: Notation) -> List<Symbol> {
  join(component.map(part => part_symbols(part, notation)), '+')
}

fn part_symbols(part: Part, notation: Notation) -> List<Symbol> {
  bare(part.attribute) + [:bare('=')] + value_symbols(part.value, notation)
}

fn value_symbols(value: Value, notation: Notation) -> List<Symbol> {
  match value {
    :encoded(bytes) => [:bare('#')] + bare(codec.hex(bytes))
    :text(text) => List<Symbol>.filled_by(text.size, at => {
      if needs_escape(text, at, notation) { :escaped(text[at]) } else { :bare(text[at]) }
    })
  }
}

fn needs_escape(value: [u8], at: Int, notation: Notation) -> Bool {
  match value[at] {
    '#' => at == 0
    ' ' => at == 0 or at == value.size - 1
    byte => notation.reserves(byte) or symbols.is_hidden_at(value, at)
  }
}

fn bare(bytes: [u8]) -> List<Symbol> { bytes.map(byte => Symbol.bare(byte)) }

fn join(pieces: [List<Symbol>], separator: u8) -> List<Symbol> {
  pieces.join([Symbol.bare(separator)])
}

fn to_text(written: [Symbol]) -> Text {
  symbols.write(written).into_text() else panic("a character is escaped whole or not at all")
}
