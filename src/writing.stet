// Writes a name as RFC 4514 gives it. Attributes, values and the order of parts stay as they are.
import codec
import ./names { Component, Name, Part, Value }
import ./symbols { Symbol }

pub fn write_name(name: Name) -> Text { to_text(join(name.reversed().map(component_symbols), ',')) }

fn component_symbols(component: Component) -> List<Symbol> {
  join(component.map(part_symbols), '+')
}

fn part_symbols(part: Part) -> List<Symbol> {
  bare(part.attribute) + [:bare('=')] + value_symbols(part.value)
}

fn value_symbols(value: Value) -> List<Symbol> {
  match value {
    :encoded(bytes) => [:bare('#')] + bare(codec.hex(bytes))
    :text(text) => List<Symbol>.filled_by(text.size, at => {
      if needs_escape(text, at) { :escaped(text[at]) } else { :bare(text[at]) }
    })
  }
}

fn needs_escape(value: [u8], at: Int) -> Bool {
  match value[at] {
    '\\' | '"' | '+' | ',' | ';' | '<' | '>' | 0 => true
    '#' => at == 0
    ' ' => at == 0 or at == value.size - 1
    else => symbols.is_hidden_at(value, at)
  }
}

fn bare(bytes: [u8]) -> List<Symbol> { bytes.map(byte => Symbol.bare(byte)) }

fn join(pieces: [List<Symbol>], separator: u8) -> List<Symbol> {
  pieces.join([Symbol.bare(separator)])
}

fn to_text(written: [Symbol]) -> Text {
  symbols.write(written).into_text() else panic("a character is escaped whole or not at all")
}
