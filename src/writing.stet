// Writes a name as RFC 4514 gives it, or as a path. Attributes, values and the order of parts stay
// as they are.
import codec
import ./names { Component, Name, Notation, Part, Value }
import ./short_paths { Level, ShortPath }
import ./spelling
import ./symbols { Symbol }

pub fn write_name(name: Name) -> Text {
  claim symbols.decoded(result) is some(written) and spelling.spells_name(written, name)
  claim not result.has('\t')

  to_text(join_components(name.reversed(), :distinguished))
}

pub fn write_path(name: Name) -> Text {
  claim symbols.decoded(result) is some(written) and spelling.spells_name(written, name)
  claim not result.has('\t')

  to_text([:bare('/')] + join_components(name, :path))
}

// A name without a domain gets its usual path.
pub fn write_shortened(name: Name) -> Text {
  if short_paths.shorten(name) is some(path) { write_short_path(path) } else { write_path(name) }
}

fn write_short_path(path: ShortPath) -> Text {
  "{path.domain.join(".")}/{to_text(join_levels(path.levels))}"
}

fn join_levels(levels: [Level]) -> List<Symbol> {
  if levels.is_empty() { [] } else { join(levels.map(level_symbols), '/') }
}

fn level_symbols(level: Level) -> List<Symbol> {
  match level {
    :implied(value) => value_symbols(value, :path)
    :explicit(component) => component_symbols(component, :path)
  }
}

pub fn write_path_component(component: Component) -> Text {
  to_text(component_symbols(component, :path))
}

pub fn write_path_value(value: Value) -> Text { to_text(value_symbols(value, :path)) }

fn join_components(components: [Component], notation: Notation) -> List<Symbol> {
  require components.size > 0
  claim spelling.spells_components(result, components, notation), spelling.is_piece(result)
  claim not result.has(:bare('\t'))

  join(components.map(component => component_symbols(component, notation)), notation.separator)
}

fn component_symbols(component: Component, notation: Notation) -> List<Symbol> {
  claim spelling.spells_component(result, component, notation), spelling.is_piece(result)
  claim not result.has(:bare(notation.separator)), not result.has(:bare('\t'))

  join(component.map(part => part_symbols(part, notation)), '+')
}

fn part_symbols(part: Part, notation: Notation) -> List<Symbol> {
  claim spelling.spells_part(result, part, notation), spelling.is_piece(result)
  claim not result.has(:bare(notation.separator)), not result.has(:bare('+'))
  claim not result.has(:bare('\t'))

  bare(part.attribute) + [:bare('=')] + value_symbols(part.value, notation)
}

fn value_symbols(value: Value, notation: Notation) -> List<Symbol> {
  claim spelling.spells_value(result, value, notation)
  claim not result.has(:bare('\t'))

  match value {
    :encoded(bytes) => [:bare('#')] + bare(codec.hex(bytes))
    :text(text) => List<Symbol>.filled_by(text.size, at => {
      if needs_escape(text, at, notation) { :escaped(text[at]) } else { :bare(text[at]) }
    })
  }
}

fn needs_escape(value: [u8], at: Int, notation: Notation) -> Bool {
  match value[at] {
    '#' => at == 0
    ' ' => at == 0 or at == value.size - 1
    byte => notation.reserves(byte) or symbols.is_hidden_at(value, at)
  }
}

fn bare(bytes: [u8]) -> List<Symbol> { bytes.map(byte => Symbol.bare(byte)) }

fn join(pieces: [List<Symbol>], separator: u8) -> List<Symbol> {
  require pieces.size > 0
  claim if every piece in pieces { not piece.has(:bare(separator)) } {
    spelling.pieces(result, separator) == pieces
  }

  claim if every piece in pieces { spelling.is_piece(piece) } and separator is ',' | '/' | '+' {
    spelling.is_piece(result)
  }

  claim every symbol in result {
    symbol == :bare(separator) or any piece in pieces { piece.has(symbol) }
  }

  var joined = copy pieces[0]
  for at in 1..pieces.size {
    // Splitting what's been joined so far gives back the pieces that went into it.
    invariant if every piece in pieces { not piece.has(:bare(separator)) } {
      spelling.pieces(joined, separator) == pieces[..at]
    }

    proof if not pieces[at].has(:bare(separator)) {
      spelling.splits_at_separator(joined, separator, pieces[at])
    }

    joined.push(:bare(separator))
    joined.extend(pieces[at])
  }

  joined
}

fn to_text(written: [Symbol]) -> Text {
  claim if every symbol in written { symbols.is_writable(symbol) } {
    symbols.decoded(result) == some(written)
  }

  symbols.write(written).into_text() else panic("a character is escaped whole or not at all")
}
