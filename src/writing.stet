// Writes a name as RFC 4514 gives it, or as a path. Attributes, values and the order of parts stay
// as they are.
import codec
import ./grammar
import ./names { Component, Name, Notation, Part, Value }
import ./short_paths { Domain, Level, ShortPath }
import ./spelling
import ./symbols { Symbol }

pub fn write_name(name: Name) -> Text {
  claim symbols.decoded(result) is some(written) and spelling.spells_name(written, name)
  claim not result.has('\t')

  to_text(join_components(name.reversed(), :distinguished))
}

pub fn write_path(name: Name) -> Text {
  claim symbols.decoded(result) is some(written) and spelling.spells_name(written, name)
  claim not result.has('\t')

  to_text([:bare('/')] + join_components(name, :path))
}

// A name without a domain gets its usual path.
pub fn write_shortened(name: Name) -> Text {
  claim if short_paths.shorten(name) is some(path) {
    grammar.means_short(result, path)
  } else {
    result == write_path(name)
  }

  claim not result.has('\t')

  if short_paths.shorten(name) is some(path) { write_short_path(path) } else { write_path(name) }
}

fn write_short_path(path: ShortPath) -> Text {
  proved require every level in path.levels { short_paths.is_writable(level) }
  claim grammar.means_short(result, path)
  claim not result.has('\t')

  (domain, levels) = (write_domain(path.domain), to_text(join_levels(path.levels)))
  "{domain}/{levels}"
}

fn write_domain(domain: Domain) -> Text {
  claim grammar.means_domain(result, domain)
  claim every byte in result.bytes { byte is not '/' | ' ' | '\t' }

  proof labels_split_again(domain.map(label => label.bytes))
  domain.join(".")
}

proof fn labels_split_again(labels: [[u8]]) {
  require labels.size > 0
  require every label in labels {
    every byte in label { byte is not '.' | '/' | ' ' | '\t' }
  }

  decreases labels.size

  claim labels.join(".").parts('.') == labels
  claim every byte in labels.join(".") { byte is not '/' | ' ' | '\t' }

  last = labels.size - 1
  if last > 0 { labels_split_again(labels[..last]) }
}

fn join_levels(levels: [Level]) -> List<Symbol> {
  proved require every level in levels { short_paths.is_writable(level) }
  claim grammar.means_levels(result, levels), not result.has(:bare('\t'))
  claim every symbol in result { symbols.is_writable(symbol) }

  if levels.is_empty() { [] } else { join(levels.map(level => level_symbols(level)), '/') }
}

fn level_symbols(level: Level) -> List<Symbol> {
  proved require short_paths.is_writable(level)
  claim grammar.means_level(result, level), spelling.is_piece(result)
  claim not result.has(:bare('/')), not result.has(:bare('\t'))

  match level {
    :implied(value) => value_symbols(value, :path)
    :explicit(component) => {
      written = component_symbols(component, :path)
      proof grammar.usual_component(written, component, :path)
      written
    }
  }
}

pub fn write_path_component(component: Component) -> Text {
  to_text(component_symbols(component, :path))
}

pub fn write_path_value(value: Value) -> Text { to_text(value_symbols(value, :path)) }

fn join_components(components: [Component], notation: Notation) -> List<Symbol> {
  require components.size > 0
  claim spelling.spells_components(result, components, notation), spelling.is_piece(result)
  claim not result.has(:bare('\t'))

  join(components.map(component => component_symbols(component, notation)), notation.separator)
}

fn component_symbols(component: Component, notation: Notation) -> List<Symbol> {
  claim spelling.spells_component(result, component, notation), spelling.is_piece(result)
  claim not result.has(:bare(notation.separator)), not result.has(:bare('\t'))

  join(component.map(part => part_symbols(part, notation)), '+')
}

fn part_symbols(part: Part, notation: Notation) -> List<Symbol> {
  claim spelling.spells_part(result, part, notation), spelling.is_piece(result)
  claim not result.has(:bare(notation.separator)), not result.has(:bare('+'))
  claim not result.has(:bare('\t'))

  bare(part.attribute) + [:bare('=')] + value_symbols(part.value, notation)
}

fn value_symbols(value: Value, notation: Notation) -> List<Symbol> {
  claim spelling.spells_value(result, value, notation)
  claim not result.has(:bare('\t'))

  match value {
    :encoded(bytes) => [:bare('#')] + bare(codec.hex(bytes))
    :text(text) => List<Symbol>.filled_by(text.size, at => {
      if needs_escape(text, at, notation) { :escaped(text[at]) } else { :bare(text[at]) }
    })
  }
}

fn needs_escape(value: [u8], at: Int, notation: Notation) -> Bool {
  match value[at] {
    '#' => at == 0
    ' ' => at == 0 or at == value.size - 1
    byte => notation.reserves(byte) or symbols.is_hidden_at(value, at)
  }
}

fn bare(bytes: [u8]) -> List<Symbol> { bytes.map(byte => Symbol.bare(byte)) }

fn join(pieces: [List<Symbol>], separator: u8) -> List<Symbol> {
  require pieces.size > 0
  claim if every piece in pieces { not piece.has(:bare(separator)) } {
    spelling.pieces(result, separator) == pieces
  }

  claim if every piece in pieces { spelling.is_piece(piece) } and separator is ',' | '/' | '+' {
    spelling.is_piece(result)
  }

  claim every symbol in result {
    symbol == :bare(separator) or any piece in pieces { piece.has(symbol) }
  }

  var joined = copy pieces[0]
  for at in 1..pieces.size {
    // Splitting what's been joined so far gives back the pieces that went into it.
    invariant if every piece in pieces { not piece.has(:bare(separator)) } {
      spelling.pieces(joined, separator) == pieces[..at]
    }

    proof if not pieces[at].has(:bare(separator)) {
      spelling.splits_at_separator(joined, separator, pieces[at])
    }

    joined.push(:bare(separator))
    joined.extend(pieces[at])
  }

  joined
}

fn to_text(written: [Symbol]) -> Text {
  claim if every symbol in written { symbols.is_writable(symbol) } {
    symbols.decoded(result) == some(written)
  }

  claim if not written.has(:bare('\t')) { not result.has('\t') }

  symbols.write(written).into_text() else panic("a character is escaped whole or not at all")
}
