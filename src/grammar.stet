// Says which texts are names, and which name each of them is. The reader claims to accept exactly
// these. Every symbol has to play some role here, so none can be dropped. None of this is built
// into the program. It shares only `Symbol.byte` and the types of a name with the reader.
import codec
import ./levels
import ./names { Component, Name, Notation, Part, Value }
import ./short_paths { Domain, Level, ShortPath }
import ./spelling { bytes_of, is_bare, pieces }
import ./symbols { Symbol }

pub spec fn means(text: [u8], name: Name) -> Bool {
  symbols.decoded(text) is some(written) and means_name(unpadded(written), name)
}

// The text is the name, isn't a path, and has no bare tab or line break.
pub spec fn is_distinguished(text: [u8], name: Name) -> Bool {
  means(text, name)
    and not levels.is_path(text)
    and not text.has('\t')
    and not symbols.has_line_break(text)
}

pub spec fn means_name(written: [Symbol], name: Name) -> Bool {
  if written.first() == :bare('/') {
    means_components(written[1..], name, :path)
  } else {
    means_components(written, name.reversed(), :distinguished)
  }
}

pub spec fn means_components(
  written: [Symbol],
  components: [Component],
  notation: Notation,
) -> Bool {
  levels = pieces(written, if notation is :path { '/' } else { ',' })
  levels.size == components.size
    and every i in 0..levels.size { means_component(levels[i], components[i], notation) }
}

pub spec fn means_component(written: [Symbol], component: Component, notation: Notation) -> Bool {
  parts = pieces(written, '+')
  parts.size == component.size
    and every i in 0..parts.size { means_part(parts[i], component[i], notation) }
}

// The attribute ends at the first bare equals sign, and can't have escapes or quotes.
pub spec fn means_part(written: [Symbol], part: Part, notation: Notation) -> Bool {
  equals = written.find_where(symbol => symbol == :bare('=')) else return false
  attribute = unpadded(written[..equals])
  is_bare(attribute)
    and bytes_of(attribute) == part.attribute.bytes
    and means_value(unpadded(written[equals + 1..]), part.value, notation)
}

pub spec fn means_value(written: [Symbol], value: Value, notation: Notation) -> Bool {
  match value {
    :encoded(bytes) => written.first() == :bare('#')
      and is_bare(written[1..])
      and codec.hex_decoded(bytes_of(written[1..])) == some(bytes)
    :text(text) if written.first() == :bare('"') => written.size >= 2
      and written.last() == :bare('"')
      and means_text(written[1..written.size - 1], text, notation)
    :text(text) => written.first() != :bare('#') and means_text(written, text, notation)
  }
}

spec fn means_text(written: [Symbol], text: [u8], notation: Notation) -> Bool {
  bytes_of(written) == text and every symbol in written {
    match notation {
      :distinguished => symbol is not :bare(0 | '"' | '\\' | '+' | ',' | ';' | '<' | '>')
      :path => symbol is not :bare(0 | '"' | '\\' | '+' | '/')
    }
  }
}

// A domain has no escapes or quotes, so it's split off before they're decoded.
pub spec fn means_short(text: [u8], path: ShortPath) -> Bool {
  (start, some(rest)) = text.trim_start_chars(" ").cut('/') else return false
  means_domain(start, path.domain)
    and symbols.decoded(rest) is some(written)
    and means_levels(written, path.levels)
}

pub spec fn means_domain(text: [u8], domain: Domain) -> Bool {
  labels = text.parts('.')
  labels.size == domain.size and every i in 0..labels.size { labels[i] == domain[i].bytes }
}

pub spec fn means_levels(written: [Symbol], levels: [Level]) -> Bool {
  if unpadded(written).size == 0 { return levels.size == 0 }
  each = pieces(written, '/')
  each.size == levels.size and every i in 0..each.size { means_level(each[i], levels[i]) }
}

pub spec fn means_level(written: [Symbol], level: Level) -> Bool {
  match level {
    :explicit(component) => written.has(:bare('=')) and means_component(written, component, :path)
    :implied(value) => not written.has(:bare('='))
      and unpadded(written).size > 0
      and means_value(unpadded(written), value, :path)
  }
}

// Bare spaces may stand around a name, an attribute or a value.
pub spec fn unpadded(written: [Symbol]) -> [Symbol] {
  if written.first() == :bare(' ') { return unpadded(written[1..]) }
  if written.last() == :bare(' ') { return unpadded(written[..written.size - 1]) }
  written
}

// The spelling that the writer uses is one of those above.
pub proof fn usual_spelling_means(written: [Symbol], name: Name) {
  require spelling.spells_name(written, name)

  claim means_name(unpadded(written), name)

  // The two notations differ only in their separator and the order of their levels.
  if written[0] == :bare('/') {
    usual_components(written[1..], name, :path)
  } else {
    usual_components(written, name.reversed(), :distinguished)
  }
}

proof fn usual_components(written: [Symbol], components: [Component], notation: Notation) {
  require spelling.spells_components(written, components, notation)

  claim means_components(written, components, notation)

  levels = pieces(written, notation.separator)
  prove every i in 0..levels.size { means_component(levels[i], components[i], notation) } by {
    usual_component(levels[i], components[i], notation)
  }
}

pub proof fn usual_component(written: [Symbol], component: Component, notation: Notation) {
  require spelling.spells_component(written, component, notation)

  claim means_component(written, component, notation)

  parts = pieces(written, '+')
  prove every i in 0..parts.size { means_part(parts[i], component[i], notation) } by {
    usual_part(parts[i], component[i], notation)
  }
}

proof fn usual_part(written: [Symbol], part: Part, notation: Notation) {
  require spelling.spells_part(written, part, notation)

  claim means_part(written, part, notation)
}
