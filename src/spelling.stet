// Says when some symbols are the usual spelling of a name. The writer claims to produce such a
// spelling and the reader claims to decode one, which together give the round trip. None of this
// is built into the program.
import codec
import ./names { Component, Name, Notation, Part, Value }
import ./reading
import ./short_paths
import ./symbols { Symbol }
import ./writing

// A name or a path that's written reads back as exactly the same components, parts and values.
// Neither has a bare tab, for which it would be refused before it was read.
pub fn reads_back(name: Name) -> Bool {
  claim succeeds and result

  (text, path) = (writing.write_name(name), writing.write_path(name))
  not text.has('\t')
    and not path.has('\t')
    and reading.read_name(text) == name
    and reading.read_name(path) == name
    and path.starts_with("/")
    and reading.read_any_path(path) == name
}

// So does a short path, though an attribute that it leaves out may come back in another spelling.
pub fn read_back_shortened(name: Name) -> Name {
  claim succeeds and short_paths.is_respelling(result, name)

  reading.read_any_path(writing.write_shortened(name))
}

pub spec fn pieces(written: [Symbol], separator: u8) -> [[Symbol]] {
  written.split_where(symbol => symbol == :bare(separator))
}

pub spec fn is_trimmed(written: [Symbol]) -> Bool {
  written.size == 0 or (written[0] != :bare(' ') and written[written.size - 1] != :bare(' '))
}

pub spec fn is_bare(written: [Symbol]) -> Bool {
  every symbol in written { symbol is :bare(_) }
}

pub spec fn bytes_of(written: [Symbol]) -> [u8] { written.map(symbol => symbol.byte()) }

// Nothing in it could end a value.
pub spec fn is_inert(written: [Symbol], notation: Notation) -> Bool {
  every symbol in written {
    if symbol is :bare(byte) { not notation.reserves(byte) }
  }
}

// It can be written and read again, alone or between separators, and isn't taken for a path.
pub spec fn is_piece(written: [Symbol]) -> Bool {
  written.size > 0
    and is_trimmed(written)
    and written[0] != :bare('/')
    and every symbol in written { symbols.is_writable(symbol) }
}

pub spec fn spells_value(written: [Symbol], value: Value, notation: Notation) -> Bool {
  is_trimmed(written) and is_inert(written, notation) and match value {
    :text(text) => written.first() != :bare('#') and bytes_of(written) == text.bytes
    :encoded(bytes) => written.first() == :bare('#')
      and is_bare(written[1..])
      and codec.hex_decoded(bytes_of(written[1..])) == some(bytes)
  }
}

pub spec fn spells_part(written: [Symbol], part: Part, notation: Notation) -> Bool {
  equals = part.attribute.size
  equals < written.size
    and is_bare(written[..equals])
    and bytes_of(written[..equals]) == part.attribute.bytes
    and written[equals] == :bare('=')
    and spells_value(written[equals + 1..], part.value, notation)
}

pub spec fn spells_component(written: [Symbol], component: Component, notation: Notation) -> Bool {
  parts = pieces(written, '+')
  parts.size == component.size
    and every i in 0..parts.size { spells_part(parts[i], component[i], notation) }
}

pub spec fn spells_components(
  written: [Symbol],
  components: [Component],
  notation: Notation,
) -> Bool {
  levels = pieces(written, notation.separator)
  levels.size == components.size
    and every i in 0..levels.size { spells_component(levels[i], components[i], notation) }
}

pub spec fn spells_name(written: [Symbol], name: Name) -> Bool {
  written.size > 0
    and is_trimmed(written)
    and if written[0] == :bare('/') {
      spells_components(written[1..], name, :path)
    } else {
      spells_components(written, name.reversed(), :distinguished)
    }
}

// Joining one more piece, which has no bare separator of its own, adds exactly that piece.
pub proof fn splits_at_separator(first: [Symbol], separator: u8, last: [Symbol]) {
  require not last.has(:bare(separator))
  decreases first.size

  claim pieces(first + [Symbol.bare(separator)] + last, separator)
    == pieces(first, separator) + [last]

  whole = first + [Symbol.bare(separator)] + last
  if first.find_where(symbol => symbol == :bare(separator)) is some(end) {
    splits_at_separator(first[end + 1..], separator, last)
    prove whole.find_where(symbol => symbol == :bare(separator)) == end
  } else {
    prove pieces(last, separator) == [last]
  }
}
