// Reads a distinguished name as RFC 4514 gives it. It also accepts the spaces around separators
// and the quoted values of RFC 1779, which Windows tools still print. A path has the same parts and
// escapes, but starts at the outermost container and has a slash before each component.
import codec
import ./grammar
import ./levels
import ./names { Attribute, Component, Encoding, Name, Notation, Part, Value }
import ./short_paths { Domain, Label, Level, ShortPath }
import ./spelling
import ./symbols { Symbol }

pub table Mistake | message: Str {
  empty_name      | "the name is empty"
  line_break      | "a name has to be on one line, and a line break in a value needs a hex escape, such as \\0A"
  tab             | "a name can't have a bare tab: a second column has to be removed, and a tab in a value is written \\09"
  not_a_path      | "a path has to start with a slash"
  no_slash        | "a domain needs a slash after it, as in example.com/"
  empty_part      | "a separator has nothing on one side of it"
  bad_escape      | "a backslash needs a special character or two hex digits after it"
  unclosed_quote  | "a double quote is never closed"
  no_equals       | "expected ATTRIBUTE=VALUE (a separator inside a value needs a backslash)"
  bad_attribute   | "an attribute has to be a word such as CN, or a number such as 2.5.4.3"
  stray_quote     | "a double quote inside a value needs a backslash"
  needs_escape    | "a ; < or > inside a value needs a backslash, and a NUL is written \\00"
  bad_encoding    | "a value that starts with # has to be pairs of hex digits, or start with \\#"
  not_utf8        | "the value isn't UTF-8"
}

// `place` is the text where the mistake is, or empty. It's safe to print.
pub data Error { mistake: Mistake, place: Text = "" }

pub fn Error.describe(self) -> Text {
  if @place.is_empty() { @mistake.message } else { "at '{@place}': {@mistake.message}" }
}

pub fn check_one_cell(text: [u8]) {
  claim fails == (text.has('\t') or symbols.has_line_break(text))

  if not is_one_cell(text) {
    fail Error { mistake: if text.has('\t') { :tab } else { :line_break } }
  }
}

// RFC 4514 allows a bare tab or line break in a value, but then the next column or the next line
// would pass for more of the name. Returning the mistake here makes the scan of every name slower.
fn is_one_cell(text: [u8]) -> Bool { not text.has('\t') and not symbols.has_line_break(text) }

// Reads either notation. No attribute starts with a slash, so they can't be confused.
pub fn read_name(text: [u8]) -> Name {
  // Every name is read as the grammar gives it, and any other text is refused.
  claim every name: Name {
    if grammar.means(text, name) { succeeds and result == name }
  }

  claim if succeeds { grammar.means(text, result) }

  // That includes whatever the program writes.
  claim every name: Name {
    if symbols.decoded(text) is some(spelled) and spelling.spells_name(spelled, name) {
      succeeds and result == name
    }
  } by {
    if symbols.decoded(text) is some(spelled) and spelling.spells_name(spelled, name) {
      grammar.usual_spelling_means(spelled, name)
    }
  }

  // An escaped or quoted separator never creates a level, and any other always does.
  claim if succeeds { result.size == levels.count_in(text) } by {
    levels.grammar_agrees(text, result)
  }

  written = trim(read_symbols(text))
  if written.is_empty() { fail Error { mistake: :empty_name } }

  notation: Notation = if written[0] == :bare('/') { :path } else { :distinguished }
  match notation {
    :path => read_components(written[1..], notation)
    :distinguished => read_components(written, notation).reversed()
  } catch mistake {
    fail Error { mistake, place: first_bad_part(text, notation) }
  }
}

fn first_bad_part(text: [u8], notation: Notation) -> Text {
  // What comes before a path's first slash isn't a part.
  parts = if notation is :path { text[text.find_or_end('/') + 1..] } else { text }
  first_bad_piece(
    parts,
    byte => byte == '+' or byte == notation.separator,
    part => read_part(part, notation),
  )
}

// Returns the first piece that `read` refuses, just as it was written, which its symbols alone
// don't tell. It's safe to print.
fn first_bad_piece<T: Owned>(
  text: [u8],
  is_separator: fn(u8) -> Bool,
  read: fn([Symbol]) -> T fails Mistake,
) -> Text {
  written = symbols.read(text) catch _ { panic("the text has been decoded once already") }
  var start = 0
  for piece in written.split_where(symbol => symbol is :bare(byte) and is_separator(byte)) {
    _ = read(piece) catch _ { return symbols.visible(trimmed_source(text, start, piece)) }
    start += piece.size + 1
  }

  panic("a piece was refused")
}

// Returns the text of `piece`, whose first symbol is number `start`, without the spaces around it.
fn trimmed_source(text: [u8], start: Int, piece: [Symbol]) -> [u8] {
  first = start + (piece.find_where(symbol => symbol != :bare(' ')) else 0)
  symbols.source(text, first, first + trim(piece).size)
}

// Reads a path or a short path. No domain starts with a slash, so they can't be confused.
pub fn read_any_path(text: [u8]) -> Name {
  claim every name: Name {
    if levels.is_path(text) and grammar.means(text, name) { succeeds and result == name }
  }

  claim every path: ShortPath {
    if grammar.means_short(text, path) { succeeds and result == path.name() }
  }

  claim if succeeds {
    (levels.is_path(text) and grammar.means(text, result))
      or any path: ShortPath { grammar.means_short(text, path) and result == path.name() }
  }

  if read_short_path(text) is some(path) { path.name() } else { read_full_path(text) }
}

// Without its first slash, `DC=com/DC=example` would be one component of a name.
fn read_full_path(text: [u8]) -> Name {
  claim every name: Name {
    if levels.is_path(text) and grammar.means(text, name) { succeeds and result == name }
  }

  claim if succeeds { levels.is_path(text) and grammar.means(text, result) }

  if not text.trim_start_chars(" ").starts_with("/") { fail Error { mistake: :not_a_path } }

  read_name(text)
}

// Returns none if the text doesn't start with a domain.
fn read_short_path(text: [u8]) -> ShortPath? {
  claim every path: ShortPath {
    if grammar.means_short(text, path) { succeeds and result == path }
  }

  claim if succeeds and result is some(path) { grammar.means_short(text, path) }
  claim if levels.is_path(text) { succeeds and result is none }

  (start, after_slash) = text.trim_start_chars(" ").cut('/')
  domain = try read_domain(start)
  rest = after_slash else fail Error { mistake: :no_slash }
  written = read_symbols(rest)
  inner = read_levels(written) catch mistake {
    fail Error { mistake, place: first_bad_piece(rest, byte => byte == '/', read_level) }
  }

  ShortPath { domain, levels: inner }
}

fn read_domain(text: [u8]) -> Domain? {
  claim every domain: Domain {
    if grammar.means_domain(text, domain) { result == domain }
  }

  claim if result is some(domain) { grammar.means_domain(text, domain) }

  var labels = List<Label>()
  for label in text.split('.') { labels.push(try Label.of(try label.utf8())) }
  Domain.of(labels)
}

fn read_levels(written: [Symbol]) -> List<Level> {
  claim every inner: List<Level> {
    if grammar.means_levels(written, inner) { succeeds and result == inner }
  }

  claim if succeeds { grammar.means_levels(written, result) }

  if trim(written).is_empty() { [] } else { split(written, '/').map(level => read_level(level)) }
}

fn read_level(written: [Symbol]) -> Level {
  claim every level: Level {
    if grammar.means_level(written, level) { succeeds and result == level }
  }

  claim if succeeds { grammar.means_level(written, result) }

  if written.has(:bare('=')) { return :explicit(read_component(written, :path)) }

  // These are the mistakes that a path would have.
  value = trim(written)
  if value.is_empty() { fail Mistake.empty_part }
  if value.has(:bare('+')) { fail Mistake.no_equals }

  :implied(read_value(value, :path))
}

// Returns the name, if the whole text is a distinguished name. This is for text that needn't be
// one.
pub fn as_distinguished(text: [u8]) -> Name? {
  claim every name: Name {
    if grammar.is_distinguished(text, name) { result == name }
  }

  claim if result is some(name) { grammar.is_distinguished(text, name) }

  // This can't call `check_one_cell`, since the claims count any failure of that as a refusal.
  if not is_one_cell(text) { return none }

  written = trim(symbols.read(text) catch _ { return none })
  proof if symbols.decoded(text) is some(whole) { levels.starts_alike(text, whole) }
  if written.first() == :bare('/') { return none }

  components = read_components(written, :distinguished) catch _ { return none }
  Name.of(components.reversed())
}

fn read_symbols(text: [u8]) -> List<Symbol> {
  symbols.read(text) catch e {
    fail match e {
      :bad_escape(rest) => Error { mistake: :bad_escape, place: symbols.visible(rest) }
      :unclosed_quote => Error { mistake: :unclosed_quote }
    }
  }
}

fn read_components(written: [Symbol], notation: Notation) -> List<Component> {
  claim every components: List<Component> {
    if grammar.means_components(written, components, notation) { succeeds and result == components }
  }

  claim if succeeds { grammar.means_components(written, result, notation) }

  split(written, notation.separator).map(component => read_component(component, notation))
}

fn read_component(written: [Symbol], notation: Notation) -> Component {
  claim every component: Component {
    if grammar.means_component(written, component, notation) { succeeds and result == component }
  }

  claim if succeeds { grammar.means_component(written, result, notation) }

  split(written, '+').map(part => read_part(part, notation))
}

fn read_part(written: [Symbol], notation: Notation) -> Part {
  claim every part: Part {
    if grammar.means_part(written, part, notation) { succeeds and result == part }
  }

  claim if succeeds { grammar.means_part(written, result, notation) }

  equals = written.find(:bare('=')) else {
    fail if trim(written).is_empty() { Mistake.empty_part } else { Mistake.no_equals }
  }

  attribute = read_attribute(trim(written[..equals])) else fail Mistake.bad_attribute
  Part { attribute, value: read_value(trim(written[equals + 1..]), notation) }
}

fn read_attribute(written: [Symbol]) -> Attribute? {
  bytes = try bare_bytes(written)
  Attribute.of(try bytes.into_text())
}

fn read_value(written: [Symbol], notation: Notation) -> Value {
  claim every value: Value {
    if grammar.means_value(written, value, notation) { succeeds and result == value }
  }

  claim if succeeds { grammar.means_value(written, result, notation) }

  if written is [:bare('#'), ..] {
    return :encoded(read_encoding(written[1..]) else fail Mistake.bad_encoding)
  }

  content = unquote(written)
  if content.has(:bare('"')) { fail Mistake.stray_quote }
  if content.any(symbol => symbol is :bare(byte) and notation.reserves(byte)) {
    fail Mistake.needs_escape
  }

  :text(content.map(symbol => symbol.byte()).into_text() else fail Mistake.not_utf8)
}

fn read_encoding(written: [Symbol]) -> Encoding? {
  digits = try bare_bytes(written)
  Encoding.of(try codec.from_hex(digits))
}

// Returns none if any of them is escaped.
fn bare_bytes(written: [Symbol]) -> List<u8>? {
  if written.all(symbol => symbol is :bare(_)) {
    written.map(symbol => symbol.byte())
  } else {
    none
  }
}

fn split(written: [Symbol], separator: u8) -> List<[Symbol]> {
  written.split_where(symbol => symbol == :bare(separator))
}

// Drops the bare spaces at both ends. An escaped space is part of the value.
fn trim(written: [Symbol]) -> [Symbol] {
  claim result == grammar.unpadded(written)

  var start = 0, end = written.size
  while start < end and written[start] == :bare(' ') {
    invariant grammar.unpadded(written[start..end]) == grammar.unpadded(written)

    start += 1
  }

  while start < end and written[end - 1] == :bare(' ') {
    invariant grammar.unpadded(written[start..end]) == grammar.unpadded(written)

    end -= 1
  }

  written[start..end]
}

fn unquote(written: [Symbol]) -> [Symbol] {
  last = written.size - 1
  is_quoted = last > 0 and written[0] == :bare('"') and written[last] == :bare('"')
  if is_quoted { written[1..last] } else { written }
}
