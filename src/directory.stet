// The entries that a list of names shows to exist: those it lists, and all of their containers.
import ./matching { Key }
import ./names { Component, Name }

// An entry's position in its Directory. Entries are never removed, so it stays valid.
pub type Id = Size

// A line of the list. Its text is safe to print.
pub data Line { number: Int, text: Text }

// The component is spelled as it first appeared. A container that's only implied has no lines.
pub data Entry { component: Component, lines: List<Line> = [] }

data Place { container: Id?, key: Key }

pub type Directory { entries: Map<Place, Entry> = Map() }

pub fn Directory.new() -> Directory { Directory {} }

// Adds the entry and its containers, unless they're here already.
pub fn Directory.insert(edit self, name: Name) -> Id {
  var container: Id? = none
  for component in name {
    place = Place { container, key: matching.key(component) }
    container = @entries.position_or_insert(place, Entry { component })
  }

  container else panic("a name has a component")
}

pub fn Directory.add(edit self, name: Name, take line: Line) {
  id = @insert(name)
  @entries.value_at(id).lines.push(line)
}

// Returns the entries on the way to `name`, from the outermost, for as far as they exist.
pub fn Directory.trail(self, name: Name) -> List<Id> {
  var trail = List<Id>()
  for component in name {
    id = @entries.position(Place { container: trail.last(), key: matching.key(component) })
      else break
    trail.push(id)
  }

  trail
}

pub fn Directory.entry(self, id: Id) -> read Entry { @entries.value_at(id) }

pub fn Directory.name(self, id: Id) -> Name {
  var components = [@entry(id).component].list(), at = id
  while @entries.key_at(at).container is some(container) {
    components.push(@entry(container).component)
    at = container
  }

  components.reversed()
}

// Returns the entries that have a line, in the order of their first lines.
pub fn Directory.listed(self) -> List<Id> {
  var ids = List<Id>()
  for id in 0..@entries.size {
    if not @entry(id).lines.is_empty() { ids.push(id) }
  }

  ids.sort_by_int(id => @entry(id).lines[0].number)
  ids
}

// An outermost entry has depth 0. `is_last` is true for the last entry in its container.
pub data Row { id: Id, depth: Size, is_last: Bool }

// Returns every entry, each followed by those under it. Siblings are sorted by their keys.
pub fn Directory.outline(self) -> List<Row> {
  var children = Map<Id?, List<Id>>()
  for id in 0..@entries.size {
    children.get_or_insert(@entries.key_at(id).container, []).push(id)
  }

  // The input sets the depth, so this keeps a stack of its own.
  var rows = List<Row>(), pending = @sibling_rows(children.get(none) else [], 0)
  while pending.pop() is some(row) {
    rows.push(row)
    if children.get(row.id) is some(ids) { pending.append(@sibling_rows(ids, row.depth + 1)) }
  }

  rows
}

// The last sibling comes first, ready for a stack.
fn Directory.sibling_rows(self, ids: [Id], depth: Size) -> List<Row> {
  sorted = ids.sorted_by(id => @entries.key_at(id).key[..])
  sorted.reversed().map(id => Row { id, depth, is_last: id == sorted.last() })
}
