// The entries that a list of names shows to exist: those it lists, and all of their containers.
import ./matching { Key }
import ./names { Component, Name }

// An entry's position in its Directory. Entries are never removed, so it stays valid.
pub type Id = Size

// A line of the list. Its text is safe to print.
pub data Line { number: Int, text: Text }

// The component is spelled as it first appeared. A container that's only implied has no lines.
pub data Entry { component: Component, lines: List<Line> = [] }

data Place { container: Id?, key: Key }

pub type Directory { entries: Map<Place, Entry> = Map() }

pub fn Directory.new() -> Directory { Directory {} }

pub fn Directory.add(edit self, name: Name, take line: Line) {
  var container: Id? = none
  for component in name {
    place = Place { container, key: matching.key(component) }
    container = @entries.position_or_insert(place, Entry { component })
  }

  @entries.value_at(container else panic("a name has a component")).lines.push(line)
}

pub fn Directory.entry(self, id: Id) -> read Entry { @entries.value_at(id) }

pub fn Directory.name(self, id: Id) -> Name {
  var components = [@entry(id).component].list(), at = id
  while @entries.key_at(at).container is some(container) {
    components.push(@entry(container).component)
    at = container
  }

  components.reversed()
}

// Returns the entries that have a line, in the order of their first lines.
pub fn Directory.listed(self) -> List<Id> {
  var ids = List<Id>()
  for id in 0..@entries.size {
    if not @entry(id).lines.is_empty() { ids.push(id) }
  }

  ids.sort_by_int(id => @entry(id).lines[0].number)
  ids
}
