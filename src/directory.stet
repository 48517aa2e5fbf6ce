// The entries that a list of names shows to exist: those it lists, and all of their containers.
import ./matching { Identity, Key, keys_of }
import ./names { Component, Name }

// An entry's position in its Directory. Entries are never removed, so it stays valid.
pub type Id = Size

// A line of the list. Its text is safe to print.
pub data Line { number: Int, text: Text }

// The component is spelled as it first appeared. A container that's only implied has no lines.
pub data Entry { component: Component, lines: List<Line> = [] }

data Place { container: Id?, key: Key }

// `identities` says which entry each id stands for. Only proofs have it.
pub type Directory {
  entries: Map<Place, Entry> = Map(),
  pub readonly identities: ProofOnly<List<Identity>> = proof_only([]),
}
  // The identities agree with what's stored.
  claim @identities.size == @entries.size
  claim every id in 0..@entries.size { is_placed(@identities, id, @entries.key_at(id)) }
  claim every id in 0..@entries.size {
    matching.key(@entries.value_at(id).component) == @entries.key_at(id).key
  }
  // No entry is here twice.
  claim every id in 0..@identities.size {
    every other in 0..id { @identities[other] != @identities[id] }
  }
  // An entry's containers are here too.
  claim every identity in @identities {
    every depth in 1..identity.size { @identities.has(identity[..depth]) }
  }

// An entry comes after its container, and adds its own key to the container's identity.
spec fn is_placed(identities: [Identity], id: Int, place: Place) -> Bool {
  0 <= id < identities.size
    and (if place.container is some(container) { container < id })
    and identities[id] == identity_at(identities, place.container) + [place.key]
}

spec fn identity_at(identities: [Identity], container: Id?) -> [Key] {
  if container is some(id) and id < identities.size { identities[id] } else { [] }
}

// An entry that isn't here yet has no lines.
pub spec fn Directory.lines_of(self, id: Int) -> [Line] {
  if 0 <= id < @entries.size { @entries.value_at(id).lines } else { [] }
}

pub fn Directory.new() -> Directory {
  claim result.identities.size == 0

  Directory {}
}

// Adds the entry and its containers, unless they're here already.
pub fn Directory.insert(edit self, name: Name) -> Id {
  claim result < @identities.size and @identities[result] == keys_of(name)
  claim grows_toward(old @identities, @identities, keys_of(name))
  claim every id in 0..@identities.size { @lines_of(id) == (old self).lines_of(id) }

  var container: Id? = none
  for depth, component in name {
    invariant identity_at(@identities, container) == keys_of(name)[..depth]

    container = @insert_child(container, component)
  }

  container else panic("a name has a component")
}

// Every entry keeps its id, and any new one is `added` or a container of it.
pub spec fn grows_toward(before: [Identity], after: [Identity], added: [Key]) -> Bool {
  before.is_prefix_of(after)
    and every id in before.size..after.size { after[id].is_prefix_of(added) }
}

fn Directory.insert_child(edit self, container: Id?, component: Component) -> Id {
  proved require if container is some(id) { id < @identities.size }
  claim result < @identities.size
  claim @identities[result] == identity_at(old @identities, container) + [matching.key(component)]
  claim @identities == old @identities or @identities == old @identities + [@identities[result]]
  claim every id in 0..@identities.size { @lines_of(id) == (old self).lines_of(id) }

  place = Place { container, key: matching.key(component) }
  id = @entries.position_or_insert(place, Entry { component })
  spec identity = identity_at(@identities, container) + [place.key]
  @identities =
    proof_only(if id < @identities.size { @identities } else { @identities + [identity] })
  id
}

pub fn Directory.add(edit self, name: Name, take line: Line) {
  claim @identities.has(keys_of(name))
  claim grows_toward(old @identities, @identities, keys_of(name))

  // The line goes to the entry that it names, and to no other.
  claim every id, identity in @identities {
    @lines_of(id)
      == (old self).lines_of(id) + if identity == keys_of(name) { [old line] } else { [] }
  }

  id = @insert(name)
  @entries.value_at(id).lines.push(line)
}

// Returns the entries on the way to `name`, from the outermost, for as far as they exist.
pub fn Directory.trail(self, name: Name) -> List<Id> {
  claim result.size <= name.size
  claim every index, id in result {
    id < @identities.size and @identities[id] == keys_of(name)[..index + 1]
  }

  claim every depth in result.size + 1..=name.size { not @identities.has(keys_of(name)[..depth]) }

  var trail = List<Id>()
  for depth, component in name {
    invariant trail.size == depth
    invariant every index, id in trail {
      id < @identities.size and @identities[id] == keys_of(name)[..index + 1]
    }

    id = @child(trail.last(), component) else break
    trail.push(id)
  }

  trail
}

fn Directory.child(self, container: Id?, component: Component) -> Id? {
  proved require if container is some(id) { id < @identities.size }
  spec identity = identity_at(@identities, container) + [matching.key(component)]
  claim match result {
    some(id) => id < @identities.size and @identities[id] == identity
    none => not @identities.has(identity)
  }

  @entries.position(Place { container, key: matching.key(component) })
}

pub fn Directory.entry(self, id: Id) -> read Entry {
  claim result.lines == @lines_of(id)

  @entries.value_at(id)
}

pub fn Directory.name(self, id: Id) -> Name {
  claim keys_of(result) == @identities[id]

  var components = [@entry(id).component].list(), at = id
  while @entries.key_at(at).container is some(container) {
    invariant @identities[id]
      == identity_at(@identities, @entries.key_at(at).container)
        + components.reversed().map(matching.key)

    components.push(@entry(container).component)
    at = container
  }

  components.reversed()
}

// Returns the entries that have a line, in the order of their first lines.
pub fn Directory.listed(self) -> List<Id> {
  claim every id in 0..@identities.size {
    result.count_of(id) == if @lines_of(id).size > 0 { 1 } else { 0 }
  }

  var ids = List<Id>()
  for id in 0..@entries.size {
    invariant every other in 0..@identities.size {
      ids.count_of(other) == if other < id and @lines_of(other).size > 0 { 1 } else { 0 }
    }

    if not @entry(id).lines.is_empty() { ids.push(id) }
  }

  ids.sort_by_int(id => @entry(id).lines[0].number)
  ids
}

// An outermost entry has depth 0. `is_last` is true for the last entry in its container.
pub data Row { id: Id, depth: Size, is_last: Bool }

// Returns every entry, each followed by those under it. Siblings are sorted by their keys.
pub fn Directory.outline(self) -> List<Row> {
  var children = Map<Id?, List<Id>>()
  for id in 0..@entries.size {
    children.get_or_insert(@entries.key_at(id).container, []).push(id)
  }

  // The input sets the depth, so this keeps a stack of its own.
  var rows = List<Row>(), pending = @sibling_rows(children.get(none) else [], 0)
  while pending.pop() is some(row) {
    rows.push(row)
    if children.get(row.id) is some(ids) { pending.append(@sibling_rows(ids, row.depth + 1)) }
  }

  rows
}

// The last sibling comes first, ready for a stack.
fn Directory.sibling_rows(self, ids: [Id], depth: Size) -> List<Row> {
  sorted = ids.sorted_by(id => @entries.key_at(id).key[..])
  sorted.reversed().map(id => Row { id, depth, is_last: id == sorted.last() })
}
