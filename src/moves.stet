// Works out what moving one container would do to a list of names.
import ./directory { Directory, Id, Line }
import ./matching { Key, keys_of }
import ./names { Name }

// `to` is the container's whole new name, so a move can rename it too.
pub type Move { pub readonly from: Name, pub readonly to: Name }
  claim not matching.is_under(@to, @from)

pub data IntoItself {}

pub fn Move.new(take from: Name, take to: Name) -> Move {
  claim fails == matching.is_under(old to, old from)
  claim if succeeds { result.from == old from and result.to == old to }

  if matching.is_under(to, from) { fail IntoItself {} }

  Move { from, to }
}

// Moves the container into `parent`, and keeps its own component.
pub fn Move.into(take from: Name, parent: Name) -> Move {
  // It's refused only if the parent is the container itself, or lies under it.
  claim fails == matching.is_within(parent, old from)
  claim if succeeds {
    result.from == old from and result.to == parent + [(old from)[(old from).size - 1]]
  }

  Move.new(from, parent + from.last_items(1))
}

// Returns the name after the move, or none if it's outside the branch.
pub fn Move.apply(self, name: Name) -> Name? {
  claim (result is not none) == matching.is_within(name, @from)
  claim if result is some(after) {
    after[..@to.size] == @to and after[@to.size..] == name[@from.size..]
  }

  claim (result is not none) == @takes(keys_of(name))
  claim if result is some(after) { keys_of(after) == @outcome(keys_of(name)) }

  if matching.is_within(name, @from) { @to + name[@from.size..] } else { none }
}

// Returns the container's parent, if the move would take the branch from there to the top.
pub fn Move.parent_left_for_top(self) -> Name? {
  if @to.size == 1 { names.parent(@from) } else { none }
}

// A move never merges two entries of the branch, or splits one in two. That's why collisions are
// only looked for between the branch and what stays.
pub proof fn branch_keeps_its_entries(move: Move, first: Name, second: Name) {
  claim if move.apply(first) is some(first_after) and move.apply(second) is some(second_after) {
    matching.is_same(first_after, second_after) == matching.is_same(first, second)
  }
}

pub data Rename { line: Line, after: Name }

// The first `depth` components of a rename's new name are already the name of `occupant`, an entry
// of the preview's `staying`. It holds no names, since a deep one can collide at every level.
pub data Collision { rename: Size, depth: Size, occupant: Id }

// Only an entry that stays can be in the way, since one that moves gives up its old name.
// `listed` has every name that's been added. Only proofs have it.
pub type Preview {
  pub readonly move: Move,
  pub readonly renames: List<Rename> = [],
  pub readonly staying: Directory,
  pub readonly listed: ProofOnly<List<Name>> = proof_only([]),
}
  // Each rename comes from a listed name of the branch.
  claim every rename in @renames {
    any name in @listed {
      @move.takes(keys_of(name)) and keys_of(rename.after) == @move.outcome(keys_of(name))
    }
  }
  // Each listed name is renamed, or else it stays.
  claim every name in @listed {
    if @move.takes(keys_of(name)) {
      any rename in @renames { keys_of(rename.after) == @move.outcome(keys_of(name)) }
    } else {
      @staying.identities.has(keys_of(name))
    }
  }
  // The branch's containers stay.
  claim every depth in 1..@move.from.size { @staying.identities.has(keys_of(@move.from)[..depth]) }
  // Nothing else stays, apart from the containers of listed names.
  claim every entry in @staying.identities {
    not @move.takes(entry) and (entry.is_prefix_of(keys_of(@move.from)) or shows(@listed, entry))
  }

// A list shows that an entry exists if it has that entry, or one under it.
pub spec fn shows(listed: [Name], entry: [Key]) -> Bool {
  entry.size > 0 and any name in listed { entry.is_prefix_of(keys_of(name)) }
}

// The entry is the container that moves, or lies under it.
pub spec fn Move.takes(self, entry: [Key]) -> Bool { keys_of(@from).is_prefix_of(entry) }

// What any entry is called after the move.
pub spec fn Move.outcome(self, entry: [Key]) -> [Key] {
  if @takes(entry) { keys_of(@to) + entry[@from.size..] } else { entry }
}

pub fn Preview.new(take move: Move) -> Preview {
  claim result.move == old move, result.listed.size == 0
  claim every id in 0..result.staying.identities.size { result.staying.lines_of(id).size == 0 }

  // The branch's own containers stay, even if nothing else in the list lies under them.
  var staying = Directory.new()
  if names.parent(move.from) is some(parent) { _ = staying.insert(parent) }
  Preview { move, staying }
}

pub fn Preview.add(edit self, name: Name, take line: Line) {
  claim @move == old @move
  claim @listed == old @listed + [name]
  claim match @move.apply(name) {
    some(after) => @renames == old @renames + [Rename { line: old line, after }]
    none => @renames == old @renames
  }

  // What stays keeps its lines, and a new one goes only to the entry that it names.
  claim (old @staying.identities).is_prefix_of(@staying.identities)
  claim every id, entry in @staying.identities {
    @staying.lines_of(id)
      == (old @staying).lines_of(id) + if entry == keys_of(name) { [old line] } else { [] }
  }

  if @move.apply(name) is some(after) {
    @renames.push(Rename { line, after })
  } else {
    @staying.add(name, line)
  }

  @listed = proof_only(@listed + [name])
}

// Returns each collision once, including those of containers that the list only implies.
// src/merging.stet shows that these claims leave none out, and make none up.
pub fn Preview.collisions(self) -> List<Collision> {
  claim every collision in result { @is_landing(collision) }
  claim result.all_distinct(collision => collision.occupant)
  claim every rename in @renames {
    every id in 0..@staying.identities.size {
      if @lands_on(rename, id) {
        any collision in result { collision.occupant == id }
      }
    }
  }

  var collisions = List<Collision>(), reported = Set<Id>()
  for position, rename in @renames {
    invariant every collision in collisions {
      @is_landing(collision) and reported.has(collision.occupant)
    }

    invariant collisions.all_distinct(collision => collision.occupant)
    invariant every id in reported {
      any collision in collisions { collision.occupant == id }
    }

    invariant every done in 0..position {
      every id in 0..@staying.identities.size {
        if @lands_on(@renames[done], id) { reported.has(id) }
      }
    }

    trail = @staying.trail(rename.after)
    prove every id in 0..@staying.identities.size {
      if @lands_on(rename, id) { trail.get(@staying.identities[id].size - 1) == id }
    }

    spec before = reported
    for index, occupant in trail {
      invariant every collision in collisions {
        @is_landing(collision) and reported.has(collision.occupant)
      }

      invariant collisions.all_distinct(collision => collision.occupant)
      invariant every id in reported {
        any collision in collisions { collision.occupant == id }
      }

      invariant every id in before { reported.has(id) }
      invariant every at in @move.to.size - 1..index { reported.has(trail[at]) }

      depth = index + 1
      if depth >= @move.to.size and reported.add(occupant) {
        collisions.push(Collision { rename: position, depth, occupant })
      }
    }
  }

  collisions
}

// The new name, or a container of it that moves too, is the name of an entry that stays.
pub spec fn Preview.lands_on(self, rename: Rename, occupant: Int) -> Bool {
  @staying.identities.get(occupant) is some(entry)
    and entry.size >= @move.to.size
    and entry.is_prefix_of(keys_of(rename.after))
}

pub spec fn Preview.is_landing(self, collision: Collision) -> Bool {
  @renames.get(collision.rename) is some(rename)
    and @lands_on(rename, collision.occupant)
    and collision.depth == @staying.identities[collision.occupant].size
}

// Returns the present name of the entry that would land on the occupant.
pub fn Preview.moved_name(self, collision: Collision) -> Name {
  claim keys_of(result)
    == keys_of(@move.from)
      + keys_of(@renames[collision.rename].after)[@move.to.size..collision.depth]

  @move.from + @renames[collision.rename].after[@move.to.size..collision.depth]
}

// Returns the branch's new container, if the list doesn't show that it exists.
pub fn Preview.unknown_parent(self) -> Name? {
  spec container = @move.to[..@move.to.size - 1]
  claim (result is none) == (container.size == 0 or @staying.identities.has(keys_of(container)))
  claim if result is some(parent) { parent == container }

  parent = try names.parent(@move.to)
  if @staying.trail(parent).size < parent.size { parent } else { none }
}
