// Works out what moving one container would do to a list of names.
import ./directory { Directory, Id, Line }
import ./matching
import ./names { Name }

// `to` is the container's whole new name, so a move can rename it too.
pub type Move { pub readonly from: Name, pub readonly to: Name }
  claim not matching.is_under(@to, @from)

pub data IntoItself {}

pub fn Move.new(take from: Name, take to: Name) -> Move {
  claim fails == matching.is_under(old to, old from)
  claim if succeeds { result.from == old from and result.to == old to }

  if matching.is_under(to, from) { fail IntoItself {} }

  Move { from, to }
}

// Moves the container into `parent`, and keeps its own component.
pub fn Move.into(take from: Name, parent: Name) -> Move {
  // It's refused only if the parent is the container itself, or lies under it.
  claim fails == matching.is_within(parent, old from)
  claim if succeeds {
    result.from == old from and result.to == parent + [(old from)[(old from).size - 1]]
  }

  Move.new(from, parent + from.last_items(1))
}

// Returns the name after the move, or none if it's outside the branch.
pub fn Move.apply(self, name: Name) -> Name? {
  claim (result is not none) == matching.is_within(name, @from)
  claim if result is some(after) {
    after[..@to.size] == @to and after[@to.size..] == name[@from.size..]
  }

  if matching.is_within(name, @from) { @to + name[@from.size..] } else { none }
}

// A move never merges two entries of the branch, or splits one in two. That's why collisions are
// only looked for between the branch and what stays.
pub proof fn branch_keeps_its_entries(move: Move, first: Name, second: Name) {
  claim if move.apply(first) is some(first_after) and move.apply(second) is some(second_after) {
    matching.is_same(first_after, second_after) == matching.is_same(first, second)
  }
}

pub data Rename { line: Line, after: Name }

// The first `depth` components of a rename's new name are already the name of `occupant`, an entry
// of the preview's `staying`. It holds no names, since a deep one can collide at every level.
pub data Collision { rename: Size, depth: Size, occupant: Id }

// Only an entry that stays can be in the way, since one that moves gives up its old name.
pub type Preview {
  pub readonly move: Move,
  pub readonly renames: List<Rename> = [],
  pub readonly staying: Directory,
}

pub fn Preview.new(take move: Move) -> Preview {
  // The branch's own containers stay, even if nothing else in the list lies under them.
  var staying = Directory.new()
  if names.parent(move.from) is some(parent) { _ = staying.insert(parent) }
  Preview { move, staying }
}

pub fn Preview.add(edit self, name: Name, take line: Line) {
  claim @move == old @move
  claim match @move.apply(name) {
    some(after) => @renames == old @renames + [Rename { line: old line, after }]
    none => @renames == old @renames
  }

  if @move.apply(name) is some(after) {
    @renames.push(Rename { line, after })
  } else {
    @staying.add(name, line)
  }
}

// Returns each collision once, including those of containers that the list only implies.
pub fn Preview.collisions(self) -> List<Collision> {
  var collisions = List<Collision>(), reported = Set<Id>()
  for position, rename in @renames {
    for index, occupant in @staying.trail(rename.after) {
      depth = index + 1
      if depth >= @move.to.size and reported.add(occupant) {
        collisions.push(Collision { rename: position, depth, occupant })
      }
    }
  }

  collisions
}

// Returns the present name of the entry that would land on the occupant.
pub fn Preview.moved_name(self, collision: Collision) -> Name {
  @move.from + @renames[collision.rename].after[@move.to.size..collision.depth]
}

// Returns the branch's new container, if the list doesn't show that it exists.
pub fn Preview.unknown_parent(self) -> Name? {
  parent = try names.parent(@move.to)
  if @staying.trail(parent).size < parent.size { parent } else { none }
}
