// Says what a collision is, without regard to how one is found, and shows that a preview reports
// exactly those. None of this is built into the program.
import ./matching { Key, keys_of }
import ./moves { Collision, Preview, Rename, shows }

// The list shows that both entries exist, and the move would give them one name.
pub spec fn merges(preview: Preview, first: [Key], second: [Key]) -> Bool {
  shows(preview.listed, first)
    and shows(preview.listed, second)
    and first != second
    and preview.move.outcome(first) == preview.move.outcome(second)
}

// Whenever a move would give two entries one name, a collision is reported at that name.
pub proof fn no_collision_is_missed(preview: Preview, first: [Key], second: [Key]) {
  require merges(preview, first, second)

  claim any collision in preview.collisions() {
    preview.staying.identities[collision.occupant] == preview.move.outcome(first)
  }

  // One of the two moves, and the other stays.
  prove preview.move.takes(first) != preview.move.takes(second)

  if preview.move.takes(first) {
    some_rename_lands(preview, first, second)
  } else {
    some_rename_lands(preview, second, first)
  }
}

// The two names that a collision is reported with are those of entries that the move would merge.
pub proof fn every_collision_is_real(preview: Preview, collision: Collision) {
  require preview.collisions().has(collision)

  claim if preview.moved_name(collision) returns moved
      and preview.staying.name(collision.occupant) returns occupant {
    merges(preview, keys_of(moved), keys_of(occupant))
  }

  landing_merges(preview, preview.renames[collision.rename], collision.occupant)
}

proof fn some_rename_lands(preview: Preview, moved: [Key], occupant: [Key]) {
  require shows(preview.listed, moved), preview.move.takes(moved)
  require shows(preview.listed, occupant), not preview.move.takes(occupant)
  require preview.move.outcome(moved) == occupant

  claim any rename in preview.renames {
    any id, entry in preview.staying.identities {
      entry == occupant and preview.lands_on(rename, id)
    }
  }

  move = preview.move
  prove every name in preview.listed {
    if occupant.is_prefix_of(keys_of(name)) { preview.staying.identities.has(occupant) }
  } by {
    // If that name moves and the occupant doesn't, the occupant is one of the branch's containers.
    if move.takes(keys_of(name)) {
      prove occupant.size < move.from.size and occupant == keys_of(move.from)[..occupant.size]
    }
  }
}

proof fn landing_merges(preview: Preview, rename: Rename, id: Int) {
  require preview.renames.has(rename), preview.lands_on(rename, id)

  spec move = preview.move
  spec occupant = preview.staying.identities[id]
  spec moved = keys_of(move.from) + keys_of(rename.after)[move.to.size..occupant.size]

  claim merges(preview, moved, occupant)
}
