// The text that the commands print about a list of names.
import ./directory { Directory, Id }
import ./moves { Collision, Move, Preview, Rename }
import ./names { Name }
import ./references { Bystander, References, Update }
import ./writing { write_name, write_path, write_path_component }

// Lists each entry that has more than one line, with the ways that it was written.
pub fn duplicates(directory: Directory) -> Text {
  listed = directory.listed()
  var output = "", line_count = 0
  for id in listed {
    lines = directory.entry(id).lines
    line_count += lines.size
    if lines.size == 1 { continue }

    output.add("{write_path(directory.name(id))}\n")
    for line in lines { output.add("  line {line.number}: {line.text}\n") }
  }

  output
    + "{line_count.with_noun("name", "names")} for {listed.size.with_noun("entry", "entries")}.\n"
}

pub fn tree(directory: Directory) -> Text {
  // The margin has a piece for each container of the current row, apart from the outermost.
  var output = "", margin = List<Str>()
  for row in directory.outline() {
    if row.depth > 0 {
      margin.truncate(row.depth - 1)
      output.add(margin.join(""))
      output.add(if row.is_last { "└── " } else { "├── " })
      margin.push(if row.is_last { "    " } else { "│   " })
    }

    output.add("{write_path_component(directory.entry(row.id).component)}\n")
  }

  output
}

// Only an export has references.
pub fn move(preview: Preview, collisions: [Collision], references: read References?) -> Text {
  var output = ""
  add_renames(edit output, preview.renames)
  if references is some(found) { add_updates(edit output, found.affected) }
  add_collisions(edit output, preview, collisions)
  warn_of_unknown_parent(edit output, preview)
  warn_of_move_to_top(edit output, preview.move)
  if references is some(found) {
    warn_of_inherited(edit output, found.inherited(preview.renames))
  }

  output
}

fn add_renames(edit output: Text, renames: [Rename]) {
  output.add("{renames.size.with_noun("name is", "names are")} affected:\n")
  for rename in renames {
    add_change(edit output, rename.line.number, rename.line.text, rename.after)
  }
}

fn add_updates(edit output: Text, updates: [Update]) {
  if updates.is_empty() { return output.add("No references are affected.\n") }

  output.add("{updates.size.with_noun("reference is", "references are")} affected:\n")
  for update in updates {
    field = "{update.attribute}: {update.line.text}"
    add_change(edit output, update.line.number, field, update.after, holder: update.holder)
  }
}

// Lines up the holder and the new name under the text that's there now.
fn add_change(edit output: Text, number: Int, text: Str, after: Name, holder: Str? = none) {
  label = "  line {number}:"
  output.add("{label} {text}\n")
  if holder is some(entry) { output.add("{"in".pad_start(label.size)} {entry}\n") }
  output.add("{"->".pad_start(label.size)} {write_name(after)}\n")
}

fn add_collisions(edit output: Text, preview: Preview, collisions: [Collision]) {
  if collisions.is_empty() { return output.add("No collisions.\n") }

  output.add("{collisions.size.with_noun("collision", "collisions")}:\n")
  for collision in collisions {
    output.add("  {write_name(preview.moved_name(collision))}\n")
    output.add("    would land on {describe_entry(preview.staying, collision.occupant)}\n")
  }
}

fn describe_entry(directory: Directory, id: Id) -> Text {
  if directory.entry(id).lines.first() is some(line) { return "line {line.number}: {line.text}" }

  "a container of other names: {write_name(directory.name(id))}"
}

fn warn_of_unknown_parent(edit output: Text, preview: Preview) {
  parent = preview.unknown_parent() else return
  output.add("The list has nothing at {write_name(parent)}. ")
  output.add("Check that it exists, and what it holds.\n")
}

fn warn_of_move_to_top(edit output: Text, proposed: Move) {
  parent = proposed.parent_left_for_top() else return
  output.add("The new name has no container, so the branch would leave {write_name(parent)}. ")
  output.add("Check that --to is the whole name.\n")
}

fn warn_of_inherited(edit output: Text, inherited: [Bystander]) {
  for bystander in inherited {
    line = bystander.line
    output.add("Line {line.number} already refers to {line.text}, which would be a moved entry.\n")
  }
}
