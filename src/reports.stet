// The text that the commands print about a list of names.
import ./directory { Directory, Id }
import ./moves { Collision, Preview }
import ./references { References, Update }
import ./writing { write_name, write_path, write_path_component }

// Lists each entry that has more than one line, with the ways that it was written.
pub fn duplicates(directory: Directory) -> Text {
  listed = directory.listed()
  var output = "", line_count = 0
  for id in listed {
    lines = directory.entry(id).lines
    line_count += lines.size
    if lines.size == 1 { continue }

    output.add("{write_path(directory.name(id))}\n")
    for line in lines { output.add("  line {line.number}: {line.text}\n") }
  }

  output
    + "{line_count.with_noun("name", "names")} for {listed.size.with_noun("entry", "entries")}.\n"
}

pub fn tree(directory: Directory) -> Text {
  // The margin has a piece for each container of the current row, apart from the outermost.
  var output = "", margin = List<Str>()
  for row in directory.outline() {
    if row.depth > 0 {
      margin.truncate(row.depth - 1)
      output.add(margin.join(""))
      output.add(if row.is_last { "└── " } else { "├── " })
      margin.push(if row.is_last { "    " } else { "│   " })
    }

    output.add("{write_path_component(directory.entry(row.id).component)}\n")
  }

  output
}

// Only an export has references.
pub fn move(preview: Preview, collisions: [Collision], references: read References?) -> Text {
  var output = "{preview.renames.size.with_noun("name is", "names are")} affected:\n"
  for rename in preview.renames {
    label = "  line {rename.line.number}:"
    output.add("{label} {rename.line.text}\n")
    output.add("{"->".pad_start(label.size)} {write_name(rename.after)}\n")
  }

  if references is some(found) { add_updates(edit output, found.affected) }

  output.add(
    if collisions.is_empty() {
      "No collisions.\n"
    } else {
      "{collisions.size.with_noun("collision", "collisions")}:\n"
    }
  )
  for collision in collisions {
    output.add("  {write_name(preview.moved_name(collision))}\n")
    output.add("    would land on {describe_entry(preview.staying, collision.occupant)}\n")
  }

  if preview.unknown_parent() is some(parent) {
    output.add(
      "The list has nothing at {write_name(parent)}. Check that it exists, and what it holds.\n"
    )
  }

  if preview.move.parent_left_for_top() is some(parent) {
    output.add("The new name has no container, so the branch would leave {write_name(parent)}. ")
    output.add("Check that --to is the whole name.\n")
  }

  if references is some(found) {
    for bystander in found.inherited(preview.renames) {
      line = bystander.line
      output.add(
        "Line {line.number} already refers to {line.text}, which would be a moved entry.\n"
      )
    }
  }

  output
}

fn add_updates(edit output: Text, updates: [Update]) {
  output.add(
    if updates.is_empty() {
      "No references are affected.\n"
    } else {
      "{updates.size.with_noun("reference is", "references are")} affected:\n"
    }
  )
  for update in updates {
    label = "  line {update.line.number}:"
    output.add("{label} {update.attribute}: {update.line.text}\n")
    output.add("{"in".pad_start(label.size)} {update.holder}\n")
    output.add("{"->".pad_start(label.size)} {write_name(update.after)}\n")
  }
}

fn describe_entry(directory: Directory, id: Id) -> Text {
  if directory.entry(id).lines.first() is some(line) { return "line {line.number}: {line.text}" }

  "a container of other names: {write_name(directory.name(id))}"
}
