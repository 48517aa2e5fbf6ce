// The text that the commands print about a list of names.
import ./directory { Directory }
import ./writing { write_path, write_path_component }

// Lists each entry that has more than one line, with the ways that it was written.
pub fn duplicates(directory: Directory) -> Text {
  listed = directory.listed()
  var output = "", line_count = 0
  for id in listed {
    lines = directory.entry(id).lines
    line_count += lines.size
    if lines.size == 1 { continue }

    output.add("{write_path(directory.name(id))}\n")
    for line in lines { output.add("  line {line.number}: {line.text}\n") }
  }

  output
    + "{line_count.with_noun("name", "names")} for {listed.size.with_noun("entry", "entries")}.\n"
}

pub fn tree(directory: Directory) -> Text {
  // The margin has a piece for each container of the current row, apart from the outermost.
  var output = "", margin = List<Str>()
  for row in directory.outline() {
    if row.depth > 0 {
      margin.truncate(row.depth - 1)
      output.add(margin.join(""))
      output.add(if row.is_last { "└── " } else { "├── " })
      margin.push(if row.is_last { "    " } else { "│   " })
    }

    output.add("{write_path_component(directory.entry(row.id).component)}\n")
  }

  output
}
