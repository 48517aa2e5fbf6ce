// Makes up siblings, and works out the order of their tree. The model compares positions in these
// tables, and never uses the program's keys.
import ../reading { read_name }
import ../writing { write_path }

// In order. Each kind of character that can go on from a shorter attribute is here.
table Attribute | usual: Str | unusual: Str {
  number        | "1.2.3"    | "OID.1.2.3"
  deeper        | "1.2.3.4"  | "oid.1.2.3.4"
  larger        | "1.2.30"   | "OID.1.2.30"
  common        | "CN"       | "2.5.4.3"
  short         | "O"        | "organizationName"
  hyphen        | "O-x"      | "o-X"
  digit         | "O1"       | "o1"
  digits        | "O10"      | "o10"
  letter        | "OU"       | "2.5.4.11"
}

// In order. A binary value comes before any text.
table Value | usual: Str | unusual: Str {
  binary    | "#0401ff"  | "#0401FF"
  empty     | ""         | `" "`
  digit     | "0"        | `\30`
  letter    | "a"        | "#0c0141"
  words     | "a b"      | "A  B"
  longer    | "a0"       | "A0"
  last      | "z"        | "Z"
}

data Part { attribute: Attribute, value: Value, is_usual: Bool }
type Sibling = List<Part> where 1 <= it.size <= 3

pub type Siblings { listed: List<Sibling>, container: Sibling? }

fn spell(sibling: Sibling) -> Text {
  sibling
    .map(part => if part.is_usual {
      "{part.attribute.usual}={part.value.usual}"
    } else {
      "{part.attribute.unusual}={part.value.unusual}"
    })
    .join("+")
}

fn rank(sibling: Sibling) -> List<(Int, Int)> {
  Set.of(sibling.map(part => (Int(part.attribute), Int(part.value)))).keys().sorted()
}

fn Siblings.container_path(self) -> Text {
  if @container is some(container) { "/{spell(container)}" } else { "" }
}

fn Siblings.path(self, sibling: Sibling) -> Text { "{@container_path()}/{spell(sibling)}" }

pub fn Siblings.list(self) -> Text { @listed.map(sibling => "{@path(sibling)}\n").join("") }

// Returns the path of each row of the tree, in order.
pub fn Siblings.paths(self) -> List<Text> {
  var sorted = @listed.sorted_by(rank)
  sorted.dedup_by(rank)

  var paths = sorted.map(sibling => @path(sibling))
  if @container is not none and not paths.is_empty() { paths.insert(0, @container_path()) }
  paths.map(path => write_path(read_name(path)))
}
