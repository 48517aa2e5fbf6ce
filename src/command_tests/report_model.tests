// Makes up a move as a ticket might bring it, with awkward values in mixed spellings, and works out
// the whole report that each command should print. The model compares numbers, and never uses the
// program's matching or moves.
import codec
import ../reading { read_name }
import ../writing { write_name, write_path }

// No two of these match, though several would if an escape or an accent were missed.
table Word | usual: Str | unusual: Str {
  plain    | "a"        | " A"
  comma    | "a,OU=a"   | "A,ou=A"
  plus     | "a+OU=a"   | "A+ou=a"
  slash    | "a/OU=a"   | "A/OU=A"
  escape   | `a\`       | `A\`
  quote    | `"a"`      | `"A"`
  hash     | "#0c0161"  | "#0C0161"
  accent   | "á"        | "A\u{301}"
  spaced   | "a a"      | "a \u{200a}A"
  tabbed   | "a b"      | "A\tB"
  empty    | ""         | " "
}

data Pair { is_unit: Bool, word: Word }
type Level = List<Pair> where 1 <= it.size <= 3
type Levels = List<Level> where 2 <= it.size <= 4
pub type Style = escaped | quoted | hex | encoded

// A ticket's names pick from the same few levels, and many start from the container's old or new
// name, so that they often meet.
pub data Step { pick: u8, style: Style }
type Steps = List<Step> where 1 <= it.size <= 3
type Start = root | old_name | new_name
data Listed { start: Start, style: Style, steps: Steps, is_path: Bool, has_gap: Bool }
type Lines = List<Listed> where it.size <= 12

pub type Ticket { levels: Levels, pub from: Steps, pub to: Steps, lines: Lines }

fn Ticket.level(self, step: Step) -> read Level { @levels[step.pick % @levels.size] }

// Each level becomes the set of its pairs.
fn Ticket.entry(self, steps: [Step]) -> List<Set<Int>> {
  steps.map(step => Set.of(@level(step).map(pair => Int(pair.word) * 2 + Int(pair.is_unit))))
}

fn spell(pair: Pair, style: Style) -> Text {
  (short, long, number) = if pair.is_unit {
    ("OU", "ou", "2.5.4.11")
  } else {
    ("CN", "commonName", "2.5.4.3")
  }

  odd = pair.word.unusual
  match style {
    :escaped => "{short}={with_backslashes(pair.word.usual, `\",+/#`)}"
    :quoted => " {long} = \"{with_backslashes(pair.word.usual, `\"`)}\" "
    :hex => "{long}={odd.bytes.map(byte => `\` + Int(byte).hex(2)).join("")}"
    :encoded => "OID.{number}=#0c{odd.size.hex(2)}{codec.hex(odd)}"
  }
}

fn with_backslashes(value: Str, special: Str) -> Text {
  value.char_list().map(c => if special.contains("{c}") { `\` + "{c}" } else { "{c}" }).join("")
}

pub fn Ticket.text(self, steps: [Step], is_path: Bool = false) -> Text {
  components = steps.map(step => {
    parts = @level(step).map(pair => spell(pair, step.style))
    (if step.style is :hex { parts.reversed() } else { parts }).join("+")
  })

  if is_path { "/" + components.join("/") } else { components.reversed().join(",") }
}

pub fn Ticket.printed(self, steps: [Step]) -> Text { write_name(read_name(@text(steps))) }

pub data Row { number: Int, text: Text, steps: List<Step> }

pub fn Ticket.rows(self) -> List<Row> {
  var rows = List<Row>(), number = 0
  for line in @lines {
    start: [Step] = match line.start {
      :root => []
      :old_name => @from
      :new_name => @to
    }

    steps = start.map(step => Step { ..step, style: line.style }) + line.steps
    number += if line.has_gap { 2 } else { 1 }
    rows.push(Row { number, text: @text(steps, line.is_path), steps })
  }

  rows
}

pub fn Ticket.list(self) -> Text {
  var list = ""
  for index, row in @rows() {
    list.add("{if @lines[index].has_gap { " \n" } else { "" }}{row.text}\n")
  }

  list
}

pub fn Ticket.is_within(self, steps: [Step], container: [Step]) -> Bool {
  @entry(steps.first_items(container.size)) == @entry(container)
}

pub fn Ticket.is_same(self, first: [Step], second: [Step]) -> Bool {
  @entry(first) == @entry(second)
}

pub fn Ticket.is_under(self, name: [Step], container: [Step]) -> Bool {
  any size in 1..name.size { @is_same(name[..size], container) }
}

// Returns the container's old and new names, and the first that's listed.
pub fn Ticket.some_names(self) -> List<List<Step>> {
  [@from.list(), @to.list()].list() + @rows().first_items(1).map(row => row.steps)
}

// Describes the entry with this name, if there's one that doesn't move.
fn Ticket.occupant(self, name: [Step]) -> Text? {
  if @is_within(name, @from) { return none }
  rows = @rows()
  if rows.first_where(row => @entry(row.steps) == @entry(name)) is some(row) {
    return "line {row.number}: {row.text}"
  }

  // The container that moves appeared first.
  known = [@from.list()] + rows.map(row => row.steps)
  "a container of other names: {@printed(try @first_spelling(name, known))}"
}

// Each level is spelled as it first appeared.
fn Ticket.first_spelling(self, name: [Step], known: [List<Step>]) -> List<Step>? {
  var spelled = List<Step>()
  for depth in 1..=name.size {
    spelled.push((try known.first_where(steps => @is_within(steps, name[..depth])))[depth - 1])
  }

  spelled
}

pub type Outcome = refused(Text) | report(lines: List<Text>, is_clear: Bool)

pub fn Ticket.outcome(self, to: [Step]) -> Outcome {
  if to.size > @from.size and @is_within(to, @from) {
    return :refused("a container can't move into itself")
  }

  branch = @rows().filter(row => @is_within(row.steps, @from))
  if branch.is_empty() {
    return :refused("the list has nothing at or under {@printed(@from)}")
  }

  var lines = ["{branch.size.with_noun("name is", "names are")} affected:"].list()
  var collisions = List<Text>(), seen = List<List<Set<Int>>>()
  for row in branch {
    inner = row.steps[@from.size..]
    lines.push("  line {row.number}: {row.text}")
    lines.push("{" ".repeat(6 + "{row.number}".size)}-> {@printed(to + inner)}")
    for depth in 0..=inner.size {
      after = to + inner[..depth]
      if not seen.has(@entry(after)) and @occupant(after) is some(occupant) {
        seen.push(@entry(after))
        collisions.push("  {@printed(@from + inner[..depth])}\n    would land on {occupant}")
      }
    }
  }

  count = collisions.size.with_noun("collision", "collisions")
  lines.push(if collisions.is_empty() { "No collisions." } else { "{count}:" })
  lines.extend(collisions)

  parent = to[..to.size - 1]
  if not parent.is_empty() and @occupant(parent) is none {
    lines.push(
      "The list has nothing at {@printed(parent)}. Check that it exists, and what it holds."
    )
  }

  if to.size == 1 and @from.size > 1 {
    lines.push(
      "The new name has no container, so the branch would leave {@printed(@from[..@from.size - 1])}. "
        + "Check that --to is the whole name."
    )
  }

  :report(lines, collisions.is_empty())
}

pub fn Ticket.duplicates(self) -> List<Text> {
  rows = @rows()
  var lines = List<Text>(), entries = 0
  for row in rows {
    group = rows.filter(other => @is_same(other.steps, row.steps))
    if group[0].number != row.number { continue }
    entries += 1
    if group.size < 2 { continue }

    spelled = @first_spelling(row.steps, rows.map(each => each.steps)) else panic("it's listed")
    lines.push(write_path(read_name(@text(spelled))))
    for each in group { lines.push("  line {each.number}: {each.text}") }
  }

  lines.push("{rows.size.with_noun("name", "names")} for {entries.with_noun("entry", "entries")}.")
  lines
}

// Returns the path of each entry that the list has or implies.
pub fn Ticket.paths(self) -> List<Text> {
  known = @rows().map(row => row.steps)
  var paths = List<Text>()
  for steps in known {
    for size in 1..=steps.size {
      spelled = @first_spelling(steps[..size], known) else panic("it's listed")
      paths.push_unique(write_path(read_name(@text(spelled))))
    }
  }

  paths
}
