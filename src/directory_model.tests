// Compares a Directory and a Preview with a plain model, without running a command. In the model,
// an entry is a list of levels, outermost first, and there are no spellings at all.
import ./directory { Directory, Line }
import ./moves { Move, Preview }
import ./names { Name }
import ./reading { read_name }

// In the order of their keys. `both` looks like `a` under `b` to anyone who misses the escape.
table Level | usual: Str   | unusual: Str {
  a         | "CN=a"       | "2.5.4.3=#130141"
  both      | `CN=a\,OU=b` | `commonName = "A,ou=B"`
  b         | "OU=b+UID=7" | `uid=\37 + ou=B`
}

data Spelled { level: Level, is_usual: Bool }
type Written = List<Spelled> where 1 <= it.size <= 3

fn text_of(written: Written) -> Text {
  written.reversed()
    .map(each => if each.is_usual { each.level.usual } else { each.level.unusual })
    .join(",")
}

fn name_of(written: Written) -> Name { read_name(text_of(written)) }

fn levels_of(written: Written) -> List<Int> { written.map(each => Int(each.level)) }

// A component has to be exactly one of the spellings above.
fn levels_in(name: Name) -> List<Int> {
  name.map(component => {
    Level.all.find_where(
      level => [level.usual, level.unusual].any(text => read_name(text) == [component])
    ) else panic("a component was changed")
  })
}

// Returns the listed entries and their containers, sorted.
fn existing(listed: [Written]) -> List<List<Int>> {
  var entries = List<List<Int>>()
  for written in listed {
    for size in 1..=written.size { entries.push_unique(levels_of(written)[..size]) }
  }

  entries.sorted()
}

test "a directory has each entry once, with its own lines" (listed: List<Written>) {
  var directory = Directory.new()
  for number, written in listed { directory.add(name_of(written), Line { number, text: "" }) }

  rows = directory.outline()
  entries = existing(listed)
  expect rows.map(row => levels_in(directory.name(row.id))) == entries
  for index, entry in entries {
    container = entry[..entry.size - 1]
    expect rows[index].depth == container.size
    expect rows[index].is_last == not entries[index + 1..].any(later => {
      later.size == entry.size and later.starts_with(container)
    })

    var numbers = List<Int>()
    for number, written in listed {
      if levels_of(written) == entry { numbers.push(number) }
    }

    expect directory.entry(rows[index].id).lines.map(line => line.number) == numbers
  }
}

// The model renames every entry that exists, and then looks for two with one name.
fn expect_move(from: Written, to: Written, listed: [Written]) {
  source = levels_of(from)
  target = levels_of(to)
  if target.size > source.size and target.starts_with(source) {
    expect Move.new(name_of(from), name_of(to)) fails moves.IntoItself {}
    return
  }

  var preview = Preview.new(Move.new(name_of(from), name_of(to)))
  var renames = List<(Int, List<Int>)>()
  for number, written in listed {
    preview.add(name_of(written), Line { number, text: "" })
    if levels_of(written).strip_prefix(source) is some(rest) {
      renames.push((number, target + rest))
    }
  }

  expect preview.renames.map(rename => (rename.line.number, levels_in(rename.after))) == renames

  entries = existing(listed)
  after = entries.map(entry => if entry.strip_prefix(source) is some(rest) {
    target + rest
  } else {
    entry
  })

  var collisions = List<(List<Int>, List<Int>)>()
  for i, moved in entries {
    for j, other in entries {
      if i != j and after[i] == after[j] and moved.starts_with(source) {
        collisions.push((moved, other))
      }
    }
  }

  found = preview.collisions().map(
    each => (levels_in(preview.moved_name(each)), levels_in(preview.staying.name(each.occupant)))
  )
  expect found.sorted() == collisions
}

test "a move agrees with the model" (from: Written, to: Written, listed: List<Written>) {
  expect_move(from, to, listed)
}

// Returns every name of two levels or fewer that's made of `a` and `b`.
fn short_names(is_usual: Bool) -> List<Written> {
  levels = [Spelled { level: :a, is_usual }, Spelled { level: :b, is_usual }]
  var all = List<Written>()
  for outer in levels {
    all.push([outer])
    for inner in levels { all.push([outer, inner]) }
  }

  all
}

test "every small move agrees with the model" {
  from = each(short_names(true))
  to = each(short_names(false))
  for first in short_names(false) {
    for second in short_names(true) {
      expect_move(from, to, [first + [second[0]], second, second + [first[0]]])
    }
  }
}
