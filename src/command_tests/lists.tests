// Tests duplicates and tree, on a list of names.
import unicode
import server/scenarios { run_command }
import /src/main { lines, prints, refuses, staff, with_tool }
import ./order_model { Siblings }
import ./report_model { Ticket }

// Reads a drawing as a person would: a row is in the nearest one above it that's one step further
// left. Returns the path of each row.
fn paths_in(drawing: Str) -> List<Text> {
  var paths = List<Text>(), trail = List<Str>()
  for row in drawing.lines() {
    (margin, component) = unicode.split_prefix_where(row, c => c is ' ' | '│' | '├' | '└' | '─')
    depth = margin.char_count() / 4
    expect margin.char_count() % 4 == 0 and depth <= trail.size
    trail.truncate(depth)
    trail.push(component)
    paths.push("/" + trail.join("/"))
  }

  paths
}

test "duplicates groups the spellings of each entry" with scenarios {
  with_tool(() => {
    expected = prints([
      "/DC=com/DC=example/OU=Field/CN=Lee+UID=7",
      "  line 2: CN=Lee+UID=7,OU=Field,DC=example,DC=com",
      "  line 5: /DC=com/DC=example/OU=Field/uid=7+cn=LEE",
      "5 names for 4 entries.",
    ])

    expect run_command("duplicates staff") == expected
    expect run_command("duplicates -", lines(staff)) == expected
    expect run_command("duplicates", "") == prints(["0 names for 0 entries."])
    expect run_command("duplicates", "O=a\n\nO=a\u{7}\n")
      == prints(["/O=a", "  line 1: O=a", `  line 3: O=a\07`, "2 names for 1 entry."])
    expect run_command("duplicates x") == refuses([`"x": no such file or folder`])
  })
}

test "the whole report of duplicates agrees with the model" (ticket: Ticket) with scenarios {
  with_tool(() => {
    expect run_command("duplicates", ticket.list())
      == prints(ticket.duplicates().map(line => line[..]))
  })
}

test "a group has all its lines, and groups come in the order of their first lines" with scenarios {
  with_tool(() => {
    listed = lines(["CN=x,O=a", "O=b", "O=a", "o=B", "o=A", "/O=b"])
    expect run_command("duplicates", listed) == prints([
      "/O=b",
      "  line 2: O=b",
      "  line 4: o=B",
      "  line 6: /O=b",
      "/O=a",
      "  line 3: O=a",
      "  line 5: o=A",
      "6 names for 3 entries.",
    ])
  })
}

test "the tree has each entry once, sorted, under its real container" with scenarios {
  with_tool(() => {
    expect run_command("tree", lines(staff + ["CN=x,O=Other", "CN=y,dc=biz,DC=COM"])) == prints([
      "DC=com",
      "├── dc=biz",
      "│   └── CN=y",
      "└── DC=example",
      "    ├── CN=Bot,OU=Sales",
      "    ├── OU=Field",
      "    │   └── CN=Lee+UID=7",
      "    └── OU=Sales",
      "        └── CN=Doe, Pat",
      "O=Other",
      "└── CN=x",
    ])

    expect run_command("tree", "") == prints([])
    expect run_command("tree staff") == run_command("tree", lines(staff))
  })
}

test "an attribute is drawn before a longer one that begins with it" with scenarios {
  siblings: [Str] = [
    "O1=z",
    "O-x=z",
    "O1=a+O=y",
    "O=z",
    "organizationName=b",
    "extensionAttribute10=a",
    "extensionAttribute1=b",
  ]

  with_tool(() => {
    expect run_command("tree", siblings.map(each => "{each},DC=com\n").join("")) == prints([
      "DC=com",
      "├── extensionAttribute1=b",
      "├── extensionAttribute10=a",
      "├── organizationName=b",
      "├── O1=a+O=y",
      "├── O=z",
      "├── O-x=z",
      "└── O1=z",
    ])
  })
}

test "a binary value is drawn before any text" with scenarios {
  listed = lines(["CN=a,O=x", "CN=,O=x", "CN=#0401ff,O=x", `CN=\#1,O=x`, "cn=#0c0141,o=X"])
  with_tool(() => {
    expect run_command("tree -", listed)
      == prints(["O=x", "├── CN=#0401ff", "├── CN=", `├── CN=\#1`, "└── CN=a"])
  })
}

test "the drawn tree shows each entry of the model once" (ticket: Ticket) with scenarios {
  with_tool(() => {
    drawn = run_command("tree", ticket.list())
    expect drawn.exit_code == 0
    expect paths_in(drawn.stdout).sorted() == ticket.paths().sorted()
  })
}

test "siblings are drawn by attribute and then value" (siblings: Siblings) with scenarios {
  with_tool(() => {
    expect paths_in(run_command("tree", siblings.list()).stdout) == siblings.paths()
  })
}
