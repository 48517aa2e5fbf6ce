// Tests move, on a list of names.
import shlex { quote }
import server/scenarios { CommandResult, run_command, write_file }
import /src/main { lines, pat, prints, refuses, refuses_line, sales, staff, with_tool }
import ./report_model { Outcome, Ticket }

fn leaves(parent: Str) -> Text {
  "The new name has no container, so the branch would leave {parent}. "
    + "Check that --to is the whole name."
}

fn result_of(outcome: Outcome) -> CommandResult {
  match outcome {
    :refused(message) => refuses([message])
    :report(report, is_clear) => prints(report.map(line => line[..]), if is_clear { 0 } else { 1 })
  }
}

test "a clear move lists the affected names" with scenarios {
  with_tool(() => {
    expect run_command("move {sales} staff --into OU=Field,DC=example,DC=com") == prints([
      "1 name is affected:",
      `  line 1: CN=Doe\, Pat,OU=Sales,DC=example,DC=com`,
      `       -> CN=Doe\, Pat,OU=Sales,OU=Field,DC=example,DC=com`,
      "No collisions.",
    ])

    expect run_command("move O=a --into /O=b", "O=a") == prints([
      "1 name is affected:",
      "  line 1: O=a",
      "       -> O=a,O=b",
      "No collisions.",
      "The list has nothing at O=b. Check that it exists, and what it holds.",
    ])
  })
}

test "--into takes the whole parent, and spells the container as the command does" with scenarios {
  with_tool(() => {
    parent = "OU=e,OU=d,OU=c,OU=b,O=x"
    expect run_command("move ou=A,O=x --into {parent}", lines(["CN=1,OU=a,O=x", parent]))
      == prints([
        "1 name is affected:",
        "  line 1: CN=1,OU=a,O=x",
        "       -> CN=1,ou=A,{parent}",
        "No collisions.",
      ])
  })
}

test "a move with collisions lists them and exits with 1" with scenarios {
  with_tool(() => {
    listed = lines(["CN=Pat,O=a", "CN=Lee,O=a", "cn=PAT, o=b"])
    expect run_command("move O=a --to O=B", listed) == prints(
      [
        "2 names are affected:",
        "  line 1: CN=Pat,O=a",
        "       -> CN=Pat,O=B",
        "  line 2: CN=Lee,O=a",
        "       -> CN=Lee,O=B",
        "2 collisions:",
        "  O=a",
        "    would land on a container of other names: o=b",
        "  CN=Pat,O=a",
        "    would land on line 3: cn=PAT, o=b",
      ],
      1,
    )
  })
}

test "a rename with half a name gets a warning" with scenarios {
  to = each("OU=Field", "DC=com/OU=Field")
  with_tool(() => {
    listed = lines(["CN=Lee,OU=Sales,DC=com", "CN=Lee,OU=Field,DC=com"])
    expect run_command("move OU=Sales,DC=com --to {to}", listed) == prints([
      "1 name is affected:",
      "  line 1: CN=Lee,OU=Sales,DC=com",
      "       -> CN=Lee,{to}",
      "No collisions.",
      leaves("DC=com"),
    ])
  })
}

test "that warning names the whole parent, and comes before those of references" with scenarios {
  export = "dn: CN=Lee,{sales}\n\ndn: CN=Lee,OU=Field,DC=example,DC=com\nseeAlso: CN=Lee,OU=Field\n"
  with_tool(() => {
    expect run_command("move /DC=com/DC=example/OU=Sales --to OU=Field --ldif", export) == prints([
      "1 name is affected:",
      "  line 1: CN=Lee,OU=Sales,DC=example,DC=com",
      "       -> CN=Lee,OU=Field",
      "No references are affected.",
      "No collisions.",
      leaves("DC=example,DC=com"),
      "Line 4 already refers to CN=Lee,OU=Field, which would be a moved entry.",
    ])
  })
}

test "that warning is given even if the move collides" with scenarios {
  with_tool(() => {
    write_file("staff.txt", "CN=Lee,OU=Sales,DC=com\n\ncn=LEE,ou=field\n")
    expect run_command("move OU=Sales,DC=com staff.txt --to OU=Field") == prints(
      [
        "1 name is affected:",
        "  line 1: CN=Lee,OU=Sales,DC=com",
        "       -> CN=Lee,OU=Field",
        "2 collisions:",
        "  OU=Sales,DC=com",
        "    would land on a container of other names: ou=field",
        "  CN=Lee,OU=Sales,DC=com",
        "    would land on line 3: cn=LEE,ou=field",
        leaves("DC=com"),
      ],
      1,
    )
  })
}

test "renaming a container that's already at the top gets no warning" with scenarios {
  with_tool(() => {
    expect run_command("move O=Acme --to O=Apex", "CN=Lee,O=Acme\n") == prints([
      "1 name is affected:",
      "  line 1: CN=Lee,O=Acme",
      "       -> CN=Lee,O=Apex",
      "No collisions.",
    ])
  })
}

test "a move's whole report agrees with the model" (ticket: Ticket, is_path: Bool) with scenarios {
  with_tool(() => {
    from = ticket.text(ticket.from, is_path)
    expect run_command("move {quote(from)} --to {quote(ticket.text(ticket.to))}", ticket.list())
      == result_of(ticket.outcome(ticket.to))

    for parent in ticket.some_names() {
      expect run_command("move {quote(from)} --into {quote(ticket.text(parent))}", ticket.list())
        == result_of(ticket.outcome(parent + ticket.from.last_items(1)))
    }
  })
}

test "a move that can't be previewed is refused" with scenarios {
  with_tool(() => {
    needs_one = refuses(["move needs either --into PARENT or --to NAME"])
    expect run_command("move {sales} staff") == needs_one
    expect run_command("move {sales} staff --to O=a --into O=b") == needs_one
    expect run_command("move {sales} staff --into {quote(pat)}")
      == refuses(["a container can't move into itself"])
    expect run_command("move OU=Sale,DC=com staff --to O=a")
      == refuses(["the list has nothing at or under OU=Sale,DC=com"])
    expect run_command("move O=a --to O=b", lines(["O=a", "O=b,"]))
      == refuses_line(2, "a separator has nothing on one side of it")
  })
}

test "a container can't move into another spelling of itself" with scenarios {
  command = "move OU=Sales,DC=com --into OU=East,ou=SALES,DC=com"
  with_tool(() => {
    expect run_command(command, "CN=Lee,OU=Sales,DC=com\n")
      == refuses(["a container can't move into itself"])
  })
}

test "a second destination is refused, even if it's the same" with scenarios {
  option = each("--to", "--into")
  (first, second) = each([
    ("OU=Field,DC=com", "OU=New,DC=com"),
    ("OU=Field,DC=com", "OU=Field,DC=com"),
    ("nonsense", "OU=New,DC=com"),
  ])

  with_tool(() => {
    listed = lines(["CN=Lee,OU=Sales,DC=com", "CN=Lee,OU=Field,DC=com"])
    expect run_command("move OU=Sales,DC=com {option} {first} {option} {second}", listed)
      == refuses(["{option} was given twice (see --help)"])
  })
}
