// What move says of the references in an export.
import shlex { quote }
import server/scenarios { run_command, write_file }
import /src/main { lines, pat, prints, refuses, refuses_line, sales, with_tool }
import /src/reading
import ./export_model { Export }

fn warnings(command: Str, export: [Str]) -> List<Text> {
  answer = run_command("{command} --ldif", lines(export))
  expect answer.exit_code == 0
  answer.stdout.lines().filter(line => line.starts_with("Line ")).map(line => "{line}")
}

test "a move lists the references into the branch, wherever they're held" with scenarios {
  export: [Str] = [
    "dn: OU=Field,DC=com",
    "changetype: add",
    "",
    `dn: CN=Doe\, Pat,OU=Sales,DC=com`,
    "changetype: add",
    `distinguishedName: CN=Doe\, Pat,OU=Sales,DC=com`,
    "objectGUID:: //4ACQrI",
    "manager:: Q049Sm9zw6ksT1U9U2FsZXMsREM9Y29t",
    "homeDirectory: /DC=com/OU=Sales/CN=Pat",
    "",
    "dn: CN=VPN, DC=com",
    "changetype: add",
    `Member;range=0-*: cn=doe\2c pat,ou=sa`,
    " les,dc=com",
    `member: CN=Bot\,OU=Sales,DC=com`,
    "member:",
    "seeAlso: OU=Sales,DC=com",
  ]

  with_tool(() => {
    write_file("export.ldif", export.join("\r\n") + "\r\n")
    expect run_command("move OU=Sales,DC=com export.ldif --ldif --into OU=Field,DC=com") == prints([
      "1 name is affected:",
      `  line 4: CN=Doe\, Pat,OU=Sales,DC=com`,
      `       -> CN=Doe\, Pat,OU=Sales,OU=Field,DC=com`,
      "3 references are affected:",
      "  line 8: manager: CN=José,OU=Sales,DC=com",
      `       in CN=Doe\, Pat,OU=Sales,DC=com`,
      "       -> CN=José,OU=Sales,OU=Field,DC=com",
      `  line 13: Member;range=0-*: cn=doe\2c pat,ou=sales,dc=com`,
      "        in CN=VPN, DC=com",
      `        -> cn=doe\, pat,OU=Sales,OU=Field,DC=com`,
      "  line 17: seeAlso: OU=Sales,DC=com",
      "        in CN=VPN, DC=com",
      "        -> OU=Sales,OU=Field,DC=com",
      "No collisions.",
    ])
  })
}

test "only a move refuses a member that isn't a name" with scenarios {
  export = lines([
    "dn: CN=Lee,OU=Sales,DC=com",
    "",
    "dn: CN=VPN,DC=com",
    "description: Doe, Pat",
    "member: CN=Doe, Pat,OU=Sales,DC=com",
  ])

  with_tool(() => {
    reason = "at 'Pat': {reading.Mistake.no_equals.message}"
    expect run_command("move OU=Sales,DC=com --ldif --to OU=Field,DC=com", export)
      == refuses_line(5, "member has to be a distinguished name: {reason}")
    expect run_command("duplicates --ldif", export) == prints(["2 names for 2 entries."])
  })
}

test "a reference is shown safely, and so are its attribute and its holder" with scenarios {
  with_tool(() => {
    export = "dn: /O=a\u{200b}\nowner;\u{1b}[2J: CN=\u{202e}x,O=a"
    expect run_command("move O=a --to O=b --ldif", export) == prints([
      "1 name is affected:",
      `  line 1: /O=a\E2\80\8B`,
      "       -> O=b",
      "1 reference is affected:",
      `  line 2: owner;\1B[2J: CN=\E2\80\AEx,O=a`,
      `       in /O=a\E2\80\8B`,
      `       -> CN=\E2\80\AEx,O=b`,
      "No collisions.",
    ])
  })
}

test "a reference doesn't show that the branch exists" with scenarios {
  with_tool(() => {
    expect run_command("move O=a --to O=b --ldif", "dn: O=c\nmember: CN=x,O=a")
      == refuses(["the list has nothing at or under O=a"])
  })
}

test "a move warns of a reference that a moved entry would inherit" with scenarios {
  export = lines([
    "dn: CN=Lee+UID=7,OU=Sales,DC=com",
    "",
    "dn: CN=Admins,DC=com",
    "member: uid=7+cn=LEE,ou=sales,ou=field,dc=com",
    "member: CN=Kim,OU=Sales,OU=Field,DC=com",
    "owner: CN=Lee+UID=7,OU=Sales,DC=com",
  ])

  with_tool(() => {
    expect run_command("move OU=Sales,DC=com --ldif --into OU=Field,DC=com", export) == prints([
      "1 name is affected:",
      "  line 1: CN=Lee+UID=7,OU=Sales,DC=com",
      "       -> CN=Lee+UID=7,OU=Sales,OU=Field,DC=com",
      "1 reference is affected:",
      "  line 6: owner: CN=Lee+UID=7,OU=Sales,DC=com",
      "       in CN=Admins,DC=com",
      "       -> CN=Lee+UID=7,OU=Sales,OU=Field,DC=com",
      "No collisions.",
      "The list has nothing at OU=Field,DC=com. Check that it exists, and what it holds.",
      "Line 4 already refers to uid=7+cn=LEE,ou=sales,ou=field,dc=com, which would be a moved entry.",
    ])
  })
}

test "only an unaffected reference to a record's new name is warned of, and once" with scenarios {
  with_tool(() => {
    // The records come later, and one is there twice. Their container is only implied.
    export: [Str] = [
      "dn: O=c",
      "member: CN=2,O=b",
      "member: O=b",
      "member: CN=x,CN=1,O=b",
      "seeAlso: cn=1\u{7},o=B",
      "entryDN: CN=1,O=b",
      "\ndn: CN=1,O=a\n\ndn: CN=2,O=a\n\ndn: cn=2,o=a",
    ]

    expect warnings("move O=a --to O=b", export) == [
      "Line 2 already refers to CN=2,O=b, which would be a moved entry.",
      `Line 5 already refers to cn=1\07,o=B, which would be a moved entry.`,
    ]

    // This reference moves along with its entry, whose name stays the same.
    expect warnings("move O=a --to o=A", ["dn: O=a", "member: O=a"]).is_empty()
  })
}

test "an export's move is its list's, with the model's references" (export: Export) with scenarios {
  (ticket, written) = (export.ticket, export.write())
  move = "move {quote(ticket.text(ticket.from))} --to {quote(ticket.text(ticket.to))}"
  with_tool(() => {
    var expected = run_command(move, written.list)
    if ticket.outcome(ticket.to) is :report(_, _) {
      report = expected.stdout.lines().map(line => "{line}")
      at = report.find_where(line => line.contains("collision")) else panic("it has a heading")
      (updates, inherited) = export.reference_lines()
      whole = report[..at] + updates + report[at..] + inherited
      expected.stdout = lines(whole.map(line => line[..]))
    }

    expect run_command("{move} --ldif", written.export) == expected
  })
}
