// Tests the command line as a whole, and has the helpers for the tests in command_tests/. All of
// them run the real main on a simulated machine, by `run_command`, which reads quotes as a shell
// does.
import shlex { quote }
import sim
import server/scenarios { CommandResult, run_command, start_command, write_file }
import ./command_tests/export_model { Export, Searches }

pub const pat = `CN=Doe\, Pat,OU=Sales,DC=example,DC=com`
pub const sales = "OU=Sales,DC=example,DC=com"
pub const pat_path = "/DC=com/DC=example/OU=Sales/CN=Doe, Pat"

pub const has_line_break =
  `a name has to be on one line, and a line break in a value needs a hex escape, such as \0A`

pub const has_tab = `a name can't have a bare tab: a second column has to be removed, and a tab in a value is written \09`

pub const staff: [Str] = [
  `CN=Doe\, Pat,OU=Sales,DC=example,DC=com`,
  `CN=Lee+UID=7,OU=Field,DC=example,DC=com`,
  `ou=field, dc=example, dc=com`,
  `CN=Bot\,OU=Sales,DC=example,DC=com`,
  `/DC=com/DC=example/OU=Field/uid=7+cn=LEE`,
]

// The commands that read a list, or with --ldif an export.
pub const list_commands: [Str] = ["duplicates", "tree", "move O=a --to O=b"]

// Every command that reads lines of standard input.
pub const line_commands: List<Str> = ["to-path", "to-path --short", "to-name"] + list_commands

// Each place where the command line takes a name.
pub const name_places: [Str] = [
  "explain NAME",
  "to-path O=a NAME",
  "to-path --short O=a NAME",
  "to-name NAME",
  "same NAME O=a",
  "same O=a NAME",
  "under NAME O=a",
  "under O=a NAME",
  "move NAME --to O=b",
  "move O=a --to NAME",
  "move O=a --into NAME",
]

pub fn with_name(command: Str, name: Str) -> Text { command.replace("NAME", quote(name)) }

pub fn with_tool(scene: fn()) {
  scenarios.run(main, autostart: false, files: [("staff", lines(staff))], scene)
}

pub fn lines(texts: [Str]) -> Text { texts.map(text => "{text}\n").join("") }

pub fn prints(output: [Str], exit_code: Int = 0) -> CommandResult {
  CommandResult { exit_code, stdout: lines(output) }
}

pub fn refuses(messages: [Str]) -> CommandResult {
  CommandResult { exit_code: 2, stderr: messages.map(message => "untangle: {message}\n").join("") }
}

pub fn refuses_line(number: Int, message: Str) -> CommandResult {
  refuses(["line {number}: {message}", "1 line couldn't be read"])
}

// If a name is read, then spoiling it has to stop the answer. This tries each command with up to
// three names, each given in any of these ways.
test "no name on the command line is left out of an answer unread" with scenarios {
  ways = ["", "-- ", "--to ", "--to=", "--into ", "--into="]
  names = ["/O=a", "/O=b", "/O=c"]
  command = each("explain", "to-path", "to-name", "same", "under", "duplicates", "tree", "move")
  with_tool(() => {
    var command_lines: List<Text> = [command]
    for count in 1..=names.size {
      command_lines =
        command_lines.flat_map(start => { ways.map(way => "{start} {way}{names[count - 1]}") })

      for line in command_lines {
        if run_command(line, lines(names)).exit_code == 2 { continue }
        for name in names[..count] {
          spoiled = run_command(line.replace(name, "nonsense"), lines(names))
          expect spoiled.exit_code == 2 and spoiled.stdout == ""
          expect spoiled.stderr.contains("nonsense")
        }
      }
    }
  })
}

test "help and a wrong command" with scenarios {
  with_tool(() => {
    expect run_command("--help").stdout.contains("to-path")
    expect run_command("tangle").exit_code == 2
  })
}

test "a reader that goes away ends the tool with 141" with scenarios {
  with_tool(() => {
    process = start_command("to-path O=a")
    process.close_output()
    expect process.wait_for_exit(1m) == 141
  })
}

test "a move lists the references into the branch, wherever they're held" with scenarios {
  export: [Str] = [
    "dn: OU=Field,DC=com",
    "changetype: add",
    "",
    `dn: CN=Doe\, Pat,OU=Sales,DC=com`,
    "changetype: add",
    `distinguishedName: CN=Doe\, Pat,OU=Sales,DC=com`,
    "objectGUID:: //4ACQrI",
    "manager:: Q049Sm9zw6ksT1U9U2FsZXMsREM9Y29t",
    "homeDirectory: /DC=com/OU=Sales/CN=Pat",
    "",
    "dn: CN=VPN, DC=com",
    "changetype: add",
    `Member;range=0-*: cn=doe\2c pat,ou=sa`,
    " les,dc=com",
    `member: CN=Bot\,OU=Sales,DC=com`,
    "member:",
    "seeAlso: OU=Sales,DC=com",
  ]

  with_tool(() => {
    write_file("export.ldif", export.join("\r\n") + "\r\n")
    expect run_command("move OU=Sales,DC=com export.ldif --ldif --into OU=Field,DC=com") == prints([
      "1 name is affected:",
      `  line 4: CN=Doe\, Pat,OU=Sales,DC=com`,
      `       -> CN=Doe\, Pat,OU=Sales,OU=Field,DC=com`,
      "3 references are affected:",
      "  line 8: manager: CN=José,OU=Sales,DC=com",
      `       in CN=Doe\, Pat,OU=Sales,DC=com`,
      "       -> CN=José,OU=Sales,OU=Field,DC=com",
      `  line 13: Member;range=0-*: cn=doe\2c pat,ou=sales,dc=com`,
      "        in CN=VPN, DC=com",
      `        -> cn=doe\, pat,OU=Sales,OU=Field,DC=com`,
      "  line 17: seeAlso: OU=Sales,DC=com",
      "        in CN=VPN, DC=com",
      "        -> OU=Sales,OU=Field,DC=com",
      "No collisions.",
    ])
  })
}

test "only a move refuses a member that isn't a name" with scenarios {
  export = lines([
    "dn: CN=Lee,OU=Sales,DC=com",
    "",
    "dn: CN=VPN,DC=com",
    "description: Doe, Pat",
    "member: CN=Doe, Pat,OU=Sales,DC=com",
  ])

  with_tool(() => {
    reason = "at 'Pat': {reading.Mistake.no_equals.message}"
    expect run_command("move OU=Sales,DC=com --ldif --to OU=Field,DC=com", export)
      == refuses_line(5, "member has to be a distinguished name: {reason}")
    expect run_command("duplicates --ldif", export) == prints(["2 names for 2 entries."])
  })
}

test "a reference is shown safely, and so are its attribute and its holder" with scenarios {
  with_tool(() => {
    export = "dn: /O=a\u{200b}\nowner;\u{1b}[2J: CN=\u{202e}x,O=a"
    expect run_command("move O=a --to O=b --ldif", export) == prints([
      "1 name is affected:",
      `  line 1: /O=a\E2\80\8B`,
      "       -> O=b",
      "1 reference is affected:",
      `  line 2: owner;\1B[2J: CN=\E2\80\AEx,O=a`,
      `       in /O=a\E2\80\8B`,
      `       -> CN=\E2\80\AEx,O=b`,
      "No collisions.",
    ])
  })
}

test "a reference doesn't show that the branch exists" with scenarios {
  with_tool(() => {
    expect run_command("move O=a --to O=b --ldif", "dn: O=c\nmember: CN=x,O=a")
      == refuses(["the list has nothing at or under O=a"])
  })
}

test "a move warns of a reference that a moved entry would inherit" with scenarios {
  export = lines([
    "dn: CN=Lee+UID=7,OU=Sales,DC=com",
    "",
    "dn: CN=Admins,DC=com",
    "member: uid=7+cn=LEE,ou=sales,ou=field,dc=com",
    "member: CN=Kim,OU=Sales,OU=Field,DC=com",
    "owner: CN=Lee+UID=7,OU=Sales,DC=com",
  ])

  with_tool(() => {
    expect run_command("move OU=Sales,DC=com --ldif --into OU=Field,DC=com", export) == prints([
      "1 name is affected:",
      "  line 1: CN=Lee+UID=7,OU=Sales,DC=com",
      "       -> CN=Lee+UID=7,OU=Sales,OU=Field,DC=com",
      "1 reference is affected:",
      "  line 6: owner: CN=Lee+UID=7,OU=Sales,DC=com",
      "       in CN=Admins,DC=com",
      "       -> CN=Lee+UID=7,OU=Sales,OU=Field,DC=com",
      "No collisions.",
      "The list has nothing at OU=Field,DC=com. Check that it exists, and what it holds.",
      "Line 4 already refers to uid=7+cn=LEE,ou=sales,ou=field,dc=com, which would be a moved entry.",
    ])
  })
}

fn warnings(command: Str, export: [Str]) -> List<Text> {
  answer = run_command("{command} --ldif", lines(export))
  expect answer.exit_code == 0
  answer.stdout.lines().filter(line => line.starts_with("Line ")).map(line => "{line}")
}

test "only an unaffected reference to a record's new name is warned of, and once" with scenarios {
  with_tool(() => {
    // The records come later, and one is there twice. Their container is only implied.
    export: [Str] = [
      "dn: O=c",
      "member: CN=2,O=b",
      "member: O=b",
      "member: CN=x,CN=1,O=b",
      "seeAlso: cn=1\u{7},o=B",
      "entryDN: CN=1,O=b",
      "\ndn: CN=1,O=a\n\ndn: CN=2,O=a\n\ndn: cn=2,o=a",
    ]

    expect warnings("move O=a --to O=b", export) == [
      "Line 2 already refers to CN=2,O=b, which would be a moved entry.",
      `Line 5 already refers to cn=1\07,o=B, which would be a moved entry.`,
    ]

    // This reference moves along with its entry, whose name stays the same.
    expect warnings("move O=a --to o=A", ["dn: O=a", "member: O=a"]).is_empty()
  })
}

test "an export's move is its list's, with the model's references" (export: Export) with scenarios {
  (ticket, written) = (export.ticket, export.write())
  move = "move {quote(ticket.text(ticket.from))} --to {quote(ticket.text(ticket.to))}"
  with_tool(() => {
    var expected = run_command(move, written.list)
    if ticket.outcome(ticket.to) is :report(_, _) {
      report = expected.stdout.lines().map(line => "{line}")
      at = report.find_where(line => line.contains("collision")) else panic("it has a heading")
      (updates, inherited) = export.reference_lines()
      whole = report[..at] + updates + report[at..] + inherited
      expected.stdout = lines(whole.map(line => line[..]))
    }

    expect run_command("{move} --ldif", written.export) == expected
  })
}

const lee_in_sales = "CN=Lee,OU=Sales,DC=com"
const lee_in_field = "CN=Lee,OU=Field,DC=com"
const list_changed = `"list": it changed while it was being read`

// It's long enough to take several reads.
fn long_list(first: Str, last: Str) -> Text {
  "{first}\n" + List.filled_by(600, at => "CN=u{at},OU=Other,DC=com\n").join("") + "{last}\n"
}

// The second result is false if the command ended before that file operation.
fn overwrite_during(command: Str, operation: Int, contents: Str) -> (CommandResult, Bool) {
  (answer, overwrite) = sim.pause_at_file_operation(
    operation,
    1m,
    () => run_command(command),
    _ => write_file("list", contents),
  )

  (answer, overwrite is not none)
}

test "a list that's overwritten while it's read isn't called clear" with scenarios {
  with_tool(() => {
    var refusals = 0
    for operation in 1..=20 {
      write_file("list", long_list(lee_in_sales, lee_in_field))
      (answer, _) = overwrite_during(
        "move OU=Sales,DC=com list --to OU=Field,DC=com",
        operation,
        long_list(lee_in_field, lee_in_sales),
      )

      if answer == refuses([list_changed]) { refusals += 1 } else { expect answer.exit_code == 1 }
    }

    expect refusals > 0
  })
}

fn as_export(list: Str) -> Text { list.lines().map(name => "dn: {name}\n\n").join("") }

// Each of these gives another answer than the first version, whatever the command.
fn later_versions() -> List<Text> {
  repeated = "CN=u10,OU=Other,DC=com"
  [
    long_list(repeated, lee_in_sales),  // the same size
    long_list(lee_in_sales, "{lee_in_field}\nO=a,{lee_in_sales}"),  // added to
    long_list("CN=Kimberly,OU=Sales,DC=com", repeated),  // shifted, so that a line is torn
    "{lee_in_sales}\n",  // cut short
    "",
  ]
}

test "a file that changes at any point of its reading gets no answer" with scenarios {
  is_ldif = each(false, true)
  action = each("duplicates", "tree", "move OU=Sales,DC=com --to OU=Field,DC=com")
  command = "{action} list{if is_ldif { " --ldif" } else { "" }}"
  versions = [long_list(lee_in_sales, lee_in_field), each(later_versions())]
  files = versions.map(list => if is_ldif { as_export(list) } else { list })
  (first, later) = (files[0], files[1])

  with_tool(() => {
    write_file("list", later)
    from_later = run_command(command)
    write_file("list", first)
    from_first = run_command(command)

    // The file is changed before each of the command's file operations in turn.
    var outcomes = List<Str>()
    for operation in 1..100 {
      write_file("list", first)
      (answer, was_changed) = overwrite_during(command, operation, later)
      outcomes.push(
        if answer == from_later {
          "later"
        } else if answer == from_first {
          "first"
        } else if answer.exit_code == 2
            and answer.stdout == ""
            and answer.stderr.ends_with("untangle: {list_changed}\n") {
          "refused"
        } else {
          "wrong"
        }
      )
      if not was_changed { break }
    }

    outcomes.dedup()
    expect outcomes == ["later", "refused", "first"]
  })
}
