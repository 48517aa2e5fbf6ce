// How every command refuses a bad line or argument, including one with a tab or a line break.
import shlex { quote }
import server/scenarios { run_command, write_file }
import /src/main {
  has_line_break, has_tab, line_commands, lines, name_places, pat, prints, refuses, refuses_line,
  staff, with_name, with_tool,
}
import /src/reading
import /src/symbols
import ./report_model { Ticket }

test "even the shortest line is read or refused, and not skipped" with scenarios {
  with_tool(() => {
    expect run_command("to-path", "O=\n") == prints(["/O="])
    for text in ["x", "#", "=", "/", "# O=a", "\u{a0}"] {
      expect run_command("to-path", lines(["O=a", text])).exit_code == 2
    }
  })
}

test "every bad line is reported, safely, and there's no answer" with scenarios {
  with_tool(() => {
    expect run_command("to-path", lines([pat, "CN=Doe, Pat\u{1b}[2J", "", `CN=a\`])) == refuses([
      `line 2: at 'Pat\1B[2J': expected ATTRIBUTE=VALUE (a separator inside a value needs a backslash)`,
      `line 4: at '\': a backslash needs a special character or two hex digits after it`,
      "2 lines couldn't be read",
    ])
  })
}

test "no command answers around a bad line, wherever it is" with scenarios {
  command = each(line_commands)
  with_tool(() => {
    for at in 0..=2 {
      var listed: List<Str> = ["/O=a/CN=x", "/O=c"]
      listed.insert(at, `/O="b`)
      expect run_command(command, listed.join("\r\n"))
        == refuses_line(at + 1, "a double quote is never closed")
    }
  })
}

test "without --ldif, a line that starts with dn: is refused with a hint" with scenarios {
  line = each("dn: CN=Lee,DC=com", "DN:: Tz1h", "dn:", "dn: O=a\tb")
  with_tool(() => {
    for command in line_commands {
      refusal = run_command(command, lines(["/O=a", line, "cn: Lee"]))
      expect refusal.exit_code == 2 and refusal.stdout == ""
      expect refusal.stderr.lines().map(message => message.contains("--ldif"))
        == [true, false, false]
    }

    expect not run_command("tree --ldif", "dn: {line}").stderr.contains("--ldif")
  })
}

test "that hint follows the reason, and names the commands that have --ldif" with scenarios {
  hint = "If this is an LDIF export, use --ldif with tree, duplicates or move"
  with_tool(() => {
    expect run_command("duplicates", "dn: CN=Lee,DC=com\n")
      == refuses_line(1, "at 'dn: CN=Lee': {reading.Mistake.bad_attribute.message}. {hint}")
  })
}

test "lines that end in CR alone are refused, and not read as one name" with scenarios {
  with_tool(() => {
    expect run_command("move O=a --to O=b", "CN=1,O=a\rCN=1,O=b\rCN=2,O=a")
      == refuses_line(1, has_line_break)

    expect run_command("to-path", `CN=a\0Db` + "\r\n") == prints([`/CN=a\0Db`])
  })
}

// A shell gives such an argument for "$(grep Pat staff)" when two lines match.
test "two names in one argument are refused, and not read as one" with scenarios {
  with_tool(() => {
    expect run_command("under 'CN=a,DC=org\nCN=b,DC=com' DC=com")
      == refuses([`'CN=a,DC=org\0ACN=b,DC=com': ` + has_line_break])
  })
}

test "Unicode's line separator can't hide a collision" with scenarios {
  with_tool(() => {
    listed = "CN=1,O=a\u{2028}CN=1,O=b\u{2028}CN=2,O=a"
    expect run_command("move O=a --to O=b", listed) == refuses_line(1, has_line_break)
  })
}

test "no command takes a line break in any name, unless it's escaped" with scenarios {
  (ending, escaped) = each([
    ("\n", `\0A`),
    ("\u{b}", `\0B`),
    ("\u{c}", `\0C`),
    ("\r", `\0D`),
    ("\u{85}", `\C2\85`),
    ("\u{2028}", `\E2\80\A8`),
    ("\u{2029}", `\E2\80\A9`),
  ])

  broken = "/O=a{ending}b"
  with_tool(() => {
    for command in name_places {
      expect run_command(with_name(command, broken), "O=a")
        == refuses(["'/O=a{escaped}b': {has_line_break}"])
    }

    // In a list, an LF just ends the line.
    for command in line_commands {
      if ending == "\n" { break }
      expect run_command(command, lines(["/O=a", broken])) == refuses_line(2, has_line_break)
    }

    expect run_command("to-name '/O=a{escaped}b'") == prints(["O=a{escaped}b"])
  })
}

test "a remark in a second column can't hide a collision" with scenarios {
  with_tool(() => {
    write_file("staff.txt", "CN=Lee,OU=Sales,DC=com\nCN=Lee,OU=Field,DC=com\tleaver\n")
    expect run_command("move OU=Sales,DC=com staff.txt --to OU=Field,DC=com")
      == refuses_line(2, has_tab)
  })
}

test "two names with a tab between them are refused, and not read as one" with scenarios {
  with_tool(() => {
    expect run_command("under 'CN=a,DC=org\tCN=b,DC=com' DC=com")
      == refuses([`'CN=a,DC=org\09CN=b,DC=com': ` + has_tab])
  })
}

test "a tab is refused between quotes, and at the end of a line" with scenarios {
  with_tool(() => {
    expect run_command("tree", "CN=Lee,DC=com\nCN=\"Pat\tDoe\",DC=com\n")
      == refuses_line(2, has_tab)
    expect run_command("to-name", "/DC=com/CN=Lee\t\r\n") == refuses_line(1, has_tab)
  })
}

test "no argument is read with a tab in it, wherever the tab is" with scenarios {
  // The last two are wrong in another way too, and the tab is still what's reported.
  text = each(` CN="a, b"+L=\,\09 , O=#0c0161`, ` /O=a/CN="b"`, "", "O=a\rO=b")
  with_tool(() => {
    for command in name_places {
      for at in 0..=text.size {
        tabbed = "{text[..at]}\t{text[at..]}"
        expect run_command(with_name(command, tabbed), "O=a")
          == refuses(["'{symbols.visible(tabbed)}': {has_tab}"])
      }
    }
  })
}

test "just the lines with a tab and some text are refused" (ticket: Ticket, tabs: List<(u8, u16)>)
    with scenarios {
  var listed = ticket.list().lines().map(line => copy line.bytes)
  for (line, place) in tabs {
    if listed.is_empty() { break }
    edit text = listed[line % listed.size]
    text.insert(place % (text.size + 1), '\t')
  }

  var messages = List<Text>()
  for index, text in listed {
    if text.has('\t') and text.any(byte => byte is not ' ' | '\t') {
      messages.push("line {index + 1}: {has_tab}")
    }
  }

  input = listed.join("\n")
  move = "move {quote(ticket.text(ticket.from))} --to O=b"
  with_tool(() => {
    for command in ["to-path", "to-path --short", "duplicates", "tree", move] {
      expect run_command(command, input)
        == if messages.is_empty() {
          run_command(command, ticket.list())
        } else {
          refuses(messages + ["{messages.size.with_noun("line", "lines")} couldn't be read"])
        }
    }
  })
}

test "a short path with a bare tab or line break is refused" with scenarios {
  (bad, message) = each([("\t", has_tab), ("\r", has_line_break), ("\u{2028}", has_line_break)])
  text = "example.com/Lee{bad}example.com/Kim"
  with_tool(() => {
    expect run_command("to-name", text) == refuses_line(1, message)
    expect run_command("to-name {quote(text)}") == refuses(["'{symbols.visible(text)}': {message}"])
  })
}

test "an escaped tab is part of a value, and a line of spaces and tabs is blank" with scenarios {
  with_tool(() => {
    expect run_command("to-path", lines([`CN=a\09b,DC=com`, " \t", "CN=a=b,DC=com"]))
      == prints([`/DC=com/CN=a\09b`, "/DC=com/CN=a=b"])
    expect run_command("duplicates", lines(["CN=Pat Doe,DC=com", "\t", `CN=Pat\09Doe,DC=com`]))
      == prints([
        "/DC=com/CN=Pat Doe",
        "  line 1: CN=Pat Doe,DC=com",
        `  line 3: CN=Pat\09Doe,DC=com`,
        "2 names for 1 entry.",
      ])
  })
}

test "a tab in a value is printed as an escape, which reads back" with scenarios {
  with_tool(() => {
    name = `CN=\09a\09b\09,O=c`
    path = `/O=c/CN=\09a\09b\09`
    expect run_command("to-path {quote(name)}") == prints([path])
    expect run_command("to-name", path) == prints([name])
    expect run_command("tree", name) == prints(["O=c", `└── CN=\09a\09b\09`])
    expect run_command("explain {quote(name)}")
      == prints(["name  {name}", "path  {path}", `   1  CN (escaped): \09a\09b\09`, "   2  O: c"])
  })
}
