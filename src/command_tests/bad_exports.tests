// Which exports are refused: those with a bad line or a bare CR, and incomplete ones.
import codec
import server/scenarios { run_command, write_file }
import /src/ldif
import /src/main { has_line_break, lines, list_commands, prints, refuses, refuses_line, with_tool }
import ./export_model { Export, Searches }

const bare_cr = "a CR has to be followed by LF, and a value with a CR in it needs base64"
const more_pages = "the last page's cookie says that more remain, so the export is incomplete"

// Returns where each line with a bare CR starts. It works on the raw bytes of the whole export.
fn lines_with_bare_cr(export: [u8]) -> List<Int> {
  var numbers = List<Int>(), number = 1, start = 1, is_empty = true
  for at, byte in export {
    next = export.get(at + 1)
    if byte == '\n' {
      number += 1
      if is_empty or next != ' ' { start = number }
      is_empty = true
    } else if not (byte == '\r' and next == '\n') {
      is_empty = false
      if byte == '\r' { numbers.push_unique(start) }
    }
  }

  numbers
}

test "two records with no empty line between them are refused" with scenarios {
  export = "dn: CN=Lee,OU=Sa\n les,DC=com\ncn: Lee\ndn: CN=Lee,OU=Field,DC=com\n"
  with_tool(() => {
    expect run_command("tree --ldif", export) == refuses_line(4, ldif.Mistake.late_dn.message)
  })
}

test "a dn is refused just as a list's line is, even if it's encoded" with scenarios {
  text = each("O=a\tleaver", "O=a\rO=b", "O=a\u{2028}", "CN=Doe, Pat", `O="a`, "O=a,")
  with_tool(() => {
    for command in list_commands {
      refusal = run_command(command, text)
      expect refusal.exit_code == 2
      expect run_command("{command} --ldif", "dn: {text}\ncn: x")
        == if text.has('\r') { refuses_line(1, bare_cr) } else { refusal }
      expect run_command("{command} --ldif", "dn:: {codec.base64(text)}\ncn: x") == refusal
    }
  })
}

test "no command answers around a bad line of an export, wherever it is" with scenarios {
  (bad, message) = each([
    ("dn:", "the name is empty"),
    ("dn:: IA==", "the name is empty"),
    ("dn:: Tz1hCg==", has_line_break),
    ("dn:< O=a", ldif.Mistake.url_dn.message),
    ("dn:: Tz1\n hY", ldif.Mistake.bad_base64.message),
    (" dn: O=a\n  b", ldif.Mistake.stray_space.message),
    ("O=a", ldif.Mistake.bad_line.message),
    ("cn: a\nsn: b", ldif.Mistake.no_dn.message),
    ("version: 2", ldif.Mistake.bad_version.message),
  ])

  with_tool(() => {
    for command in list_commands {
      for at in 0..=2 {
        var records: List<Str> = ["dn: CN=x,\n O=a", "dn: O=c\no: c"]
        records.insert(at, bad)
        expect run_command("{command} --ldif", records.join("\n\n"))
          == refuses_line(3 * at + 1, message)
      }
    }
  })
}

test "every bad line of an export is reported" with scenarios {
  with_tool(() => {
    expect run_command("tree --ldif", "dn: O=a\nchangetype: modify\ndelete: cn\n-\n") == refuses([
      "line 2: {ldif.Mistake.change.message}",
      "line 4: {ldif.Mistake.bad_line.message}",
      "2 lines couldn't be read",
    ])
  })
}

test "a bare CR can't hide an export's entries" with scenarios {
  with_tool(() => {
    in_value = "dn: CN=Lee,OU=Sales,DC=com\ncn: Lee\r\rdn: CN=Lee,OU=Field,DC=com\r"
    expect run_command("move OU=Sales,DC=com --to OU=Field,DC=com --ldif", in_value)
      == refuses_line(2, bare_cr)

    in_comment = "# extended LDIF\rdn: CN=Lee,DC=com\r\rdn: CN=Lee,DC=com\r"
    expect run_command("duplicates --ldif", in_comment) == refuses_line(1, bare_cr)
  })
}

test "only the line with a bare CR is blamed, by the number of its start" with scenarios {
  (export, number) = each([
    ("dn: O=a\r\r\ncn: x\n", 1),
    ("dn: O=a\ncn: x\n y\n \rz\nsn: x\n", 2),
    ("dn: O=a\n\n\r", 3),
    ("# a\rb\ndn: O=a\n", 1),
    ("version: 1\r\r\ndn: O=a\n", 1),
    ("ref: a\rb\nref: c\n", 1),
    ("search: 2\npagedresults: cookie=\r", 2),
  ])

  with_tool(() => {
    expect run_command("tree --ldif", export) == refuses_line(number, bare_cr)
  })
}

test "each line with a bare CR is refused, wherever it is" (
  export: Export,
  searches: Searches,
  places: List<u16>,
) with scenarios {
  var text = export.write().export + searches.write().0.export
  for place in places { text.insert(text.size - place % (text.size + 1), '\r') }

  expected = lines_with_bare_cr(text).map(number => "untangle: line {number}: {bare_cr}")
  with_tool(() => {
    for command in list_commands {
      answer = run_command("{command} --ldif", text)
      expect answer.stderr.lines().filter(line => line.ends_with(bare_cr)).join("\n")
        == expected.join("\n")
      if not expected.is_empty() { expect answer.exit_code == 2 and answer.stdout == "" }
    }
  })
}

test "an export of a search that was cut short is refused" with scenarios {
  export =
    "dn: CN=Lee,OU=Sales,DC=com\n\n# search result\nsearch: 2\nresult: 4 Size limit exceeded\n"
  with_tool(() => {
    expect run_command("move OU=Sales,DC=com --ldif --to OU=Field,DC=com", export)
      == refuses_line(5, "the search's result code isn't 0, so the export is incomplete")
  })
}

test "an export that stops after one page is refused" with scenarios {
  export = "dn: CN=Lee,OU=Sales,DC=com\n\n"
    + "search: 2\nresult: 0 Success\npagedresults: cookie=AQAAAAAAAAA=\n"
  with_tool(() => {
    expect run_command("move OU=Sales,DC=com --to OU=Field,DC=com --ldif", export)
      == refuses_line(5, more_pages)
  })
}

test "the last page decides, even after a search that finished" with scenarios {
  export = lines([
    "dn: CN=Lee,DC=com\n",
    "search: 2\nresult: 0 Success\npagedresults: cookie=\n",
    "dn: CN=Kim,DC=com\n",
    "search: 2\nresult: 0 Success\nPagedResults: estimate=9 coo\n kie=AgAAAAAAAAA=\n",
    "dn: CN=Pat,DC=com",
  ])

  with_tool(() => {
    expect run_command("tree --ldif", export) == refuses_line(11, more_pages)
  })
}

test "a cookie doesn't count in an earlier page, an entry or a comment" with scenarios {
  export = lines([
    "dn: CN=Lee,DC=com\ninfo:: YQ1i\n",
    "search: 2\nresult: 0 Success\npagedresults: estimate=2 cookie=AQAAAAAAAAA=\n# extended LDIF\n",
    "search: 3\nresult: 0 Success\npagedresults: estimate=2 cookie=\n",
    "dn: CN=Kim,DC=com\npagedresults: cookie=AQ==\n",
    "# pagedresults: cookie=AQ==",
  ])

  with_tool(() => {
    write_file("export.ldif", export.replace("\n", "\r\n"))
    expect run_command("tree --ldif export.ldif") == prints(["DC=com", "├── CN=Kim", "└── CN=Lee"])
  })
}

test "an unfinished page is reported along with the other bad lines" with scenarios {
  with_tool(() => {
    expect run_command("tree --ldif", "search: 2\npagedresults: cookie=AQ==\n\ndn:")
      == refuses(["line 4: the name is empty", "line 2: {more_pages}", "2 lines couldn't be read"])
  })
}

test "an export is answered just when its searches finished" (searches: Searches) with scenarios {
  (written, incomplete) = searches.write()
  with_tool(() => {
    expect run_command("tree --ldif", written.export).stdout
      == if incomplete.is_empty() { written.list } else { "" }

    for command in list_commands {
      answer = run_command("{command} --ldif", written.export)
      messages = answer.stderr.lines().filter(line => line.ends_with("the export is incomplete"))
      expect messages.map(line => "{line.split(':').list()[1]}")
        == incomplete.map(number => " line {number}")
      if not incomplete.is_empty() { expect answer.exit_code == 2 and answer.stdout == "" }
    }
  })
}
