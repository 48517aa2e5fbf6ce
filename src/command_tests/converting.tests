// Tests to-path and to-name, with paths and with short paths.
import shlex { quote }
import server/scenarios { run_command }
import /src/main {
  lines, list_commands, name_places, pat, pat_path, prints, refuses, refuses_line, sales, with_name,
  with_tool,
}
import /src/reading
import ./report_model { Ticket }

test "names become paths, and paths become names" with scenarios {
  with_tool(() => {
    expect run_command("to-path {quote(pat)} O=A/B") == prints([pat_path, `/O=A\/B`])
    expect run_command("to-name {quote(pat_path)}") == prints([pat])
    expect run_command("to-name DC=com/DC=example")
      == refuses(["'DC=com/DC=example': a path has to start with a slash"])
  })
}

test "with no operand, the lines of standard input are converted" with scenarios {
  with_tool(() => {
    expect run_command("to-path", "\u{feff}{pat}\r\n \r\nO=a") == prints([pat_path, "/O=a"])
    expect run_command("to-name", "{pat_path}\n") == prints([pat])
    expect run_command("to-name", "") == prints([])
  })
}

test "short paths become names, along with other paths" with scenarios {
  with_tool(() => {
    paths: [Str] = [
      "example.com/Sales/Doe, Pat",
      `corp.Example-1.com/Staff/R\/D/Lee`,
      "example.com/Lee",
    ]
    expect run_command("to-name {shlex.join(paths)}") == prints([
      pat,
      "CN=Lee,OU=R/D,OU=Staff,DC=corp,DC=Example-1,DC=com",
      "CN=Lee,DC=example,DC=com",
    ])

    expect run_command("to-name", "example.com/\r\n\n/DC=com/OU=Sales\nexample.com/Sales/UID=pd\n")
      == prints(["DC=example,DC=com", "OU=Sales,DC=com", "UID=pd,{sales}"])
  })
}

test "with --short, names that have a domain become short paths" with scenarios {
  with_tool(() => {
    expect run_command(
      "to-path --short {quote(pat)} CN=Müller,OU=R/D,OU=Staff,DC=corp,DC=Example,DC=com"
    ) == prints(["example.com/Sales/Doe, Pat", `corp.Example.com/Staff/R\/D/Müller`])

    listed = lines([
      "commonName=Lee, ou=Field, dc=example, dc=com",
      "/DC=com/DC=example/OU=Sales/CN=Kim",
      "",
      "DC=example,DC=com",
      "CN=Lee,O=Acme",
      "CN=Lee,DC=com",
    ])

    expect run_command("to-path --short", listed) == prints([
      "example.com/Field/Lee",
      "example.com/Sales/Kim",
      "example.com/",
      "/O=Acme/CN=Lee",
      "/DC=com/CN=Lee",
    ])
  })
}

test "each name gives one short path, in order, which names it again" (ticket: Ticket)
    with scenarios {
  names = ticket.rows().map(row => {
    if row.text.starts_with("/") { "/DC=b/dc=a{row.text}" } else { "{row.text},dc=a,DC=b" }
  })

  with_tool(() => {
    short = run_command("to-path --short", names.join("\n \n"))
    expect short.exit_code == 0 and short.stdout.lines().all(line => line.starts_with("a.b/"))
    expect run_command("to-path --short {shlex.join(names.map(name => name[..]))}") == short

    again = run_command("to-name", short.stdout).stdout.lines().map(line => "{line}")
    expect again.size == names.size
    for at, name in names {
      expect run_command("same {quote(name)} {quote(again[at])}") == prints(["the same"])
    }
  })
}

test "a short path needs a domain, its slash and no empty level" with scenarios {
  with_tool(() => {
    expect run_command("to-name", "example.com/Sales/Lee\nexample.com/Sales//Kim\n")
      == refuses_line(2, "a separator has nothing on one side of it")
    expect run_command("to-name Sales/Lee")
      == refuses(["'Sales/Lee': a path has to start with a slash"])
    expect run_command("to-name example.com")
      == refuses(["'example.com': a domain needs a slash after it, as in example.com/"])
  })
}

test "a short path's first bad level is shown, without the spaces around it" with scenarios {
  path = `example.com/R\/D/ C++ Devs /#All Staff`
  with_tool(() => {
    expect run_command("to-name {quote(path)}")
      == refuses(["'{path}': at 'C++ Devs': {reading.Mistake.no_equals.message}"])
  })
}

test "only to-name reads a short path" with scenarios {
  short = each("example.com/Sales/Lee", "example.com/", "example.com/UID=pd", "2.5.4.3/CN=a,O=a")
  with_tool(() => {
    var answers = [run_command("same {quote(short)} 'CN=Lee,{sales}'")].list()
    for command in name_places.filter(place => not place.starts_with("to-name")) {
      answers.push(run_command(with_name(command, short), "O=a"))
    }

    for command in list_commands + ["to-path"] {
      answers.push(run_command(command, "O=a\n{short}"))
    }

    for command in list_commands {
      answers.push(run_command("{command} --ldif", "dn: O=a\n\ndn: {short}"))
    }

    for answer in answers { expect answer.exit_code == 2 and answer.stdout == "" }
  })
}
