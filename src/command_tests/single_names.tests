// Tests explain, same and under.
import shlex { quote }
import server/scenarios { run_command }
import /src/main { pat, pat_path, prints, refuses, with_tool }
import ./report_model { Ticket }

test "explain lists each level and each of its parts" with scenarios {
  with_tool(() => {
    expect run_command(`explain 'CN=Doe\2c Pat + UID=pd, OU=Sales'`) == prints([
      `name  CN=Doe\, Pat+UID=pd,OU=Sales`,
      "path  /OU=Sales/CN=Doe, Pat+UID=pd",
      "   1  CN: Doe, Pat",
      "   +  UID: pd",
      "   2  OU: Sales",
    ])
  })
}

test "explain says which values are escaped, empty or binary" with scenarios {
  name = `cn = "Doe, Pat" + E=#1603614062, OU=\20a, L=, 1.2=#04024869`
  with_tool(() => {
    expect run_command("explain {quote(name)}") == prints([
      `name  cn=Doe\, Pat+E=#1603614062,OU=\20a,L=,1.2=#04024869`,
      `path  /1.2=#04024869/L=/OU=\20a/cn=Doe, Pat+E=#1603614062`,
      "   1  cn: Doe, Pat",
      "   +  E: a@b",
      `   2  OU (escaped): \20a`,
      "   3  L (empty)",
      "   4  1.2 (binary): 04024869",
    ])
  })
}

test "same and under answer by their exit codes too" with scenarios {
  with_tool(() => {
    expect run_command("same {quote(pat)} {quote(pat_path)}") == prints(["the same"])
    expect run_command("same {quote(pat)} DC=com") == prints(["not the same"], 1)
    expect run_command("under {quote(pat)} dc=COM") == prints(["under"])
    expect run_command("under DC=com {quote(pat)}") == prints(["not under"], 1)
    expect run_command("under {quote(pat)} ''") == refuses(["'': the name is empty"])
  })
}

test "same sees through notation, order, case, spaces and encoding at once" with scenarios {
  name = `CN=Doe\, Pat+UID=pd,L=Straße`
  path = "/l=STRASSE/userid=#0c025044+2.5.4.3=DOE,  PAT"
  with_tool(() => {
    expect run_command("same {quote(name)} {quote(path)}") == prints(["the same"])
  })
}

test "an escaped comma doesn't put an entry under another" with scenarios {
  with_tool(() => {
    expect run_command(`under 'CN=Lee,CN=Bot\,OU=Sales,DC=com' OU=Sales,DC=com`)
      == prints(["not under"], 1)
  })
}

test "same and under agree with the model" (ticket: Ticket) with scenarios {
  with_tool(() => {
    for first in ticket.some_names() {
      for second in ticket.some_names() {
        (name, path) = (ticket.text(first), ticket.text(second, is_path: true))
        expect run_command("same {quote(name)} {quote(path)}")
          == if ticket.is_same(first, second) {
            prints(["the same"])
          } else {
            prints(["not the same"], 1)
          }

        expect run_command("under {quote(name)} {quote(path)}")
          == if ticket.is_under(first, second) {
            prints(["under"])
          } else {
            prints(["not under"], 1)
          }
      }
    }
  })
}
