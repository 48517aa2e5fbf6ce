// Tests the command line as a whole, and has the helpers for the tests in command_tests/. All of
// them run the real main on a simulated machine, by `run_command`, which reads quotes as a shell
// does.
import shlex { quote }
import server/scenarios { CommandResult, run_command, start_command }

pub const pat = `CN=Doe\, Pat,OU=Sales,DC=example,DC=com`
pub const sales = "OU=Sales,DC=example,DC=com"
pub const pat_path = "/DC=com/DC=example/OU=Sales/CN=Doe, Pat"

pub const has_line_break =
  `a name has to be on one line, and a line break in a value needs a hex escape, such as \0A`

pub const has_tab = `a name can't have a bare tab: a second column has to be removed, and a tab in a value is written \09`

pub const staff: [Str] = [
  `CN=Doe\, Pat,OU=Sales,DC=example,DC=com`,
  `CN=Lee+UID=7,OU=Field,DC=example,DC=com`,
  `ou=field, dc=example, dc=com`,
  `CN=Bot\,OU=Sales,DC=example,DC=com`,
  `/DC=com/DC=example/OU=Field/uid=7+cn=LEE`,
]

// The commands that read a list, or with --ldif an export.
pub const list_commands: [Str] = ["duplicates", "tree", "move O=a --to O=b"]

// Every command that reads lines of standard input.
pub const line_commands: List<Str> = ["to-path", "to-path --short", "to-name"] + list_commands

// Each place where the command line takes a name.
pub const name_places: [Str] = [
  "explain NAME",
  "to-path O=a NAME",
  "to-path --short O=a NAME",
  "to-name NAME",
  "same NAME O=a",
  "same O=a NAME",
  "under NAME O=a",
  "under O=a NAME",
  "move NAME --to O=b",
  "move O=a --to NAME",
  "move O=a --into NAME",
]

pub fn with_name(command: Str, name: Str) -> Text { command.replace("NAME", quote(name)) }

pub fn with_tool(scene: fn()) {
  scenarios.run(main, autostart: false, files: [("staff", lines(staff))], scene)
}

pub fn lines(texts: [Str]) -> Text { texts.map(text => "{text}\n").join("") }

pub fn prints(output: [Str], exit_code: Int = 0) -> CommandResult {
  CommandResult { exit_code, stdout: lines(output) }
}

pub fn refuses(messages: [Str]) -> CommandResult {
  CommandResult { exit_code: 2, stderr: messages.map(message => "untangle: {message}\n").join("") }
}

pub fn refuses_line(number: Int, message: Str) -> CommandResult {
  refuses(["line {number}: {message}", "1 line couldn't be read"])
}

// If a name is read, then spoiling it has to stop the answer. This tries each command with up to
// three names, each given in any of these ways.
test "no name on the command line is left out of an answer unread" with scenarios {
  ways = ["", "-- ", "--to ", "--to=", "--into ", "--into="]
  names = ["/O=a", "/O=b", "/O=c"]
  command = each("explain", "to-path", "to-name", "same", "under", "duplicates", "tree", "move")
  with_tool(() => {
    var command_lines: List<Text> = [command]
    for count in 1..=names.size {
      command_lines =
        command_lines.flat_map(start => { ways.map(way => "{start} {way}{names[count - 1]}") })

      for line in command_lines {
        if run_command(line, lines(names)).exit_code == 2 { continue }
        for name in names[..count] {
          spoiled = run_command(line.replace(name, "nonsense"), lines(names))
          expect spoiled.exit_code == 2 and spoiled.stdout == ""
          expect spoiled.stderr.contains("nonsense")
        }
      }
    }
  })
}

test "help and a wrong command" with scenarios {
  with_tool(() => {
    expect run_command("--help").stdout.contains("to-path")
    expect run_command("tangle").exit_code == 2
  })
}

test "a reader that goes away ends the tool with 141" with scenarios {
  with_tool(() => {
    process = start_command("to-path O=a")
    process.close_output()
    expect process.wait_for_exit(1m) == 141
  })
}
