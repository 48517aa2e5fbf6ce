// A file that changes while it's read. test/changing.sh tries the same on a real disk.
import sim
import server/scenarios { CommandResult, run_command, write_file }
import /src/main { refuses, with_tool }

const lee_in_sales = "CN=Lee,OU=Sales,DC=com"
const lee_in_field = "CN=Lee,OU=Field,DC=com"
const list_changed = `"list": it changed while it was being read`

// It's long enough to take several reads.
fn long_list(first: Str, last: Str) -> Text {
  "{first}\n" + List.filled_by(600, at => "CN=u{at},OU=Other,DC=com\n").join("") + "{last}\n"
}

// The second result is false if the command ended before that file operation.
fn overwrite_during(command: Str, operation: Int, contents: Str) -> (CommandResult, Bool) {
  (answer, overwrite) = sim.pause_at_file_operation(
    operation,
    1m,
    () => run_command(command),
    _ => write_file("list", contents),
  )

  (answer, overwrite is not none)
}

fn as_export(list: Str) -> Text { list.lines().map(name => "dn: {name}\n\n").join("") }

// Each of these gives another answer than the first version, whatever the command.
fn later_versions() -> List<Text> {
  repeated = "CN=u10,OU=Other,DC=com"
  [
    long_list(repeated, lee_in_sales),  // the same size
    long_list(lee_in_sales, "{lee_in_field}\nO=a,{lee_in_sales}"),  // added to
    long_list("CN=Kimberly,OU=Sales,DC=com", repeated),  // shifted, so that a line is torn
    "{lee_in_sales}\n",  // cut short
    "",
  ]
}

test "a list that's overwritten while it's read isn't called clear" with scenarios {
  with_tool(() => {
    var refusals = 0
    for operation in 1..=20 {
      write_file("list", long_list(lee_in_sales, lee_in_field))
      (answer, _) = overwrite_during(
        "move OU=Sales,DC=com list --to OU=Field,DC=com",
        operation,
        long_list(lee_in_field, lee_in_sales),
      )

      if answer == refuses([list_changed]) { refusals += 1 } else { expect answer.exit_code == 1 }
    }

    expect refusals > 0
  })
}

test "a file that changes at any point of its reading gets no answer" with scenarios {
  is_ldif = each(false, true)
  action = each("duplicates", "tree", "move OU=Sales,DC=com --to OU=Field,DC=com")
  command = "{action} list{if is_ldif { " --ldif" } else { "" }}"
  versions = [long_list(lee_in_sales, lee_in_field), each(later_versions())]
  files = versions.map(list => if is_ldif { as_export(list) } else { list })
  (first, later) = (files[0], files[1])

  with_tool(() => {
    write_file("list", later)
    from_later = run_command(command)
    write_file("list", first)
    from_first = run_command(command)

    // The file is changed before each of the command's file operations in turn.
    var outcomes = List<Str>()
    for operation in 1..100 {
      write_file("list", first)
      (answer, was_changed) = overwrite_during(command, operation, later)
      outcomes.push(
        if answer == from_later {
          "later"
        } else if answer == from_first {
          "first"
        } else if answer.exit_code == 2
            and answer.stdout == ""
            and answer.stderr.ends_with("untangle: {list_changed}\n") {
          "refused"
        } else {
          "wrong"
        }
      )
      if not was_changed { break }
    }

    outcomes.dedup()
    expect outcomes == ["later", "refused", "first"]
  })
}
