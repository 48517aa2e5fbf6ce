import ./reading { read_name }
import ./writing { write_name }

fn preview_of(from: Str, to: Str, listed: [Str]) -> Preview {
  var preview = Preview.new(Move.new(read_name(from), read_name(to)))
  for index, text in listed {
    preview.add(read_name(text), Line { number: index + 1, text })
  }

  preview
}

fn new_names(from: Str, to: Str, listed: [Str]) -> List<Text> {
  preview_of(from, to, listed).renames.map(rename => write_name(rename.after))
}

fn clashes(from: Str, to: Str, listed: [Str]) -> List<Text> {
  preview = preview_of(from, to, listed)
  preview.collisions().map(collision => {
    "{write_name(preview.moved_name(collision))} on {write_name(preview.staying.name(collision.occupant))}"
  })
}

test "the branch is renamed, and what's inside it keeps its spelling" {
  listed: [Str] = [`uid=7+CN=Doe\, Pat,ou=SALES,O=x`, `CN=a\,OU=Sales,O=x`, "O=x", "OU=Sales,O=x"]
  expect new_names("OU=Sales,O=x", "OU=Field,L=y,O=x", listed)
    == [`uid=7+CN=Doe\, Pat,OU=Field,L=y,O=x`, "OU=Field,L=y,O=x"]
}

test "containers collide even if they're only implied" {
  expect clashes("O=a", "O=b", ["CN=1,OU=t,O=a", "CN=2,ou=T,O=b"])
    == ["O=a on O=b", "OU=t,O=a on ou=T,O=b"]
}

expect clashes("O=a", "O=b", ["CN=1+L=2,O=a", "l=2+cn=1,O=b"])
  == ["O=a on O=b", "CN=1+L=2,O=a on l=2+cn=1,O=b"]

// Two spellings of one entry don't collide, and neither does an entry with its old self.
expect clashes("O=a", each("O=b", "o=A"), ["CN=1,O=a", "cn=1,o=a"]).is_empty()

test "a branch that takes its container's name collides with it, but not with names it vacates" {
  expect clashes("O=a,O=a", "O=a", ["O=a,O=a,O=a"]) == ["O=a,O=a on O=a"]
}

expect Move.new(read_name("O=a"), read_name("OU=b,o=A")) fails IntoItself {}
expect Move.into(read_name("O=a"), read_name(each("O=a", "OU=b,O=a"))) fails IntoItself {}
expect Move.into(read_name("OU=b,O=a"), read_name("O=c")).to == read_name("OU=b,O=c")

// Its present container will do, and so will one further out.
expect Move.into(read_name("OU=b,L=x,O=a"), read_name(each("L=x,O=a", "O=a"))) succeeds

expect preview_of("OU=a,O=x", each("OU=b,O=x", "O=y", "OU=a,O=z"), ["CN=1,O=z"]).unknown_parent()
  is none

expect preview_of("OU=a,O=x", "OU=a,L=y,O=x", []).unknown_parent() == read_name("L=y,O=x")
