// The values of an export that name other entries, such as members and managers.
// They may be stale, so they're kept apart from the Preview, which says what exists.
import ./directory { Line }
import ./ldif { Field }
import ./moves { Move }
import ./names { Name }
import ./reading
import ./symbols

// An attribute that has to hold a distinguished name doesn't. Both fields are safe to print.
pub data NotAName { attribute: Text, reason: Text }

pub fn NotAName.describe(self) -> Text { "{@attribute} has to be a distinguished name: {@reason}" }

// A reference into the branch. `line` has its decoded value, and all the text is safe to print.
pub data Update { line: Line, attribute: Text, holder: Text, after: Name }

pub type References { pub readonly move: Move, pub readonly affected: List<Update> = [] }

pub fn References.new(take move: Move) -> References { References { move } }

// `holder` is the decoded `dn` of the entry that has the field.
pub fn References.add(edit self, field: Field, number: Int, holder: [u8]) {
  target = target_of(field) else return
  after = @move.apply(target) else return
  value = field.value else panic("a URL isn't a reference")
  @affected.push(Update {
    line: Line { number, text: symbols.visible(value) },
    attribute: symbols.visible(field.attribute),
    holder: symbols.visible(holder),
    after,
  })
}

// `own_name` repeats the entry's `dn`, and so doesn't refer to anything.
type Content = own_name | name | anything

table content_of(kind: Str) -> Content {
  "distinguishedname" or "entrydn" => :own_name
  "member" or "uniquemember" or "memberof" or "manager" => :name
  else                             => :anything
}

// Returns the name that the field refers to, if it's a reference.
fn target_of(field: Field) -> Name? {
  content = content_of(field.kind)
  if content is :own_name { return none }
  if field.value is some(value) and reading.as_distinguished(value) is some(name) { return name }

  // It may be meant to name an entry of the branch, so it can't just be left out.
  if content is :name and field.value != "".bytes {
    fail NotAName { attribute: symbols.visible(field.attribute), reason: why_not_a_name(field) }
  }

  none
}

fn why_not_a_name(field: Field) -> Text {
  value = field.value else return "a URL is never opened"
  {
    reading.check_one_cell(value)
    _ = reading.read_name(value)
  } catch e {
    return e.describe()
  }

  "a path doesn't count"
}
