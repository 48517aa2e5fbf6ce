// The values of an export that name other entries, such as members and managers.
import ./ldif { Field }
import ./names { Name }
import ./reading
import ./symbols

// An attribute that has to hold a distinguished name doesn't. Both fields are safe to print.
pub data NotAName { attribute: Text, reason: Text }

pub fn NotAName.describe(self) -> Text { "{@attribute} has to be a distinguished name: {@reason}" }

// `own_name` repeats the entry's `dn`, and so doesn't refer to anything.
type Content = own_name | name | anything

table content_of(kind: Str) -> Content {
  "distinguishedname" or "entrydn" => :own_name
  "member" or "uniquemember" or "memberof" or "manager" => :name
  else                             => :anything
}

// Returns the name that the field refers to, if it's a reference.
fn target_of(field: Field) -> Name? {
  content = content_of(field.kind)
  if content is :own_name { return none }
  if field.value is some(value) and reading.as_distinguished(value) is some(name) { return name }

  // It may be meant to name an entry of the branch, so it can't just be left out.
  if content is :name and field.value != "".bytes {
    fail NotAName { attribute: symbols.visible(field.attribute), reason: why_not_a_name(field) }
  }

  none
}

fn why_not_a_name(field: Field) -> Text {
  value = field.value else return "a URL is never opened"
  {
    reading.check_one_cell(value)
    _ = reading.read_name(value)
  } catch e {
    return e.describe()
  }

  "a path doesn't count"
}
