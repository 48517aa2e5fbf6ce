// The values of an export that name other entries, such as members and managers.
// They may be stale, so they're kept apart from the Preview, which says what exists.
import ./directory { Line }
import ./grammar
import ./ldif { Field }
import ./matching { Identity, keys_of }
import ./moves { Move, Rename }
import ./names { Name }
import ./reading
import ./symbols

// An attribute that has to hold a distinguished name doesn't. Both fields are safe to print.
pub data NotAName { attribute: Text, reason: Text }

pub fn NotAName.describe(self) -> Text { "{@attribute} has to be a distinguished name: {@reason}" }

// A reference into the branch. `line` has its decoded value, and all the text is safe to print.
pub data Update { line: Line, attribute: Text, holder: Text, after: Name }

// A reference that isn't affected, but names the container's new name or something under it.
pub data Bystander { line: Line, target: Identity }

// No other reference can matter to the move, so no other is kept.
pub type References {
  pub readonly move: Move,
  pub readonly affected: List<Update> = [],
  pub readonly bystanders: List<Bystander> = [],
}

pub fn References.new(take move: Move) -> References {
  claim result.move == old move, result.affected.size == 0, result.bystanders.size == 0

  References { move }
}

// `holder` is the decoded `dn` of the entry that has the field.
pub fn References.add(edit self, field: Field, number: Int, holder: [u8]) {
  claim fails == is_refused(field)
  claim @move == old @move

  // A reference into the branch is added to the end, and only the container's share of it changes.
  claim every target: Name {
    if refers_to(field, target) and @move.takes(keys_of(target)) {
      @affected.size == (old @affected).size + 1
        and (old @affected).is_prefix_of(@affected)
        and @affected.last() is some(update)
        and update.line.number == number
        and update.after == @move.to + target[@move.from.size..]
    }
  }

  // Nothing else is.
  claim @affected == old @affected
    or any target: Name { refers_to(field, target) and @move.takes(keys_of(target)) }

  target = target_of(field) else return
  if @move.apply(target) is some(after) {
    @affected.push(Update {
      line: line_of(field, number),
      attribute: symbols.visible(field.attribute),
      holder: symbols.visible(holder),
      after,
    })
  } else if matching.is_within(target, @move.to) {
    @bystanders.push(Bystander { line: line_of(field, number), target: matching.identity(target) })
  }
}

// Returns the unaffected references that a renamed record would inherit along with its new name.
pub fn References.inherited(self, renames: [Rename]) -> List<Bystander> {
  claim every bystander: Bystander {
    result.has(bystander)
      == (@bystanders.has(bystander)
        and any rename in renames { keys_of(rename.after) == bystander.target })
  }

  if @bystanders.is_empty() { return [] }

  new_names = Set.of(renames.map(rename => matching.identity(rename.after)))
  @bystanders.filter(bystander => new_names.has(bystander.target))
}

fn line_of(field: Field, number: Int) -> Line {
  Line { number, text: symbols.visible(field.value else panic("a URL isn't a reference")) }
}

// `own_name` repeats the entry's `dn`, and so doesn't refer to anything.
type Content = own_name | name | anything

table content_of(kind: Str) -> Content {
  "distinguishedname" or "entrydn" => :own_name
  "member" or "uniquemember" or "memberof" or "manager" => :name
  else                             => :anything
}

// Returns the name that the field refers to, if it's a reference.
fn target_of(field: Field) -> Name? {
  claim fails == is_refused(field)
  claim if succeeds {
    every name: Name { refers_to(field, name) == (result == name) }
  }

  content = content_of(field.kind)
  if content is :own_name { return none }
  if field.value is some(value) and reading.as_distinguished(value) is some(name) { return name }

  // It may be meant to name an entry of the branch, so it can't just be left out.
  if content is :name and field.value != "".bytes {
    fail NotAName { attribute: symbols.visible(field.attribute), reason: why_not_a_name(field) }
  }

  none
}

fn why_not_a_name(field: Field) -> Text {
  value = field.value else return "a URL is never opened"
  {
    reading.check_one_cell(value)
    _ = reading.read_name(value)
  } catch e {
    return e.describe()
  }

  "a path doesn't count"
}

spec fn refers_to(field: Field, name: Name) -> Bool {
  field.kind is not "distinguishedname" | "entrydn"
    and field.value is some(value)
    and grammar.is_distinguished(value, name)
}

spec fn is_refused(field: Field) -> Bool {
  field.kind is "member" | "uniquemember" | "memberof" | "manager"
    and (if field.value is some(value) { value.size > 0 })
    and every name: Name { not refers_to(field, name) }
}
