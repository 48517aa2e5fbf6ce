// Writes a ticket's names as an export, folded and encoded at random, with references among them.
// It works out what a move says of those, and never uses the program's LDIF reader or references.
// It also writes exports of paged searches, and says which are incomplete.
import codec
import ./report_model { Step, Style, Ticket }

// A line is folded after every `width` bytes, even inside a character or an escape.
type Width = Int where 1 <= it <= 90
data Form { is_base64: Bool, width: Width, is_crlf: Bool, has_comment: Bool }
type Forms = List<Form> where 1 <= it.size <= 5

table Holding | attribute: Str | is_path: Bool | is_reference: Bool {
  member      | "member"       | false         | true
  owner       | "OWNER;x=1-*"  | false         | true
  path        | "home"         | true          | false
  own_name    | "entryDN"      | false         | false
}

// A value is made from a row's name, so that it often is one, or is next to one.
type Aim = itself | container | child(Step) | new_name
data Value { holding: Holding, holder: u8, row: u8, aim: Aim, style: Style }
type Values = List<Value> where it.size <= 16

pub type Export { pub ticket: Ticket, values: Values, forms: Forms }

data Reference { number: Int, attribute: Text, text: Text, holder: Text, steps: List<Step> }

// `list` has just the names, each on the line where the export has it.
pub type Written {
  pub export: List<u8> = [],
  pub list: Text = "",
  references: List<Reference> = [],
  fields: Size = 0,
}

fn Written.next_number(self) -> Int { @export.count(byte => byte == '\n') + 1 }

fn Written.add_line(edit self, line: [u8], form: Form) {
  ending = if form.is_crlf { "\r\n" } else { "\n" }
  @export.extend(line.chunks(form.width).map(piece => copy piece).join(concat([ending, " "])))
  @export.extend(ending)
}

// Returns the field's line number, and its value as a report shows it.
fn Written.add_field(edit self, attribute: Str, value: Str, forms: Forms) -> (Int, Text) {
  form = forms[@fields % forms.size]
  @fields += 1
  if form.has_comment { @add_line("# dn: O=comment", form) }

  number = @next_number()
  if form.is_base64 {
    @add_line("{attribute}:: {codec.base64(value)}", form)
    (number, value)
  } else {
    @add_line("{attribute}: {value}", form)
    (number, value.trim_start())
  }
}

fn Export.target(self, value: Value) -> List<Step> {
  rows = @ticket.rows()
  name = rows[value.row % rows.size].steps
  steps: List<Step> = match value.aim {
    :container if name.size > 1 => name[..name.size - 1]
    :child(step) => name + [step]
    :new_name if @ticket.is_within(name, @ticket.from) => @ticket.to + name[@ticket.from.size..]
    else => name
  }

  steps.map(step => Step { ..step, style: value.style })
}

pub fn Export.write(self) -> Written {
  var written = Written {}
  rows = @ticket.rows()
  for index, row in rows {
    (dn_number, holder) = written.add_field("dn", row.text, @forms)
    written.list.add("\n".repeat(dn_number - 1 - written.list.count("\n")) + holder + "\n")
    for value in @values.filter(each => each.holder % rows.size == index) {
      (steps, attribute) = (@target(value), value.holding.attribute)
      (number, text) =
        written.add_field(attribute, @ticket.text(steps, value.holding.is_path), @forms)
      if value.holding.is_reference {
        written.references.push(Reference { number, attribute, text, holder, steps })
      }
    }

    written.add_line("", @forms[0])
  }

  written
}

// Returns the lines that go before a report's collisions, and those that go at its end.
pub fn Export.reference_lines(self) -> (List<Text>, List<Text>) {
  (ticket, from, to) = (@ticket, @ticket.from, @ticket.to)
  branch = ticket.rows().filter(row => ticket.is_within(row.steps, from))
  var updates = List<Text>(), warnings = List<Text>(), count = 0
  for each in @write().references {
    if ticket.is_within(each.steps, from) {
      count += 1
      margin = " ".repeat(6 + "{each.number}".size)
      updates.push("  line {each.number}: {each.attribute}: {each.text}")
      updates.push("{margin}in {each.holder}")
      updates.push("{margin}-> {ticket.printed(to + each.steps[from.size..])}")
    } else if branch.any(row => ticket.is_same(to + row.steps[from.size..], each.steps)) {
      warnings.push(
        "Line {each.number} already refers to {each.text}, which would be a moved entry."
      )
    }
  }

  heading: Text = match count {
    0 => "No references are affected."
    1 => "1 reference is affected:"
    else => "{count} references are affected:"
  }

  ([heading] + updates, warnings)
}

table Page | text: Str                | has_more: Bool {
  last     | "cookie="                | false
  counted  | "estimate=7 cookie="     | false
  silent   | "estimate=7"             | false
  early    | "cookie=AQAAAAAAAAA="    | true
  long     | "estimate=0 cookie=AQ==" | true
  echo     | "cookie=Acookie="        | true
  capitals | "COOKIE=A"               | true
  spaced   | "cookie= "               | true
}

// Each of these has `pagedresults` lines, but they only mean something in a search's record.
type Block = search | failed_search | entry | referral | comment
type Pages = List<Page> where it.size <= 3
type Blocks = List<(Block, Pages)> where it.size <= 8

pub type Searches { blocks: Blocks, forms: Forms }

// Also returns the lines that say that the export is incomplete: the failed results, and then the
// last page, if more remain.
pub fn Searches.write(self) -> (Written, List<Int>) {
  var written = Written {}, incomplete = List<Int>(), pages_seen = List<(Int, Page)>()
  for index, (block, pages) in @blocks {
    match block {
      :search | :failed_search => {
        _ = written.add_field("search", "{index}", @forms)
        outcome = if block is :search { "0 Success" } else { "4 Size limit exceeded" }
        (number, _) = written.add_field("result", outcome, @forms)
        if block is :failed_search { incomplete.push(number) }
      }
      :entry => {
        _ = written.add_field("dn", "O={index}", @forms)
        written.list.add("O={index}\n")
      }
      :referral => _ = written.add_field("ref", "ldap://b/O=b", @forms)
      :comment => {}
    }

    for page in pages {
      attribute = if block is :comment { "# pagedresults" } else { "pagedResults" }
      (number, _) = written.add_field(attribute, page.text, @forms)
      if block is :search | :failed_search { pages_seen.push((number, page)) }
    }

    written.add_line("", @forms[0])
  }

  if pages_seen.last() is some((number, page)) and page.has_more { incomplete.push(number) }
  (written, incomplete)
}
