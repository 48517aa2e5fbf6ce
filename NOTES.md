# Notes

## Rules that must always hold
1. A name or a path that the program writes reads back as exactly the same values, including a value
   with a tab in it. A short path does too, and with the same attributes, though maybe respelled.
2. An escaped comma never creates a level. An entry lies under another only by whole components.
3. The order of the parts that a plus sign joins never changes which entry a name means.
4. A move lists every name in the branch, every reference into it, and no others. It changes only the
   container's share of each.
5. A move is never called clear if it would give two entries one name, and a collision that it
   reports is real.
6. Input with anything refused in it gets no answer, and nothing is guessed at or left out to give one.
   These are always refused:
   - text that isn't a name where one is called for, which includes any with a bare tab
   - an export with a bare CR, or whose last page's cookie says that more remain
   - a file that's seen to change while it's read
7. No name given on the command line is left out of an answer unread.
8. An export gives the same entries and collisions as a plain list of its names, however it's folded
   or encoded. So a reference never shows that an entry exists.
9. Only `to-name` reads a short path, and only `to-path --short` writes one.
10. Each operand or nonblank line that's converted gives one line of output, in order.
11. Siblings are drawn in order of attribute and then value, however they're spelled or listed.

## Other rules

### Lines and refusals
- A list's lines end in LF or CR LF, and those of nothing but spaces and tabs are skipped. Any other bare
  tab or line break (LF, VT, FF, CR, U+0085, U+2028 or U+2029) in a name or a path is refused, even at
  either end or between double quotes, although RFC 4514 allows one in a value. The message says to use
  a hex escape, and is about the tab if there's one, whatever else is wrong.
- Every bad line of a list or an export is reported. An unfinished page, or a change to the file, is
  reported after them.
- Refusing a list's line that starts with `dn:`, in any case, suggests `--ldif`, and names the commands
  that have it.
- `to-path` and `to-name` read standard input as a list, with that hint and the check for changes.

### Names and paths
- Names follow RFC 4514. Spaces around `,` `+` and `=`, a value in double quotes, `\/` and an `OID.`
  prefix are accepted too. A semicolon isn't accepted as a separator.
- A path has a name's escapes, except that `/` needs one and `,` `;` `<` `>` don't.
- `to-name` refuses text that doesn't start with a slash, or with a domain and a slash.
- The empty name and the path `/` are refused. An empty value is allowed.
- Converting keeps case, the order of parts, and the spelling of each attribute that's written.
- Control and invisible characters are printed as hex escapes, and so is a space at either end of a
  value that the program writes.

### Short paths
- A domain is two or more labels of ASCII letters, digits and hyphens, joined by dots, with no escapes
  or quotes. Spaces may come before the domain, but not between it and its slash.
- A level that's empty or only spaces is refused, unless it's all that follows the domain's slash. `""`
  is an empty value.
- `--short` takes as the domain all of the outermost components that are each one `DC` whose value is a
  label, and isn't `#hex`.
- It leaves out an attribute only if the level has one part, with the attribute that its place implies,
  and a value that isn't empty and has no `=`. Any other level is written as in a path.
- `DC`, `OU` and `CN` are recognized in any spelling that matches. One that's left out reads back in
  capitals.

### Matching and the tree
- An attribute matches regardless of case, and a value regardless of Unicode form. A space that carries
  a combining mark is the same as that accent standing alone, and always counts.
- The fillers that are ignored are U+115F, U+1160, U+17B4, U+17B5, U+3164 and U+FFA0.
- A `#hex` value that encodes a UTF-8, ASCII, Teletex, BMP or Universal string matches that text.
  Teletex is taken as Latin-1. Any other, such as an octet string, is binary.
- A part that's repeated in a component counts once in a comparison.
- The tree spells each entry as it first appeared.
- The tree sorts an attribute by its short name in lower case. Values sort as they're matched, with
  binary ones first. A component's parts are compared in that order too, however they were written.

### Moves
- Two lines for one entry are both listed as affected, and aren't a collision.
- A repeated `--to` or `--into` is refused even if the values are equal. The message names the option.
- The new names spell the container and its parents as the command line does, even with `--into`.
- A move to another spelling of the same name is allowed, and never collides.
- A move is refused if the list has nothing at or under the container.
- If the list doesn't show that the new parent exists, the preview warns of that, which doesn't affect
  the exit code. That warning, or the one about a `--to` of one component, follows any collisions.

### Exports
- A line that starts with a space continues the nonempty line above, without that space, and is refused
  if there's none. Joined lines take the first one's number.
- A bare CR is refused even in a comment, a continuation or a skipped record, or at the very end, and is
  what's reported, whatever else is wrong with its line. Base64 may encode a CR, except in a name.
- A comment starts with `#`, can be continued, and doesn't end a record. Only an empty line does, and
  not one of spaces or tabs.
- Every other line is `attribute: text`, `attribute:: base64` or `attribute:< URL`. Spaces after the
  marker are skipped, and those at the end are part of the value.
- An attribute is a word or a number, as in a name. It's recognized regardless of case and of anything
  after a semicolon.
- Base64 has to be exactly as RFC 4648 writes it, with its padding and without spaces. It's checked in
  every line, even one that's otherwise skipped.
- A record starts with `dn`, whose value may be a path. A `dn` that's empty, blank or a URL, or isn't
  first in its record, is refused.
- `version: 1` is skipped before any record, and any other version there is refused.
- A record that starts with `search` is skipped, unless it has a `result` whose code isn't 0, which is
  refused as incomplete. One that starts with anything but `dn`, `search` or `ref` is refused.
- Of the `pagedresults` lines, only the last that's in a `search` record counts. It says that more
  remain just if it has anything, even a space, after its first `cookie=`, in any case.
- A `changetype` has to be `add`, in any case.

### References
- Only `move` reads references, so only it refuses a bad one.
- A path or a URL isn't a reference, nor is text with a bare tab or line break.
- A `uniqueMember`'s ending, such as `#'0101'B`, is read as more of its outermost value.
- A reference into the branch is affected whether or not the entry that it names was exported. These are
  listed in file order.
- The report ends with a line for each unaffected reference that already means the new name of an
  affected record, even if that record collides. A container that's only implied isn't a record.
