# Notes

## Open questions
None.

## Rules that must always hold
1. A name or a path that the program writes reads back as exactly the same values, including a value
   with a tab in it. A short path does too, and with the same attributes, though maybe respelled.
2. An escaped comma never creates a level. An entry lies under another only by whole components.
3. The order of the parts that a plus sign joins never changes which entry a name means.
4. A move lists every name in the branch and no other, and changes only the container's share of it.
5. A move is never called clear if it would give two entries one name, and a collision that it
   reports is real.
6. Where a name is called for, text that isn't one is refused. It's never guessed at, or left out of
   an answer.
7. Text with a bare tab in it is never read as a name.
8. No name given on the command line is left out of an answer unread.
9. An export gives the same entries and collisions as a plain list of its names, however it's folded
   or encoded. So a reference never shows that an entry exists.
10. A move lists every reference into the branch and no other, and changes only the container's share
    of it.
11. An export with anything refused in it gets no answer. Nor does one with a bare CR, or one whose
    last page's cookie says that more remain.
12. Only `to-name` reads a short path, and only `to-path --short` writes one. They change no other
    answer.
13. Each operand or nonblank line that's converted gives one line of output, in order.
14. A named file that's seen to change while it's read gets no answer.
15. Siblings are drawn in order of attribute and then value, however they're spelled or listed.

## Other rules
- Names follow RFC 4514. Spaces around `,` `+` and `=`, a value in double quotes, `\/` and an `OID.`
  prefix are accepted too. A semicolon isn't accepted as a separator.
- A bare `=` in a value is valid, so two names with only a space between them are read as one.
- A path keeps its attributes, as in `/DC=com/DC=example/OU=Sales`.
- A path has a name's escapes, except that `/` needs one and `,` `;` `<` `>` don't.
- `to-name` refuses text that doesn't start with a slash, or with a domain and a slash.
- The empty name and the path `/` are refused. An empty value is allowed.
- A list's blank lines are skipped, including those of nothing but spaces and tabs. Every bad line of
  a list or an export is reported, and then there's no answer at all.
- Lines that were refused before a file was seen to change are still reported, and then the change is.
  `to-path` and `to-name` check their standard input for changes as the other commands do.
- Refusing a list's line that starts with `dn:`, in any case, suggests `--ldif`. `to-path` and
  `to-name` do so too, and the message names the commands that have it.
- A name or a path with a bare tab is refused, even at either end or between double quotes, although
  RFC 4514 allows one in a value. Whatever else is wrong with it, the message says to remove a second
  column, and to write a tab in a value as `\09`.
- A list's lines end in LF or CR LF. A line or an argument with any other line break (LF, VT, FF, CR,
  U+0085, U+2028 or U+2029) is refused, although RFC 4514 allows one in a value, since it more likely
  joins several names. Write it as a hex escape, such as `\0A`.
- The values of every attribute match regardless of case, Unicode form, invisible characters, and
  repeated or outer spaces. Accents count. A space that carries a combining mark is the same as that
  accent standing alone, and always counts.
- The Hangul and Khmer fillers are ignored too, although RFC 4518 keeps them: U+115F, U+1160, U+17B4
  and U+17B5, and the compatibility forms of U+1160, which are U+3164 and U+FFA0.
- An attribute matches regardless of case. The common ones also match their long names and numbers,
  as `CN`, `commonName` and `2.5.4.3` do. src/matching.stet has the list.
- No schema is read. An attribute outside that list doesn't match its number or its other names.
- A `#hex` value that encodes a UTF-8, ASCII, Teletex, BMP or Universal string matches that text.
  Teletex is taken as Latin-1. Any other, such as an octet string, matches only the same bytes.
- A part that's repeated in a component counts once in a comparison.
- An entry doesn't lie under itself.
- Converting keeps case, the order of parts, and the spelling of each attribute that's written.
- Control and invisible characters are printed as hex escapes, and so is a space at either end of a
  value that the program writes.
- A listed name's containers exist too, so they're drawn and can collide. The tree spells each entry
  as it first appeared.
- The tree sorts an attribute by its short name in lower case, before any longer one that begins with
  it. Values sort as they're matched, with binary ones first. A component's parts are compared in that
  order too, however they were written.
- Two lines for one entry are both listed as affected by a move, and aren't a collision.
- A move with `--to` more than once, or `--into` more than once, is refused, even if the values are
  equal. The message names the option.
- The new names spell the container and its parents as the command line does, even with `--into`.
- A move to another spelling of the same name is allowed, and never collides.
- A move is refused if the list has nothing at or under the container. If the list doesn't show that
  the new parent exists, the preview says so, and the exit code is unchanged.
- The warning about a `--to` of one component goes in the same place, and is given even if the move
  collides.

## Other rules for a short path
- A domain is two or more labels of ASCII letters, digits and hyphens, joined by dots, with no escapes
  or quotes. Each label is a `DC`. Spaces may come before the domain, but not between it and its slash.
- A level with a bare `=` is read as in a path. Any other is one value, written as in a path, so a `+`
  in it needs a backslash. It's a `CN` if it's the last level, and otherwise an `OU`.
- `example.com/` is the domain itself. A domain without its slash is refused, and so is any other level
  that's empty or only spaces. `""` is an empty value.
- `--short` takes as the domain all of the outermost components that are each one `DC` whose value is a
  label, and isn't `#hex`. With fewer than two, it writes the usual path.
- It leaves out an attribute only if the level has one part, with the attribute that its place implies,
  and a value that isn't empty and has no `=`. Any other level is written as in a path.
- `DC`, `OU` and `CN` are recognized in any spelling that matches. One that's left out reads back in
  capitals.

## Other rules for an export (`--ldif`)
- Lines end in LF or CR LF. A line that starts with a space continues the nonempty line above, without
  that space, and is refused if there's none. Joined lines take the first one's number.
- A line with a CR that isn't directly followed by LF is refused, even in a comment, a continuation or a
  skipped record, or at the very end. Whatever else is wrong with it, the message is about the CR.
  Base64 may encode a CR, except in a name.
- A comment starts with `#`, can be continued, and doesn't end a record. Only an empty line does, and
  not one of spaces or tabs.
- Every other line is `attribute: text`, `attribute:: base64` or `attribute:< URL`. Spaces after the
  marker are skipped, and those at the end are part of the value.
- An attribute is a word or a number, as in a name. It's recognized regardless of case and of anything
  after a semicolon, so a partial `member;range=0-1499` is read like any other members.
- Base64 has to be exactly as RFC 4648 writes it, with its padding and without spaces. It's checked in
  every line, even one that's otherwise skipped.
- A URL is never opened, and is never a name.
- A record starts with `dn`, whose decoded value counts as a list's line, and so may be a path. A `dn`
  that's empty or blank, or isn't first in its record, is refused. Other values may be binary.
- `version: 1` is skipped before any record, and any other version there is refused.
- A record that starts with `ref` or `search` is skipped. A search whose `result` code isn't 0 is
  refused as incomplete, and one with no `result` is skipped. A record that starts with anything else
  is refused.
- Of the `pagedresults` lines in all of the `search` records, the last decides. If it has anything after
  its first `cookie=`, in any case, it's reported as incomplete, after any other bad lines. A space
  counts as something. A line with no `cookie=` doesn't say that more remain.
- A `changetype` other than `add`, in any case, is refused.
- A reference is any value of an entry, other than its `dn`, `distinguishedName` or `entryDN`, that
  reads as a whole distinguished name. A path isn't one, nor is text with a bare tab or line break.
- A `uniqueMember`'s ending, such as `#'0101'B`, is read as more of its outermost value.
- Only `move` reads references. It refuses a nonempty `member`, `uniqueMember`, `memberOf` or `manager`
  that isn't one, which includes a URL.
- A reference is affected if it names the container or anything under it, exported or not. These are
  listed in file order, between the affected names and the collisions.
- The report ends with a line for each unaffected reference that already means the new name of an
  affected record, even if that record collides. A container that's only implied isn't a record.
- A reference doesn't make a branch or a new parent known. Reporting one never changes the exit code.
