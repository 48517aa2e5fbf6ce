# Reviews

## 2027-01-07, at bb8c42f

Two bugs, both unlikely to be met often. Inputs below are written as for `printf`, and MOVE stands for
`untangle move OU=Sales,DC=com --to OU=Field,DC=com`.

### What was tried

- 400,000 lines of random syntax through `to-name`, `to-path` and `to-path --short`. None caused a
  panic, and each accepted line gave one line of output, which could be converted back.
- Every Unicode character through both kinds of path and back, and 18,595 pairs that differ in case or
  Unicode form. All came back intact, or matched.
- 4,000 moves on exports that were spelled, folded and encoded at random, against a separate model. The
  names, references, collisions, warnings and exit codes agreed.
- Byte-order marks, UTF-16, odd line endings, files cut short, a pipe that stalls for two minutes in a
  folded name, a full disk, closed streams and bad options.
- A million names, 500,000 collisions, a group of 500,000, a 50 MB photo, 100,000 levels and 200,000
  parts. None took over 4 seconds.

### Bugs

1. **With `--ldif`, entries after a bare CR are left out without a word.**

       printf '# extended LDIF\rdn: CN=Lee,DC=com\r\rdn: CN=Lee,DC=com\r' | untangle duplicates --ldif

   prints "0 names for 0 entries." and exits with 0, and `tree --ldif` prints nothing and exits with 0.
   Where only some lines end in CR, a colliding move is called clear:

       printf 'dn: CN=Lee,OU=Sales,DC=com\ncn: Lee\r\rdn: CN=Lee,OU=Field,DC=com\r' | MOVE --ldif

   prints "No collisions." and exits with 0.

   Both should be refused, with exit code 2. They aren't LDIF, whose lines end in LF or CR LF and whose
   text can't hold a CR (RFC 2849). A list with such endings is refused, and so is an export whose `dn`
   line has one. An all-clear that leaves out entries is what rules 5 and 6 in NOTES.md are there to stop.

2. **The tree puts some siblings out of order.** This only affects how it looks.

       printf 'extensionAttribute10=a,DC=com\nextensionAttribute1=b,DC=com\n' | untangle tree

   draws `extensionAttribute10=a` first. NOTES.md says that siblings are sorted by attribute and then
   value, which puts `extensionAttribute1=b` first. Likewise, `mail-alt=a` is drawn before `mail=z`.

### For the owner to decide

Each of these was seen, and follows the rules as they're written, but could hurt a user. None gives a
warning.

README.md doesn't list these as limits:

- **A `--to` with just the new component is called clear.** With Lee in both Sales and Field,
  `move OU=Sales,DC=com --to OU=Field` gives `CN=Lee,OU=Field`, "No collisions." and exit code 0. It's an
  easy slip for a rename, and there's no parent for the preview to say that it doesn't know.
- **Some unfinished exports are taken as whole.** One that stops after a page, with `result: 0 Success`
  and a nonempty `pagedresults: cookie=AQAAAAAAAAA=`, gets "No collisions.", although README.md says that
  a search that says it didn't finish is refused. So does one with `ref: ldap://b/OU=Field,DC=com`, which
  says that the destination is on another server.
- **A damaged reference is dropped, outside the four attributes that are checked.** With
  `owner: CN=Doe, Pat,OU=Sales,DC=com`, or a `managedBy` with a tab at its end, MOVE says "No references
  are affected."
- **A short path's level can change its meaning.** `example.com/Sales/#2024` gives `CN=#2024`, which is
  two binary bytes, and isn't the same as `CN=\#2024`. `example.com/Sales/E=mc2` gives an attribute `E`.
  Two short paths on one line, as in `example.com/Sales/Lee example.com/Field/Kim`, give one name with
  `OU=Lee example.com` in it.
- **A list that's cut short in its last name is read.** A last line of `CN=Lee,OU=Field,DC=co` hides
  Lee's collision. The only sign is that the line has no ending, which is allowed.

These are known, and behave as README.md or NOTES.md says:

- `example.com/Users/Lee` becomes `OU=Users`, and `example.com/Sales` becomes `CN=Sales`. Active
  Directory's default container is `CN=Users`, so this is the one that a help desk will meet most.
- A remark after a space, as in `CN=Lee,OU=Field,DC=com (leaver)`, makes MOVE say "No collisions."
- `employeeNumber=7` doesn't collide with `2.16.840.1.113730.3.1.3=7`, though their containers do.
- A `search` with no `result`, and a partial `member;range=0-1499`, are accepted. A name in `gPLink`, or
  in a `uniqueMember` that ends in `#'0101'B`, isn't listed.

## 2027-01-07, a second review, at 987163a

One more bug, which needs unlucky timing. The code hasn't changed since the review above, so its two
bugs still stand. Inputs and MOVE are written as they are there.

### What was tried

- About 20,000 random names as Java writes them, and 250 certificate subjects in five of OpenSSL's
  forms. They matched the originals, except where the writer had left a `#` or a `"` unescaped.
- 95,222 characters against a separate model of RFC 4518, for false matches as well as missed ones. It
  differed only on the fillers in NOTES.md, five ideographs that Unicode has since corrected, and a
  Greek iota subscript next to an accent.
- Links, folders, named pipes, a terminal, input that comes a byte at a time, a read error, signals, and
  the program piped into itself. Files that were cut short, renamed over, deleted, added to and
  overwritten while being read.
- Names as they might be pasted from a ticket or from another tool.
- A million Cyrillic or Korean names, and a million bad lines, duplicates or warnings. None took over
  7 seconds.

### Bugs

1. **If the list is overwritten while it's being read, a colliding move can be called clear.** Here
   both versions of the list have the same names, with Lee in both Sales and Field:

       seq -f 'CN=u%07g,OU=Other,DC=com' 600000 > others
       { echo CN=Lee,OU=Sales,DC=com; cat others; echo CN=Lee,OU=Field,DC=com; } > old
       { echo CN=Lee,OU=Field,DC=com; cat others; echo CN=Lee,OU=Sales,DC=com; } > new
       cp old list; MOVE list & sleep 0.1; cp new list; wait

   MOVE reports Lee's collision on `old` and on `new`. So it should report it here too, or refuse the
   file with exit code 2. Rule 5 in NOTES.md says that such a move is never called clear.

   In 10 of 20 runs it printed "No collisions." and exited with 0. The other 10 were refused with
   `"list": it's busy`. A user could meet this when a scheduled job refreshes a large list in place. A
   list that's replaced by a rename gets the right answer.

### For the owner to decide

Each of these was seen, and follows the rules as they're written, but could hurt a user. None gives a
warning.

- **A path without its first slash is read as one component, and so is a name with a slash before it.**
  With Lee in both Sales and Field, `move OU=Sales,DC=com --to DC=com/OU=Field` gives
  `CN=Lee,DC=com/OU=Field`, "No collisions." and exit code 0. `--to /OU=Field,DC=com` is called clear
  too. A line like either in a list hides a collision, and `under DC=com/OU=Sales/CN=Lee /DC=com` says
  "not under".
- **What comes along with a pasted name becomes part of it.** A sentence's full stop, as in
  `CN=Lee,OU=Field,DC=com.`, makes MOVE say "No collisions." OpenSSL's `subject=CN=Lee,OU=Field,DC=com`
  is read as having the attribute `subject`, so only its container collides.
- **An indented part of an export is taken as more of the line above.**

      printf 'dn: CN=Lee,OU=Sales,DC=com\ncn: Lee\n  \n  dn: CN=Lee,OU=Field,DC=com\n' | MOVE --ldif

  prints "No collisions." Likewise, `search: 2` and `result: 4 Size limit exceeded` are taken as the last
  entry's fields if the empty line before them is missing or has a space, and the export isn't refused.
- **Turkish case isn't ignored.** `CN=Yılmaz` and `CN=YILMAZ` are "not the same", nor are `CN=İpek` and
  `CN=ipek`. That's what RFC 4518 asks, but README.md says only that case is ignored.
- **More references go unlisted.** MOVE says "No references are affected." for Latin-1 text, as in
  `owner: CN=M\xfcller,OU=Sales,DC=com`, for Active Directory's extended form, as in
  `managedBy: <GUID=ab>;CN=Lee,OU=Sales,DC=com`, and for a dynamic group's
  `memberURL: ldap:///OU=Sales,DC=com??sub`.
