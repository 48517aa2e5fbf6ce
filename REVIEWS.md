# Reviews

## 2027-01-07, at bb8c42f

Two bugs, both unlikely to be met often. Inputs below are written as for `printf`, and MOVE stands for
`untangle move OU=Sales,DC=com --to OU=Field,DC=com`.

### What was tried

- 400,000 lines of random syntax through `to-name`, `to-path` and `to-path --short`. None caused a
  panic, and each accepted line gave one line of output, which could be converted back.
- Every Unicode character through both kinds of path and back, and 18,595 pairs that differ in case or
  Unicode form. All came back intact, or matched.
- 4,000 moves on exports that were spelled, folded and encoded at random, against a separate model. The
  names, references, collisions, warnings and exit codes agreed.
- Byte-order marks, UTF-16, odd line endings, files cut short, a pipe that stalls for two minutes in a
  folded name, a full disk, closed streams and bad options.
- A million names, 500,000 collisions, a group of 500,000, a 50 MB photo, 100,000 levels and 200,000
  parts. None took over 4 seconds.

### Bugs

1. **With `--ldif`, entries after a bare CR are left out without a word.**

       printf '# extended LDIF\rdn: CN=Lee,DC=com\r\rdn: CN=Lee,DC=com\r' | untangle duplicates --ldif

   prints "0 names for 0 entries." and exits with 0, and `tree --ldif` prints nothing and exits with 0.
   Where only some lines end in CR, a colliding move is called clear:

       printf 'dn: CN=Lee,OU=Sales,DC=com\ncn: Lee\r\rdn: CN=Lee,OU=Field,DC=com\r' | MOVE --ldif

   prints "No collisions." and exits with 0.

   Both should be refused, with exit code 2. They aren't LDIF, whose lines end in LF or CR LF and whose
   text can't hold a CR (RFC 2849). A list with such endings is refused, and so is an export whose `dn`
   line has one. An all-clear that leaves out entries is what rules 5 and 6 in NOTES.md are there to stop.

2. **The tree puts some siblings out of order.** This only affects how it looks.

       printf 'extensionAttribute10=a,DC=com\nextensionAttribute1=b,DC=com\n' | untangle tree

   draws `extensionAttribute10=a` first. NOTES.md says that siblings are sorted by attribute and then
   value, which puts `extensionAttribute1=b` first. Likewise, `mail-alt=a` is drawn before `mail=z`.

### For the owner to decide

Each of these was seen, and follows the rules as they're written, but could hurt a user. None gives a
warning.

README.md doesn't list these as limits:

- **A `--to` with just the new component is called clear.** With Lee in both Sales and Field,
  `move OU=Sales,DC=com --to OU=Field` gives `CN=Lee,OU=Field`, "No collisions." and exit code 0. It's an
  easy slip for a rename, and there's no parent for the preview to say that it doesn't know.
- **Some unfinished exports are taken as whole.** One that stops after a page, with `result: 0 Success`
  and a nonempty `pagedresults: cookie=AQAAAAAAAAA=`, gets "No collisions.", although README.md says that
  a search that says it didn't finish is refused. So does one with `ref: ldap://b/OU=Field,DC=com`, which
  says that the destination is on another server.
- **A damaged reference is dropped, outside the four attributes that are checked.** With
  `owner: CN=Doe, Pat,OU=Sales,DC=com`, or a `managedBy` with a tab at its end, MOVE says "No references
  are affected."
- **A short path's level can change its meaning.** `example.com/Sales/#2024` gives `CN=#2024`, which is
  two binary bytes, and isn't the same as `CN=\#2024`. `example.com/Sales/E=mc2` gives an attribute `E`.
  Two short paths on one line, as in `example.com/Sales/Lee example.com/Field/Kim`, give one name with
  `OU=Lee example.com` in it.
- **A list that's cut short in its last name is read.** A last line of `CN=Lee,OU=Field,DC=co` hides
  Lee's collision. The only sign is that the line has no ending, which is allowed.

These are known, and behave as README.md or NOTES.md says:

- `example.com/Users/Lee` becomes `OU=Users`, and `example.com/Sales` becomes `CN=Sales`. Active
  Directory's default container is `CN=Users`, so this is the one that a help desk will meet most.
- A remark after a space, as in `CN=Lee,OU=Field,DC=com (leaver)`, makes MOVE say "No collisions."
- `employeeNumber=7` doesn't collide with `2.16.840.1.113730.3.1.3=7`, though their containers do.
- A `search` with no `result`, and a partial `member;range=0-1499`, are accepted. A name in `gPLink`, or
  in a `uniqueMember` that ends in `#'0101'B`, isn't listed.
