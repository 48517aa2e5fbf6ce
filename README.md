# untangle

`untangle` shows what would happen if you moved or renamed a branch of an LDAP directory, such as
Active Directory. It lists every name that would change, and every entry that would collide with one
that's already there.

It also helps with the distinguished names that arrive in help desk tickets, such as
`CN=Doe\, Pat,OU=Sales,DC=example,DC=com`. It decodes them, says which of them mean the same entry,
converts them to and from paths, and draws their tree. It only reads what you give it, and never
contacts a directory.

Build it with `stet release -o out/untangle`, and put `out` on your PATH.

## Preview a move

Put the directory's names in a UTF-8 file, with one on each line.

    $ printf '%s\n' 'CN=Doe\, Pat,OU=Sales,DC=com' 'CN=Lee,OU=Sales,DC=com' \
        'CN=Lee,OU=Field,DC=com' 'cn=LEE, ou=field, dc=com' > staff.txt

Then give `move` the container to move, the file, and with `--into`, the container to put it in.

    $ untangle move 'OU=Sales,DC=com' staff.txt --into 'OU=Field,DC=com'
    2 names are affected:
      line 1: CN=Doe\, Pat,OU=Sales,DC=com
           -> CN=Doe\, Pat,OU=Sales,OU=Field,DC=com
      line 2: CN=Lee,OU=Sales,DC=com
           -> CN=Lee,OU=Sales,OU=Field,DC=com
    No collisions.

To rename the container instead, give its whole new name with `--to`. Renaming Sales to Field would
collide, since Field already exists and has its own Lee.

    $ untangle move 'OU=Sales,DC=com' staff.txt --to 'OU=Field,DC=com'
    2 names are affected:
      line 1: CN=Doe\, Pat,OU=Sales,DC=com
           -> CN=Doe\, Pat,OU=Field,DC=com
      line 2: CN=Lee,OU=Sales,DC=com
           -> CN=Lee,OU=Field,DC=com
    2 collisions:
      OU=Sales,DC=com
        would land on a container of other names: OU=Field,DC=com
      CN=Lee,OU=Sales,DC=com
        would land on line 3: CN=Lee,OU=Field,DC=com

`move` can only see collisions with the entries in the list and their containers. It reads standard
input if there's no file, and it refuses a second destination.

On the command line, put each name in single quotes, so that the shell leaves its backslashes alone.
In a list, put nothing but one name on each line. A name with a bare tab is refused, so remove any
second column, and write a tab in a value as `\09`. Wherever a name is expected, a path such as
`/DC=com/OU=Sales` will do too.

A `--to` of one component moves the branch to the top. That's easy to do by mistake, as with
`--to OU=Field`, or a path that has lost its first slash. So unless the container is at the top already,
the preview adds this line, and keeps its exit code:

    The new name has no container, so the branch would leave DC=com. Check that --to is the whole name.

## Preview a move from an LDIF export

With `--ldif`, `move` reads an export, such as ldapsearch or ldifde writes. Each record's `dn` counts as
one line of a list, even if it's folded or in base64. The preview then also lists the references into
the branch, which are the other values that are distinguished names, such as a group's members.

    $ printf '%s\n' 'dn: CN=Lee,OU=Sales,DC=com' 'mail: lee@example.com' '' \
        'dn: CN=VPN,DC=com' 'member: CN=Lee,OU=Sales,DC=com' '' \
        'dn: CN=Admins,DC=com' 'member: CN=Lee,OU=Field,DC=com' > export.ldif

    $ untangle move 'OU=Sales,DC=com' export.ldif --ldif --to 'OU=Field,DC=com'
    1 name is affected:
      line 1: CN=Lee,OU=Sales,DC=com
           -> CN=Lee,OU=Field,DC=com
    1 reference is affected:
      line 5: member: CN=Lee,OU=Sales,DC=com
           in CN=VPN,DC=com
           -> CN=Lee,OU=Field,DC=com
    No collisions.
    Line 8 already refers to CN=Lee,OU=Field,DC=com, which would be a moved entry.

The last line warns that Lee would inherit someone else's place in Admins. A reference may be stale,
so it never shows that an entry exists, and reporting one doesn't change the exit code. `move` refuses
a nonempty `member`, `uniqueMember`, `memberOf` or `manager` that isn't a distinguished name.

An export that has changes other than additions, or whose search says that it didn't finish, is
refused. That includes one whose last `pagedresults` line still has a cookie, which says that more pages
remain. Lines have to end in LF or CR LF, and an export with a CR anywhere else is refused too.

## Find duplicates, or draw the tree

`duplicates` groups the names that mean the same entry, and `tree` draws the entries with their
containers. Both read a list, or with `--ldif` an export, just as `move` does.

    $ untangle duplicates staff.txt
    /DC=com/OU=Field/CN=Lee
      line 3: CN=Lee,OU=Field,DC=com
      line 4: cn=LEE, ou=field, dc=com
    4 names for 3 entries.

    $ untangle tree staff.txt
    DC=com
    ├── OU=Field
    │   └── CN=Lee
    └── OU=Sales
        ├── CN=Doe, Pat
        └── CN=Lee

## Decode, convert or compare names

`explain` decodes a name, and `to-path` and `to-name` convert between names and paths. `same` says
whether two names mean the same entry, and `under` whether the first lies under the second.

    $ untangle explain 'CN=Doe\, Pat+UID=pd,OU=Sales,DC=example,DC=com'
    name  CN=Doe\, Pat+UID=pd,OU=Sales,DC=example,DC=com
    path  /DC=com/DC=example/OU=Sales/CN=Doe, Pat+UID=pd
       1  CN: Doe, Pat
       +  UID: pd
       2  OU: Sales
       3  DC: example
       4  DC: com

    $ untangle to-path 'CN=Doe\, Pat,OU=R/D,DC=com'
    /DC=com/OU=R\/D/CN=Doe, Pat

    $ untangle to-name '/DC=com/OU=R\/D/CN=Doe, Pat'
    CN=Doe\, Pat,OU=R/D,DC=com

    $ untangle same 'CN=Doe\, Pat+UID=pd,DC=com' 'uid=PD + cn="Doe, Pat", dc=com'
    the same

    $ untangle under 'CN=Bot\,OU=Sales,DC=com' 'OU=Sales,DC=com'
    not under

With no operand, `to-path` and `to-name` convert each line of standard input.

### Short paths

`to-name` also reads the short paths that Active Directory's consoles show, and `to-path --short`
writes them. No other command takes one.

    $ untangle to-name 'example.com/Sales/Doe, Pat'
    CN=Doe\, Pat,OU=Sales,DC=example,DC=com

    $ untangle to-path --short 'CN=Lee,OU=R/D,DC=example,DC=com'
    example.com/R\/D/Lee

Each label of the domain is a `DC`, and `example.com/` is the domain itself. The last level is a `CN`
and the others are `OU`s, unless a level gives its own attribute. Values are written as in a path, but
an `=` in one needs a backslash or quotes if the level has no attribute.

`--short` keeps an attribute wherever the value alone wouldn't read back as the same entry. A name
without a domain of two or more labels gets the usual path.

    $ untangle to-path --short 'OU=Sales,DC=example,DC=com' 'CN=Lee,CN=Users,DC=example,DC=com' 'CN=Lee,DC=com'
    example.com/OU=Sales
    example.com/CN=Users/Lee
    /DC=com/CN=Lee

## Exit codes

The exit code is 0 for success or yes, 1 for no or a collision, 2 for input that can't be used, and
3 if output was lost.

## Limits

### Matching

- **Every attribute's values are matched alike.** Case and extra spaces are ignored, and accents
  count. Invisible characters are ignored too, including the Hangul and Khmer fillers that RFC 4518
  keeps. So a server that tells case or fillers apart may allow a move that collides here, and one
  that ignores accents may find a collision that isn't reported.
- **Turkish dotted and dotless letters don't match by case,** so `Yılmaz` isn't `YILMAZ`.
- **No schema is read.** Only the attributes listed in src/matching.stet match their numbers and other
  names. `employeeNumber=7` and `2.16.840.1.113730.3.1.3=7` count as different, so a list that mixes
  them can hide a collision.

### Names and paths

- **Two names with only a space between them are read as one,** since a value may have a bare `=`, as
  in `CN=a=b`. Whatever follows a space is taken as more of the name, so a remark or a second name
  there can hide a collision. Two short paths on one line are read as one too.
- **A damaged name may be read as another, and hide a collision.** That can happen to a list that's
  cut short in its last name, to a path without its first slash, and to a name that's pasted with a
  slash or `subject=` before it, or a full stop after it.
- **A console's short path doesn't say what each level is.** `example.com/Users/Lee` is read as under
  `OU=Users`, and `example.com/Sales` as `CN=Sales`. If that's wrong, add the attribute, as in
  `example.com/CN=Users/Lee` or `example.com/OU=Sales`.
- **A short path's levels aren't plain text.** `C++ Devs` and `#All Staff` need backslashes, as in
  `C\+\+ Devs` and `\#All Staff`. `#1001` is read as hex, and `E=mc2` as having the attribute `E`.

### Exports

- **An export has to be UTF-8,** though values other than names may be binary. Convert a UTF-16 one,
  as `ldifde -u` writes, first.
- **An export that reports its pages only in comments isn't checked** for missing pages, since comments
  are skipped. `ldapsearch -L` writes such an export.
- **A `ref` record is skipped,** even if it says that the destination is on another server.
- **An indented record joins the entry above it.** So does a `search` with no empty line before it.
- **A name inside a longer value isn't found,** as in `gPLink`, in `memberURL`, or in a `uniqueMember`
  that ends in `#'0101'B`. Nor is one behind a URL, which is never opened.
- **A reference that can't be read isn't listed,** such as one that's damaged, is in Latin-1 or starts
  with `<GUID=…>;`. It's only refused in `member`, `uniqueMember`, `memberOf` and `manager`.
- **Only the references in the export are found.** If the server gave just part of a large group, as
  `member;range=0-1499` shows, the other members aren't listed.

### A file that changes

A list or an export is refused if its size or its modification time changes while it's read, since
pieces of two versions may have been read. Run the command again when the file is finished. One that's
replaced by a rename is answered from the whole version that was opened, so that's the safe way to
refresh one.

Standard input is checked too when it's a whole file that's open only for reading, as with `< list`.
These changes go unseen:

- Any change to what feeds a pipe, named or not, as in `cat list | untangle tree`, or to a standard
  input that another program has already read part of.
- One that leaves the size and the time as they were. That can happen within one tick of the disk's
  clock, by putting the time back as `cp -p` does, through a memory mapping, or on a network disk that
  reports changes late.
- One that began before the reading and is paused for all of it. A half-written file is then read as
  it stands.

### Size and speed

The whole list is kept in memory. A million names of about 60 bytes take up to 10 seconds and 900 MB.
Converting them to or from short paths takes about 2 seconds.
Of an export, only the names and the references that matter to the move are kept. With 200,000 entries
of ten attributes each, a tree takes about a second, and a move that affects 200,000 references takes
4 seconds and 500 MB. If all two million values are affected, it takes 15 seconds and 2.3 GB.
A tree, or a list of collisions, grows with the square of a name's depth.

## What's proved, and what's tested

Stet's compiler proves some rules for every input, while tests only try some inputs. In short, it's
proved that names are read and written without loss, that a move renames just its branch, and that it
finds every collision among the names that it's given.

Each rule is proved only for its own step of the work. It's only tested that a command passes the right
things from one step to the next, and that its report says what was found, including the words "No
collisions". The proofs don't rule out a crash, such as from running out of memory. Nothing has been
compared with a real directory server.

### Reading and writing names

These rules are proved:

- Text with a bare tab or line break is never read as a name. Any other text is accepted exactly when
  the grammar in src/grammar.stet allows it, and is read as that name, with nothing left out.
- A name's comma, or a path's slash, makes a level exactly when it's neither escaped nor quoted.
- A name or a path that the program writes has no bare tab, and reads back as exactly the same levels,
  parts and values. So does a short path, though `commonName`, say, may come back as `CN`.
- Apart from text with a bare tab or line break, `to-name` accepts exactly the paths and short paths
  that the grammar allows.
- In a short path, the domain's labels become `DC`s. A level without an attribute becomes an `OU`, or a
  `CN` if it's the last. Only `to-name` reads a short path, and only `to-path --short` writes one.

These are only tested:

- The grammar, and what's written, are what RFC 4514 calls for, including what can be an attribute.
- The program knows which characters are line breaks, and escapes each one that it writes. A value with
  a line break reads back only if it does.
- A domain's label can have just the right characters. `--short` takes the whole domain, and leaves out
  every attribute that it can. The other commands refuse a short path.
- Each operand or nonblank line that's converted gives one line of output, in order.

That the written text is valid UTF-8 is checked on every call, and the program stops if it isn't.

### Comparing names

These rules are proved:

- Two names mean the same entry exactly when, at each level, every part of either one matches a part of
  the other. So the order of the parts that a plus sign joins never matters.
- Two parts match exactly when they have the same attribute, by any of its listed names, and matching
  values. Values in printable ASCII match when they differ only in case, or in repeated or outer spaces.
  Binary values match when they have the same bytes.
- One entry lies under another exactly when it has more levels, and its outer ones match the other's,
  one whole component at a time.
- Parts sort by attribute, with a shorter one before any that begins with it, and then by value.

It's only tested which other values match, which of two values comes first, and that the tree is drawn
in that order. So is finding the text in a `#hex` value, and that each attribute's listed names and
numbers are the right ones.

### Moving a branch

These rules are proved:

- Of the names that it's given, a move renames exactly the container and those under it. Each gets the
  container's new name, and keeps its own inner components. No two entries of the branch are merged.
- A move is refused for going inside itself exactly when it would.
- If a move would give one name to two entries, whether they're listed or are containers of listed
  ones, a collision is found at that name, and the exit code isn't 0. Each collision that's found is two
  such entries, and none is found twice.
- A move looks once at each field of an exported entry, other than its `dn`. It renames the value, as
  it would an entry, exactly when that's a distinguished name at or under the container, and the
  attribute isn't `distinguishedName` or `entryDN`.
- A field is refused as a bad reference exactly when it's a nonempty `member`, `uniqueMember`,
  `memberOf` or `manager` that isn't a distinguished name.

The warnings are only tested, and so are the entry and the text that are shown for each reference.

### Reading lists and exports

These rules are proved:

- Once `tree`, `duplicates` or `move` has read a name, it takes that name into account. It holds each
  entry once, with its containers and just its own lines.
- An export's value is read as the same bytes whether it's text or base64, though only base64 can keep
  a space at its start.
- Once a line is recognized as a `dn`, the LDIF reader passes on that line and every other field of its
  record. It refuses every line that still has a CR in it once its ending is off.
- Once a name or a line has been refused, no answer is printed, and the exit code is 2. The same holds
  once a file is found to have changed, or an export to lack a page.

These are only tested:

- The input is split into lines and numbered, blank ones are skipped, and folded ones are joined.
- An export's attributes are recognized, the right lines and records are refused or skipped, and each
  `dn` gets into the answer.
- A changed file or a missing page is found.
- Every name on the command line is read, and a second destination is refused.
- The groups of duplicates, the error messages and the other exit codes are right.

### How it's tested

The tests in src/command_tests run whole commands. On generated lists, they compare the answers of
`same`, `under`, `duplicates`, `tree` and `move` with those of a simpler program. They also check that
exports that are folded and encoded at random give the same tree, duplicates and collisions as a list of
their names. The scripts in test/ try the built program on large inputs, and on real files that change.

To check it all, run `stet prove --thorough`, and then `stet test --thorough --scripts`.
