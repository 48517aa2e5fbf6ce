# untangle

Decodes directory distinguished names, says which of them mean the same entry, converts them to and
from paths, draws their tree, and previews the move of a branch. It only reads the names that you
give it, and never contacts a directory.

Build it with `stet release -o out/untangle`, and put `out` on your PATH.

## One name at a time

Put each name in single quotes, so that the shell leaves its backslashes alone. Wherever a name is
expected, a path will do too.

    $ untangle explain 'CN=Doe\, Pat+UID=pd,OU=Sales,DC=example,DC=com'
    name  CN=Doe\, Pat+UID=pd,OU=Sales,DC=example,DC=com
    path  /DC=com/DC=example/OU=Sales/CN=Doe, Pat+UID=pd
       1  CN: Doe, Pat
       +  UID: pd
       2  OU: Sales
       3  DC: example
       4  DC: com

    $ untangle to-path 'CN=Doe\, Pat,OU=R/D,DC=com'
    /DC=com/OU=R\/D/CN=Doe, Pat

    $ untangle to-name '/DC=com/OU=R\/D/CN=Doe, Pat'
    CN=Doe\, Pat,OU=R/D,DC=com

    $ untangle same 'CN=Doe\, Pat+UID=pd,DC=com' 'uid=PD + cn="Doe, Pat", dc=com'
    the same

    $ untangle under 'CN=Bot\,OU=Sales,DC=com' 'OU=Sales,DC=com'
    not under

With no operand, `to-path` and `to-name` convert each line of standard input.

## A list of names

These commands read a UTF-8 file with one name on each line, or standard input if there's no file.

    $ cat staff.txt
    CN=Doe\, Pat,OU=Sales,DC=com
    CN=Lee,OU=Sales,DC=com
    CN=Lee,OU=Field,DC=com
    cn=LEE, ou=field, dc=com

    $ untangle duplicates staff.txt
    /DC=com/OU=Field/CN=Lee
      line 3: CN=Lee,OU=Field,DC=com
      line 4: cn=LEE, ou=field, dc=com
    4 names for 3 entries.

    $ untangle tree staff.txt
    DC=com
    ├── OU=Field
    │   └── CN=Lee
    └── OU=Sales
        ├── CN=Doe, Pat
        └── CN=Lee

`move` takes either `--into`, the container to put the branch in, or `--to`, its whole new name.
A second destination is refused.

    $ untangle move 'OU=Sales,DC=com' staff.txt --into 'OU=Field,DC=com'
    2 names are affected:
      line 1: CN=Doe\, Pat,OU=Sales,DC=com
           -> CN=Doe\, Pat,OU=Sales,OU=Field,DC=com
      line 2: CN=Lee,OU=Sales,DC=com
           -> CN=Lee,OU=Sales,OU=Field,DC=com
    No collisions.

    $ untangle move 'OU=Sales,DC=com' staff.txt --to 'OU=Field,DC=com'
    2 names are affected:
      line 1: CN=Doe\, Pat,OU=Sales,DC=com
           -> CN=Doe\, Pat,OU=Field,DC=com
      line 2: CN=Lee,OU=Sales,DC=com
           -> CN=Lee,OU=Field,DC=com
    2 collisions:
      OU=Sales,DC=com
        would land on a container of other names: OU=Field,DC=com
      CN=Lee,OU=Sales,DC=com
        would land on line 3: CN=Lee,OU=Field,DC=com

It can only see collisions with the entries in the list and their containers. Put nothing but one
name on each line. A name with a bare tab is refused, so remove any second column, and write a tab in
a value as `\09`.

The exit code is 0 for success or yes, 1 for no or a collision, 2 for input that can't be used, and
3 if output was lost.

## Limits

- **Every attribute's values are matched alike.** Case and extra spaces are ignored, and accents
  count. Invisible characters are ignored too, including the Hangul and Khmer fillers that RFC 4518
  keeps. So a server that tells case or fillers apart may allow a move that collides here, and one
  that ignores accents may find a collision that isn't reported.
- **No schema is read.** Only the attributes listed in src/matching.stet match their numbers and other
  names. `employeeNumber=7` and `2.16.840.1.113730.3.1.3=7` count as different, so a list that mixes
  them can hide a collision.
- **Two names with only a space between them are read as one,** since a value may have a bare `=`, as
  in `CN=a=b`. Whatever follows a space is taken as more of the name, so a remark or a second name
  there can hide a collision.

## What's proved, and what's tested

Proved, for every input:

- **Reading.** Text with a bare tab or line break in it is never read as a name. Any other is accepted
  exactly when the grammar in src/grammar.stet says that it's a name, and it's read as that name, with
  no level, part or byte of a value left out. That covers quoted values, hex escapes, spaces around
  separators, and paths.
- **Levels.** A name's comma, or a path's slash, makes a level exactly when it's neither escaped nor
  quoted.
- **Writing.** A name or a path that the program writes reads back as exactly the same levels, parts
  and values, whatever commas, plus signs, slashes, spaces or tabs those values hold. It never has a
  bare tab.
- **Matching.** Two names mean the same entry exactly when, at each level, every part of either one
  matches a part of the other. So the order of the parts that a plus sign joins never matters. Two
  parts match exactly when they have the same attribute, by any of its listed names, and their values
  are the same folded text or the same binary bytes. Folding printable ASCII loses only its case and
  its repeated or outer spaces.
- **Containers.** One entry lies under another exactly when it has more levels, and its outer ones
  match the other's one whole component at a time.
- **Renaming.** Of the names that it's given, a move renames exactly the container and those under
  it. Each gets the container's new name, and keeps its own inner components untouched. A move never
  merges two entries of the branch. It's refused for going inside itself exactly when it would,
  whether by `--into` or `--to`.
- **Collisions.** If a move would give one name to two entries that the list has or implies, a
  collision is found at that name, and the exit code isn't 0. Each collision that's found is two such
  entries, and none is found twice.
- **Lists.** Every name that's read from a list is taken into account. Each entry is held once, with
  its containers and just its own lines. Once any text has been refused as a name, no answer is
  printed, and the exit code is 2.

The proofs don't rule out a crash, such as from running out of memory. That the written text is valid
UTF-8 is checked on every call, and the program stops if it isn't.

Only tested:

- That the grammar, and what's written, are what RFC 4514 calls for. The grammar takes as given which
  words and numbers can be an attribute, and that's compared with the RFC's rule on short texts.
- Folding any value that isn't all printable ASCII, and finding the text in a `#hex` value. The
  proofs about matching and collisions hold whatever those two give.
- That the listed names and numbers of each attribute are the right ones.
- Which characters are line breaks, and that the program escapes each one that it writes. Without
  that, it would refuse its own output.
- Splitting the input into lines and skipping blank ones, and that each command passes the right
  arguments and results from one proved step to the next.
- That every name on the command line is read, and that a second destination is refused.
- The text of the reports, including the words "No collisions", the order of the tree and the groups
  of duplicates. The answers of `same` and `under`, the whole reports of `duplicates` and `move`,
  and the entries of the tree are compared with plain models on generated lists.
- The error messages, and the other exit codes.

Nothing has been compared with a real directory server.

The whole list is kept in memory. A million names of about 60 bytes take up to 10 seconds and 900 MB.
A tree, or a list of collisions, grows with the square of a name's depth.
