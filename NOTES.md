# Notes

## Open questions
- **Which directory's idea of "the same"?** The spec names no server, and there's no schema to ask.
  Every text value is compared as LDAP compares `cn` and `ou`, without regard to case or extra
  spaces. For a case-sensitive attribute, that can report a collision that the server would allow.
  Accents count, so a server that ignores them may find a collision that isn't reported here.
- **What does a path look like?** The spec only says "slash-separated". A path such as
  `example.com/Sales` can't be turned back into a name without guessing whether Sales is an `OU` or
  a `CN`, so paths keep their attributes: `/DC=com/DC=example/OU=Sales`.

## Rules that must always hold
1. A name or a path that the program writes reads back as exactly the same values.
2. An escaped comma never creates a level. An entry lies under another only by whole components.
3. The order of the parts that a plus sign joins never changes which entry a name means.
4. A move lists every name in the branch and no other, and changes only the container's share of it.
5. A move is never called clear if it would give two entries one name, and a collision that it
   reports is real.
6. Text that isn't a name is refused. It's never guessed at, or left out of an answer.
