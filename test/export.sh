#!/bin/sh
# Runs the built program, $PROGRAM, on a large export, and on one very long folded value.
set -e
set -u
. "$(dirname "$0")/helpers.sh"

# 200,000 entries with ten attributes each. Half are in Sales, where everyone's manager is. The other
# half each have a stale reference to a name that someone in Sales would get.
awk 'BEGIN {
  for (i = 0; i < 200000; i++) {
    unit = i % 2 ? "Support" : "Sales"
    printf "dn: CN=Doe\\, Pat %d,OU=Team %d,OU=%s,DC=exam\r\n ple,DC=com\r\n", i, i % 100, unit
    printf "objectClass: user\r\ncn: Doe, Pat %d\r\nsn:: Sm9zw6k=\r\n", i
    printf "mail: pat%d@example.com\r\nobjectGUID:: //4ACQrI//4ACQrIPT09PQ==\r\n", i
    printf "description: moved from OU=Sales,DC=example,DC=com\r\n"
    printf "distinguishedName: CN=Doe\\, Pat %d,OU=Team %d,OU=%s,DC=example,DC=com\r\n", i, i % 100, unit
    printf "manager: CN=Lead,OU=Team %d,OU=Sales,DC=example,DC=com\r\n", i % 100
    printf "memberOf: CN=Group %d,OU=Groups,DC=example,DC=com\r\n", i % 1000
    if (i % 2) printf "seeAlso: CN=Doe\\, Pat %d,OU=Team %d,OU=Field,DC=example,DC=com\r\n\r\n", i - 1, (i - 1) % 100
    else printf "title: Seller\r\n\r\n"
  }
}' > people

"$PROGRAM" duplicates --ldif people > out
expect_equal "$(cat out)" '200,000 names for 200,000 entries.'

"$PROGRAM" tree --ldif < people > out
expect_equal "$(grep -c '' out)" 200104

"$PROGRAM" move OU=Sales,DC=example,DC=com people --ldif --to OU=Field,DC=example,DC=com > out
expect_equal "$(grep '^[0-9N]' out)" '100,000 names are affected:
200,000 references are affected:
No collisions.'
expect_equal "$(grep -c '^Line [0-9]* already refers' out)" 100000

# A photo of 15 MB is folded onto 250,000 lines, and the record after it keeps its number.
awk 'BEGIN {
  print "dn: O=a\njpegPhoto::"
  for (i = 0; i < 20; i++) piece = piece "QT1B"
  for (i = 0; i < 250000; i++) print " " piece
  print "\ndn: o=A"
}' > photo

"$PROGRAM" move O=a --ldif --to O=b < photo > out
expect_equal "$(grep line out)" '  line 1: O=a
  line 250004: o=A'
