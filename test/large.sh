#!/bin/sh
# Runs the built program, $PROGRAM, on a long list and on a very deep name.
set -e
set -u
. "$(dirname "$0")/helpers.sh"

# Each of 100,000 people is in both Sales and Field, in one of 100 teams.
awk 'BEGIN {
  for (i = 0; i < 100000; i++) {
    printf "CN=Doe\\, Pat %d+UID=%d,OU=Team %d,OU=Sales,DC=com\n", i, i, i % 100
    printf "uid=%d+cn=DOE\\, PAT %d,OU=Team %d,OU=Field,DC=com\n", i, i, i % 100
  }
}' > names

"$PROGRAM" to-path < names > paths
"$PROGRAM" to-name < paths > out
cmp names out

# Under a domain, 400,000 names become short paths and come back, half of them with no attributes.
{ sed 's/+UID=[0-9]*//; s/^uid=[0-9]*+cn/CN/' names; cat names; } | sed 's/DC=com$/DC=example,&/' > domain
"$PROGRAM" to-path --short < domain > short
expect_equal "$(grep -c '^example\.com/[^=]*$' short)" 200000
"$PROGRAM" to-name < short > out
cmp domain out

cat names paths | "$PROGRAM" duplicates > out
expect_equal "$(tail -n 1 out)" '400,000 names for 200,000 entries.'

"$PROGRAM" tree names > out
expect_equal "$(grep -c '' out)" 200203

expect_exit 1 "$PROGRAM" move OU=Sales,DC=com names --to OU=Field,DC=com
expect_equal "$(grep '^[0-9]' out)" '100,000 names are affected:
100,101 collisions:'

# With a second column, each line is reported and there's no answer.
awk '{ print $0 "\tleaver" }' names > columns
expect_exit 2 "$PROGRAM" move OU=Sales,DC=com columns --to OU=Field,DC=com
expect_equal "$(cat out)" ''
expect_equal "$(grep -c '^untangle: line [0-9]*: .* bare tab' err)" 200000

# Two names of 2,000 levels, which differ only in the outermost.
awk 'BEGIN {
  for (i = 1; i < 2000; i++) inner = inner "OU=x,"
  print inner "O=a"
  print inner "O=b"
}' > deep

sed 's/$/,DC=example,DC=com/' deep > domain
"$PROGRAM" to-path --short < domain > short
"$PROGRAM" to-name < short > out
cmp domain out

"$PROGRAM" tree deep > out
expect_equal "$(grep -c '' out)" 4000

expect_exit 1 "$PROGRAM" move O=a deep --to O=b
expect_equal "$(grep 'collisions' out)" '2,000 collisions:'
