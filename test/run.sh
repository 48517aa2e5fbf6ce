#!/bin/sh
# Tests the output and exit codes of the built program, $PROGRAM. It runs in an empty folder.
set -e
set -u
. "$(dirname "$0")/helpers.sh"

printf '%s\n' 'CN=Doe\, Pat,OU=Sales,DC=example,DC=com' 'CN=Zoë+UID=a/b\0A,DC=com' > names
expect_exit 0 "$PROGRAM" to-path < names
expect_text out '/DC=com/DC=example/OU=Sales/CN=Doe, Pat'
mv out paths
expect_exit 0 "$PROGRAM" to-name < paths
diff names out

# An argument in Latin-1 is refused, and not turned into some other name.
expect_exit 2 "$PROGRAM" to-path "$(printf 'CN=Zo\353')"
expect_text err "at 'CN=Zo\\EB': the value isn't UTF-8"

# A preview that couldn't be written doesn't pass for an all-clear.
if [ -w /dev/full ]; then
  expect_exit 3 sh -c '"$PROGRAM" move DC=com names --to DC=org > /dev/full'
  expect_text err 'the output is incomplete'
fi

expect_exit 0 "$PROGRAM" --help
expect_text out usage
