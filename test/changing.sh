#!/bin/sh
# Runs the built program, $PROGRAM, on real files that change while it reads them, and on pipes.
set -e
set -u
. "$(dirname "$0")/helpers.sh"

# Runs the command $1, and then $2 in the middle of its reading. The program can't get to the end of
# the list before that, since its complaints fill the pipe. Prints the last of them.
interrupt() {
  yes nonsense | head -n 50000 > list
  touch -t 202001010000 list
  sh -c "$1" 2>&1 | { read -r _; sh -c "$2"; tail -n 1; }
}

for change in 'printf x 1<> list' 'echo O=a >> list' ': > list' 'touch list'; do
  expect_equal "$(interrupt '"$PROGRAM" tree list' "$change")" \
    'untangle: "list": it changed while it was being read'
  expect_equal "$(interrupt '"$PROGRAM" tree < list' "$change" | sed 's/.*: //')" \
    'it changed while it was being read'
done

# A file that's replaced by a rename is still read whole.
expect_equal "$(interrupt '"$PROGRAM" tree list' 'echo O=a > new; mv new list')" \
  "untangle: 50,000 lines couldn't be read"

# Writing to a pipe sets its time, but that's no change.
slowly() { echo O=a; sleep 0.2; echo O=b; }

mkfifo pipe
slowly > pipe &
expect_equal "$("$PROGRAM" duplicates pipe)" '2 names for 2 entries.'
wait
expect_equal "$(slowly | "$PROGRAM" duplicates /dev/stdin)" '2 names for 2 entries.'
expect_equal "$(slowly | "$PROGRAM" duplicates)" '2 names for 2 entries.'
