#!/bin/sh
# Tests the built program, $PROGRAM, with real files and processes. It runs in an empty folder.
set -eu

"$PROGRAM" init s
echo Hello | "$PROGRAM" submit s a --article vote
grep -q Hello s/inbox/a

# The longest name that a file can have is a good ID.
long=$(printf '%0255d' 1)
echo Hello | "$PROGRAM" submit s "$long" --article vote
test -e "s/inbox/$long"
