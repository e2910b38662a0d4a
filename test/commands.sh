#!/bin/sh
# Takes one spool through each fate of a comment, and another through overload, with the built
# program, $PROGRAM.
set -eu
. "$(dirname "$0")/self_checking.sh"

# expect_refusal CODE WORD ARGUMENT...: the command exits with that code, and its error has that word.
expect_refusal() {
  code=$1 word=$2 status=0
  shift 2
  echo Again | "$PROGRAM" "$@" > output 2> error || status=$?
  test $status = "$code"
  test ! -s output
  grep -q "$word" error
}

"$PROGRAM" init s --tries 1 --max-bytes 200
write_comment s/checking/c0 arts
write_comment s/inbox/c1 budget 'exit 10'
write_comment s/inbox/c2 budget 'test -e seen && exit 0; touch seen; exit 1'
write_comment s/inbox/c3 garden '' "\"text\": \"$(printf '%0200d' 0)\""
write_comment s/inbox/c4 garden
write_comment s/inbox/r1 budget '' '"parent": "c1"'
write_comment s/inbox/r2 budget '' '"parent": "c2"'
expect_order "c0 c1 c2 c4"
expect_refusal 3 already submit s c1 --article budget
expect_refusal 1 c1 retry s c2 c1
test "$("$PROGRAM" retry s)" = "moved 4 comments to catch-up"
expect_order "c2 r2"

# A worker goes on from the share and the rotation that were saved.
rm -r s
"$PROGRAM" init s --share 50 --interval 1h --fresh 1h
for id in a1 a2; do write_comment s/catch-up/$id arts; done
write_comment s/catch-up/b1 budget
write_comment s/inbox/c1 arts
for id in c2 c3; do write_comment s/inbox/$id budget; done
write_comment s/inbox/c4 garden
echo '{"gauge":{"mode":"swamped"},"owed":50,"inbox_article":"arts"}' > s/state
expect_order "a1 c3 b1 c4 a2 c1 c2"
