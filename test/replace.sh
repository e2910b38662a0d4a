#!/bin/sh
# Runs the built program, $PROGRAM, with checkers that replace their comment's file.
set -eu
. "$(dirname "$0")/self_checking.sh"

# The checker of these three workers runs `sed -i`, which renames a new file over the old one.
cat > check <<'END'
#!/bin/sh
sed -i s/darn/d..n/ "s/checking/$COMMENT_ID"
sleep 0.2
END
chmod +x check

"$PROGRAM" init s
for n in 0 1 2 3 4 5 6 7 8 9; do echo Hello | "$PROGRAM" submit s "c$n" --article vote; done
workers=
for _ in 1 2 3; do
  "$PROGRAM" work s --check ./check --until-idle &
  workers="$workers $!"
done
failures=0
for worker in $workers; do wait "$worker" || failures=$((failures + 1)); done
test $failures = 0
test "$(ls s/released | xargs)" = "c0 c1 c2 c3 c4 c5 c6 c7 c8 c9"
test ! -e s/duplicates
test -z "$(ls s/claims)"

# One check edits its comment, and two others rotate the history.
rm -r s
"$PROGRAM" init s
write_comment s/inbox/c1 budget 'sed -i s/dar[n]/d..n/ s/checking/c1' '"text": "darn"'
write_comment s/inbox/c2 budget ': > s/history.jsonl'
write_comment s/inbox/c3 garden 'rm s/history.jsonl'
write_comment s/inbox/r1 budget '' '"parent": "c1"'
expect_order "c1 c1 c2 c3 r1"
grep -qF '"d..n"' s/released/c1
