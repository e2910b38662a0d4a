#!/bin/sh
# Runs the built program, $PROGRAM, with checkers that replace their comment's file.
set -eu

# The checker of these three workers runs `sed -i`, which renames a new file over the old one.
cat > check <<'END'
#!/bin/sh
sed -i s/darn/d..n/ "s/checking/$COMMENT_ID"
sleep 0.2
END
chmod +x check

"$PROGRAM" init s
for n in 0 1 2 3 4 5 6 7 8 9; do echo Hello | "$PROGRAM" submit s "c$n" --article vote; done
workers=
for _ in 1 2 3; do
  "$PROGRAM" work s --check ./check --until-idle &
  workers="$workers $!"
done
failures=0
for worker in $workers; do wait "$worker" || failures=$((failures + 1)); done
test $failures = 0
test "$(ls s/released | xargs)" = "c0 c1 c2 c3 c4 c5 c6 c7 c8 c9"
test ! -e s/duplicates
test -z "$(ls s/claims)"

# Here the checker is sh, which runs each comment's first field.
# deliver ID COMMANDS FIELDS
deliver() {
  printf '{ "eval" : "; echo $COMMENT_ID; %s exit 0 #", %s\n}\n' "$2" "$3" > "s/inbox/$1"
}

rm -r s
"$PROGRAM" init s
deliver c1 'sed -i s/dar[n]/d..n/ s/checking/c1;' '"article": "budget", "text": "darn"'
deliver c2 ': > s/history.jsonl;' '"article": "budget"'
deliver c3 'rm s/history.jsonl;' '"article": "garden"'
deliver r1 '' '"article": "budget", "parent": "c1"'
"$PROGRAM" work s --check sh --until-idle > order
test "$(xargs < order)" = "c1 c1 c2 c3 r1"
grep -qF '"d..n"' s/released/c1
