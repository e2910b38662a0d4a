#!/bin/sh
# Tests the built program, $PROGRAM, with real files, locks and signals. It runs in an empty folder.
set -eu

# wait_for TEST...: waits up to 30 seconds for the test to pass.
wait_for() {
  for _ in $(seq 300); do
    if "$@"; then return; fi
    sleep 0.1
  done
  echo "still not true: $*"
  exit 1
}

# submit ID TEXT [OPTION...]
submit() {
  id=$1 text=$2
  shift 2
  echo "$text" | "$PROGRAM" submit s "$id" --article vote "$@"
}

is_gone() { ! grep -qs sleep "/proc/$1/cmdline"; }

cat > check <<'END'
#!/bin/sh
case $(cat) in
  *spam*) exit 10 ;;
  *crash*) exit 1 ;;
  *slow*) if [ ! -e hurry ]; then sleep 60 & echo $! > pid.new; mv pid.new pid; wait; fi ;;
esac
echo "$COMMENT_ID" >> passed
END
chmod +x check

"$PROGRAM" init s --pause 1ms
submit reply Yes --parent first
submit first Hello
submit 'a b' spam
submit broken crash

# The longest name that a file can have is a good ID, and so is one that isn't UTF-8 or one line.
long=$(printf '%0255d' 1)
submit "$long" spam
odd=$(printf 'x\377\n=-')
echo '{"article":"vote","text":"spam"}' > "s/inbox/$odd"

# The largest comment is checked, and one more byte is too many.
for size in 1048576 1048577; do
  { printf '{"article":"vote","text":"spam"}'; head -c $((size - 32)) /dev/zero | tr '\0' ' '; } > new
  mv new "s/inbox/size-$size"
done

# None of these is opened or followed.
mkfifo s/inbox/pipe
mkdir s/inbox/folder
echo '{"article":"vote"}' > outside
ln -s ../../outside s/inbox/link

if "$PROGRAM" work s --check ./missing --until-idle; then echo "ran without a checker"; exit 1; fi
"$PROGRAM" work s --check ./check --until-idle
test "$(xargs < passed)" = "first reply"
for id in 'a b' "$long" "$odd" size-1048576; do test -e "s/rejected/$id"; done
test "$(ls s/set-aside | xargs)" = "broken link pipe size-1048577"
test "$(ls s/inbox | xargs)" = folder
"$PROGRAM" report s | grep -q "^link .* isn't a regular file"

worker=
trap 'kill $worker 2> /dev/null || true' EXIT

# A backdated comment keeps its place when it's retried.
"$PROGRAM" init dates --tries 1
echo Hello | "$PROGRAM" submit dates first --article vote
echo '{"article":"vote"}' > new
touch -d '1 year ago' new
mv new dates/inbox/second
"$PROGRAM" work dates --check false --until-idle
"$PROGRAM" retry dates
"$PROGRAM" work dates --check ./check --until-idle
test "$(tail -n 2 passed | xargs)" = "first second"

# A worker is running while it's in a long check, and isn't once it has been killed.
"$PROGRAM" init waits --target 1ms
echo slow | "$PROGRAM" submit waits a --article vote
"$PROGRAM" work waits --check ./check &
worker=$!
wait_for test -e pid
echo Hello | "$PROGRAM" submit waits b --article vote
sleep 0.1
"$PROGRAM" report waits | grep -q "^b .* earlier comments came first"
kill -KILL $worker
wait $worker || true
wait_for is_gone "$(cat pid)"
"$PROGRAM" report waits | grep -q "^b .* no worker was running"

# A worker's checker ends with it. SIGTERM puts the comment back, and SIGKILL leaves it for others.
submit slow slow
for signal in TERM KILL; do
  rm -f pid
  "$PROGRAM" work s --check ./check &
  worker=$!
  wait_for test -e pid
  kill -$signal $worker
  status=0
  wait $worker || status=$?
  wait_for is_gone "$(cat pid)"
  case $signal in
    TERM) test $status = 0; test -e s/catch-up/slow ;;
    KILL) test -e s/checking/slow ;;
  esac
done

touch hurry
"$PROGRAM" work s --check ./check &
worker=$!
wait_for test -e s/released/slow

# A file that's open for writing is left alone, however long its writer pauses.
exec 3> s/inbox/open
printf '{"article":' >&3
sleep 4
test -e s/inbox/open
echo '"vote"}' >&3
exec 3>&-
wait_for test -e s/released/open

# A comment that its sender keeps locked holds nobody else up.
echo '{"article":"vote"}' > new
exec 3< new
flock 3
mv new s/inbox/locked
submit unlocked Hello
wait_for test -e s/released/unlocked
exec 3<&-
wait_for test -e s/released/locked

# A worker doesn't carry on blind when its inbox is taken away.
mv s/inbox s/moved
status=0
wait $worker || status=$?
test $status = 1
