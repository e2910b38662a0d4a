# Reviews

Bugs 1, 2, 5 and 6 below have since been fixed, and so has the checker that runs `sed -i`. Bugs 3, 4, 7
and 8 haven't been.

## 2027-01-09, at a25af67
Four bugs: two in when the mode changes, and two in a report's reasons. No comment was lost, and none
was released unchecked or before its parent.

**Tried,** with the built program:
- 6,000 comments, with replies, spam and urgent ones, while 8 workers were killed and stopped at random
  among failed checks, outages, `retry` and `resume`. Also 60 workers at once, and killed submits.
- Odd JSON around the urgent mark (a byte-order mark, escapes, half surrogates, 100,000 keys, 400,000
  levels), a 1 MB article name, odd IDs through rests, links, a socket, and settings at their limits.
- Checkers that hang, stop, ignore signals, leave children, close their input or run `report`.
- A history, a state and settings that were cut short, and a spool reached through a link.
- 30,000 repeats, a rejected thread 20,000 deep, and 50,000 replies with no parent: 11 to 16 s each.

Power cuts, setting the date, and senders who are other users weren't tried.

### Bugs
The first two use the default settings, one worker, and a checker that takes a second:

```sh
printf '#!/bin/sh\necho $COMMENT_ID >> order; sleep 1\n' > check; chmod +x check
spool init s; spool work s --check ./check &
```

**1. Urgent comments don't count towards the mode as others do, so lasting overload is missed.**

```sh
for i in $(seq 10 69); do echo x | spool submit s c$i --article big; done
echo x | spool submit s q --article quiet
for i in $(seq 50); do sleep 2; echo x | spool submit s n$i --article big --urgent; done
spool status s
```

- Right: `swamped`, with the quiet article given its turn. The ticket says that an urgent comment
  "counts towards the mode like any other comment", and NOTES.md that if comments keep coming while a
  spike stands, that's overload. Without `--urgent`, it was swamped after 35 s, and q was the 46th check.
- Seen: still `calm` after 100 s, with waits of 99 s. q hadn't been checked after 100 checks.

**2. One spike with nothing after it swamps the spool, if a few older comments go just before it.**

```sh
for i in $(seq 8); do echo x | spool submit s r$i --article big --parent c10; done
sleep 40
for i in $(seq 10 59); do echo x | spool submit s c$i --article big; done
for i in $(seq 60 69); do echo x | spool submit s c$i --article quiet; done
sleep 75; xargs < order
```

- Right: calm throughout, and c11 to c69 in order. NOTES.md says that "one spike of comments with
  nothing after it is worked off in arrival order, however long that takes" (rule 3), and that a reply
  isn't late while it waits for its parent. Without the eight replies, that's what happened.
- Seen: `swamped` 31 s after the spike, over 20 s after the last reply was checked. The rest of the
  spike went out of order: c34 c60 c35 c61 c36 c62.
- With a shorter interval, two ordinary comments did the same. They came two intervals before the
  spike, while no worker was running, and were the first two checks.

**3. Publishing a parent by a link makes the report blame it for a reply's wait.**
- Input: `init s --target 1s`, and one worker. Let p be released. A second later, submit a comment
  whose check takes 3 s, and then a reply to p. After 2 s, run `ln s/released/p p.published`, which is
  one of README.md's two ways to publish. When the reply is released, run `report s`.
- Right: "earlier comments came first", as it says without the `ln`. p was released before the reply
  arrived.
- Seen: "its parent had to be released first".

**4. A new comment that reuses an ID is given the old one's reason for waiting.**
- Input: `init s --target 500ms --tries 1`, and submit c. Run `work s --check false --until-idle`,
  `retry s`, and that `work` again. Delete s/set-aside/c, and submit a new c. After 1 s, run `report s`.
- Right: "no worker was running". This comment has never left the inbox.
- Seen: its row says `inbox`, and "it was set aside, and then retried".

### For the owner to decide
Each of these was seen, and follows from README.md or NOTES.md, but could hurt.
- **A correction sent during an outage loses its urgency.** It's the next trial, so if the checker is
  still down, it gets 75 and goes to catch-up. In a swamped spool it was checked last of 201. One whose
  sender still has an flock on it when it's picked goes to catch-up too.
- **An urgent reply waits as long as its parent does.** A correction that answered the newest of 200
  comments was checked after all of them.
- **If the reader of a worker's output exits, good comments are set aside.** With `work … 2>&1 | head -1`
  and a checker that prints a line, every later check failed. 19 of 20 comments were set aside, with no
  log to say so, and the worker exited with 0. A checker that hangs, or waits on an unread log, likewise
  has every comment set aside. `retry` brings them back.
- **One comment that always gets 75 holds `--until-idle` to one other comment a run,** if the runs are
  further apart than its rest, as from cron. Six runs released 5 of 20, and each exited with 4.
- **A sender that keeps a file open** changed it to spam after its release. Another corrected a comment
  during its check, and it was rejected for its old text, with no second check.
- **A checker that runs `sed -i` on its comment** made one of two workers exit with 1.
- **A sender's lease on one file** held up the spool, and `status`, for 45 s.
- **A reply whose parent has been moved out of released/ waits with no limit,** as after tidying up.
- **`submit` exits with 0 for a comment over `--max-bytes`,** which is then set aside. So is a delivered
  file with `"text":null` or `"parent":""`, and README.md doesn't say what those fields may hold.
- **When submits of one ID run at once, a loser usually exits with 1** and "it's busy", and not with 3.

## 2027-01-09, a second review, at c4ef571
Four more bugs. They're numbered on from those above, which are still open. No comment was seen to be
lost, or released unchecked or before its parent.

**Tried,** with the built program:
- Rotating the history in five ways under busy workers, and `report`, `retry`, `resume` and `init` in
  loops while workers started and stopped.
- Senders that write a byte at a time, or take files back as they're claimed. A FIFO, a sparse file of
  1 TB, one file under two IDs, a spool inside the inbox, and a report piped into `submit`.
- Replacing each folder, and the whole spool, under a worker. Links in place of the spool's own files
  and folders, and a snapshot by `cp -al`.
- 775 IDs that use every byte a name can have, through rests, `retry` and release. 43 odd JSON files,
  and odd command lines.
- Workers under `nohup`, with SIGCHLD ignored, with closed output, suspended past `--timeout`, and
  stopped together with their checkers. An empty checker.
- Overload that's made of replies, and one comment that always gets 75 among 200 good ones.

Setting the date was tried on the simulated machine of src/newsroom.tests. Power cuts, and senders who
are other users, still haven't been tried by a review.

### Bugs
**5. Rotating the history can end a busy worker.**

```sh
spool init s; for i in $(seq 20000); do echo '{"article":"a"}' > s/inbox/c$i; done
spool work s --check true --until-idle & sleep 3
while kill -0 $!; do cp s/history.jsonl old; : > s/history.jsonl; sleep 1; done; wait $!
```

- Right: all 20,000 are released, and it exits with 0. README.md says "You may rotate the history", and
  rules out no way of doing so. This one is logrotate's `copytruncate`.
- Seen: it exited with 1 and `"s/history.jsonl": it has changed since it was read`, at the 2nd, 3rd and
  5th rotation in three runs. Over 17,000 comments were left with no worker, and one in checking/. A new
  worker released them all.
- It's likeliest in a storm. With four such workers, 11 of 40 truncations ended a worker, and so did 8
  of 40 removals. With checks of 0.1 s, that was 0 and 1 of 40. `mv` and then `gzip` ended one once in
  about 130, and `retry` can fail in the same way. `mv` alone ended none in 240.

**6. Lasting overload is missed while the new comments are replies to one that's still queued.** This
has the settings, worker and checker of bugs 1 and 2, and no comment is urgent.

```sh
for i in $(seq 100 199); do echo x | spool submit s c$i --article big; done
echo x | spool submit s q --article quiet
for i in $(seq 40); do sleep 2; echo x | spool submit s n$i --article big --parent c199; done
spool status s
```

- Right: `swamped`, with the quiet article given its turn. Late comments were left waiting, and
  comments kept arriving, for longer than the interval, which is README.md's rule. NOTES.md says that
  such a reply isn't late, but not that it hasn't arrived. Without `--parent`, it was swamped, and q
  was the 46th check.
- Seen: still `calm` after 80 s, with waits of 79 s and q unchecked. In a longer run, q was the 101st
  check, after 100 s, and the mode only changed at about that time, when c199 was released.

**7. Setting the date changes the order of checks, and can make one spike swamp the spool.** NOTES.md
says that it changes how long comments seem to have waited, "but not the timing of the interval", and
makes no exception for it in rules 3 and 5. These were seen in simulation, by `scenarios.move_clock`,
with the default settings, one worker and checks of a second.
- Input: a10 to a19 arrive. A second later the date goes back an hour, and then b100, b101 and so on
  arrive, one a second.
- Right: a10 to a19 go first, as they did with the date left alone.
- Seen: a12 to a19 were passed over for 104 later comments, until the spool became swamped.
- Input: 60 comments arrive, the date goes forward a minute, and 10 more arrive on another article.
  All that takes under a second, and nothing follows.
- Right: calm throughout, and arrival order, as with the date left alone.
- Seen: `swamped` after 32 checks, and the rest went out of order.

**8. A report doesn't blame the parent for a reply's wait between the parent's release and its own.**
- Input: `init s --target 1s`, and one worker whose checks take a second. Submit r1, r2 and r3 with
  `--parent p`. After 20 s submit p, and 1.5 s later run `report s`.
- Right: "its parent had to be released first" for r2 and r3, since that was nearly all of their 21 s.
  A report 4 s later says so of the same two.
- Seen: "earlier comments came first", in their rows and in the counts.

### For the owner to decide
Each of these was seen, and no document rules it out, but it could hurt.
- **A worker doesn't notice that its whole spool was replaced.** After `mv s s.old; spool init s`, it
  ran on and logged nothing, and a new comment was still unchecked 20 s later. If only inbox/ is
  replaced, it exits with a message.
- **If `--pause` equals `--max-pause`, one comment that always gets 75 holds the rest to one a pause.**
  With both at 2s and an instant checker, it took every other check, and 14 of 200 were released in
  30 s. Rule 11 holds, but only just.
- **`init` on a folder that isn't a spool replaces any settings.json there,** with no warning.
