# Reviews

## 2027-01-09, at a25af67
Four bugs: two in when the mode changes, and two in a report's reasons. No comment was lost, and none
was released unchecked or before its parent.

**Tried,** with the built program:
- 6,000 comments, with replies, spam and urgent ones, while 8 workers were killed and stopped at random
  among failed checks, outages, `retry` and `resume`. Also 60 workers at once, and killed submits.
- Odd JSON around the urgent mark (a byte-order mark, escapes, half surrogates, 100,000 keys, 400,000
  levels), a 1 MB article name, odd IDs through rests, links, a socket, and settings at their limits.
- Checkers that hang, stop, ignore signals, leave children, close their input or run `report`.
- A history, a state and settings that were cut short, and a spool reached through a link.
- 30,000 repeats, a rejected thread 20,000 deep, and 50,000 replies with no parent: 11 to 16 s each.

Power cuts, setting the date, and senders who are other users weren't tried.

### Bugs
The first two use the default settings, one worker, and a checker that takes a second:

```sh
printf '#!/bin/sh\necho $COMMENT_ID >> order; sleep 1\n' > check; chmod +x check
spool init s; spool work s --check ./check &
```

**1. Urgent comments don't count towards the mode as others do, so lasting overload is missed.**

```sh
for i in $(seq 10 69); do echo x | spool submit s c$i --article big; done
echo x | spool submit s q --article quiet
for i in $(seq 50); do sleep 2; echo x | spool submit s n$i --article big --urgent; done
spool status s
```

- Right: `swamped`, with the quiet article given its turn. The ticket says that an urgent comment
  "counts towards the mode like any other comment", and NOTES.md that if comments keep coming while a
  spike stands, that's overload. Without `--urgent`, it was swamped after 35 s, and q was the 46th check.
- Seen: still `calm` after 100 s, with waits of 99 s. q hadn't been checked after 100 checks.

**2. One spike with nothing after it swamps the spool, if a few older comments go just before it.**

```sh
for i in $(seq 8); do echo x | spool submit s r$i --article big --parent c10; done
sleep 40
for i in $(seq 10 59); do echo x | spool submit s c$i --article big; done
for i in $(seq 60 69); do echo x | spool submit s c$i --article quiet; done
sleep 75; xargs < order
```

- Right: calm throughout, and c11 to c69 in order. NOTES.md says that "one spike of comments with
  nothing after it is worked off in arrival order, however long that takes" (rule 3), and that a reply
  isn't late while it waits for its parent. Without the eight replies, that's what happened.
- Seen: `swamped` 31 s after the spike, over 20 s after the last reply was checked. The rest of the
  spike went out of order: c34 c60 c35 c61 c36 c62.
- With a shorter interval, two ordinary comments did the same. They came two intervals before the
  spike, while no worker was running, and were the first two checks.

**3. Publishing a parent by a link makes the report blame it for a reply's wait.**
- Input: `init s --target 1s`, and one worker. Let p be released. A second later, submit a comment
  whose check takes 3 s, and then a reply to p. After 2 s, run `ln s/released/p p.published`, which is
  one of README.md's two ways to publish. When the reply is released, run `report s`.
- Right: "earlier comments came first", as it says without the `ln`. p was released before the reply
  arrived.
- Seen: "its parent had to be released first".

**4. A new comment that reuses an ID is given the old one's reason for waiting.**
- Input: `init s --target 500ms --tries 1`, and submit c. Run `work s --check false --until-idle`,
  `retry s`, and that `work` again. Delete s/set-aside/c, and submit a new c. After 1 s, run `report s`.
- Right: "no worker was running". This comment has never left the inbox.
- Seen: its row says `inbox`, and "it was set aside, and then retried".

### For the owner to decide
Each of these was seen, and follows from README.md or NOTES.md, but could hurt.
- **A correction sent during an outage loses its urgency.** It's the next trial, so if the checker is
  still down, it gets 75 and goes to catch-up. In a swamped spool it was checked last of 201. One whose
  sender still has an flock on it when it's picked goes to catch-up too.
- **An urgent reply waits as long as its parent does.** A correction that answered the newest of 200
  comments was checked after all of them.
- **If the reader of a worker's output exits, good comments are set aside.** With `work … 2>&1 | head -1`
  and a checker that prints a line, every later check failed. 19 of 20 comments were set aside, with no
  log to say so, and the worker exited with 0. A checker that hangs, or waits on an unread log, likewise
  has every comment set aside. `retry` brings them back.
- **One comment that always gets 75 holds `--until-idle` to one other comment a run,** if the runs are
  further apart than its rest, as from cron. Six runs released 5 of 20, and each exited with 4.
- **A sender that keeps a file open** changed it to spam after its release. Another corrected a comment
  during its check, and it was rejected for its old text, with no second check.
- **A checker that runs `sed -i` on its comment** made one of two workers exit with 1.
- **A sender's lease on one file** held up the spool, and `status`, for 45 s.
- **A reply whose parent has been moved out of released/ waits with no limit,** as after tidying up.
- **`submit` exits with 0 for a comment over `--max-bytes`,** which is then set aside. So is a delivered
  file with `"text":null` or `"parent":""`, and README.md doesn't say what those fields may hold.
- **When submits of one ID run at once, a loser usually exits with 1** and "it's busy", and not with 3.
