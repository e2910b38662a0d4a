# spool

A folder of newspaper comments, worked on by any number of independent checkers on one Linux
machine. Normally they take the comments in arrival order. When overload lasts, they all switch to
fresh comments, give each article a turn, and move older comments to a catch-up folder that keeps a
share of the work. Once calm has lasted, they switch back.

## Try it
Build it with `stet build`, and put tmp/main on your PATH as `spool`. Then, in an empty folder:

```sh
printf '#!/bin/sh\nif grep -q casino; then exit 10; fi\n' > check; chmod +x check
spool init news
echo 'I agree'       | spool submit news c2 --article budget --parent c1
echo 'Too much tax'  | spool submit news c1 --article budget
echo 'Try my casino' | spool submit news c3 --article garden
spool work news --check ./check --until-idle
spool report news
```

| Command | What it does |
|-|-|
| `init SPOOL` | Makes a spool, or replaces all its settings. Running workers follow at their next turn |
| `submit SPOOL ID --article NAME [--parent ID] [--urgent]` | Adds a comment, whose text is on standard input |
| `work SPOOL --check PROGRAM [--timeout 1m] [--until-idle]` | Checks one comment at a time. Start as many as you like, and stop one with SIGTERM |
| `status SPOOL` | Shows the mode, the latest waits, how many comments are in each folder, and any rests and outage |
| `report SPOOL [--top 20]` | Also shows the waits by article, who waited and why, what was set aside, the changes of mode and the outages |
| `retry SPOOL [ID...]` | Sends these set-aside comments, or all of them, back to be checked, with all their tries |
| `resume SPOOL` | Ends any outage and every rest, and keeps the counts of tries. Idle workers notice within a second |

The exit code is 1 for a failure, 2 for a wrong command line, and 3 if `submit` finds its ID taken.
`--until-idle` waits for resting comments, but exits with 4 if one of its checks gets 75, or an outage
keeps it from a waiting comment.

**The checker** gets a comment's file on standard input, and its ID in `COMMENT_ID`. It exits with 0
to release the comment, or with 10 to reject it. **Exit with 75 when the checker is down:** when it
couldn't check any comment just now, as when a service that it needs doesn't answer. All the workers
then wait for it, and no comment is ever set aside for that. Don't use 75 for a fault in one comment,
which would come back for ever and pause the rest each time. Any other end, or a timeout, is a failed
check, so give up on a silent service before `--timeout` does.

A check that's interrupted is run again, so it has to be safe to repeat. So is one that passes a
comment whose file has changed meanwhile. Neither uses a try. But the third time that one worker finds
a comment changed, it sets the comment aside, and `retry` starts that count again. Replacing the file,
as `sed -i` does, counts as writing to it, and the comment stays with its worker until the check ends.

**Other programs can deliver** a file such as `{"article":"budget","parent":"c1","text":"I agree"}`.
Its name is its ID, only `article` is required, and other fields reach the checker untouched. Write
it in inbox/ under a name that begins with a dot, sync it, and rename it without replacing anything,
as `mv -n` does. It arrives at that moment, whatever its date. When it leaves the inbox, a worker sets
its `mtime` to that arrival, so that it keeps its place in catch-up.

**To send a correction first,** mark it as *urgent*:

```sh
echo 'The rise is 2%, not 20%' | spool submit news fix1 --article budget --urgent
```

Another program does that by putting `"urgent":true` in the file. With any other value, the comment is
ordinary. Any sender may set the field, so don't copy it from what a reader posts.

## How it decides
| Option of `init` | Default | Meaning |
|-|-|-|
| `--target` | 5s | A comment that has waited longer is late |
| `--interval` | 30s | How long overload, or calm, has to last to change the mode |
| `--fresh` | 30s | While it's swamped, an older comment moves to catch-up, unless it's urgent |
| `--share` | 20 | The least percentage of turns that catch-up gets while it has work. It also gets any turn that nothing else wants |
| `--max-bytes` | 1048576 | A larger file is set aside unread |
| `--tries` | 5 | A comment is set aside once this many of its checks have failed, from 1 to 100 |
| `--pause` | 2s | The first pause of a comment or an outage. Each next one doubles |
| `--max-pause` | 1m | No pause is longer. Setting the date never lengthens one |

**The spool becomes *swamped* when an unbroken run of turns has each left a late comment waiting, and a
comment has arrived more than an interval after the first of those turns.** Nothing else swamps it. Any
new comment counts, even one that's urgent, is checked at once, or waits for its parent. A `retry`, the
end of a rest and a parent's release aren't arrivals. So a backlog that nothing is added to stays calm,
however its arrivals were spread. It's *calm* again once more than an interval has passed with no late
comment.

While it's swamped, articles take turns in both folders: with their newest comment in the inbox, and
their oldest in catch-up.

**Urgent comments in the inbox go ahead of the ordinary ones,** in both modes and in the order that
they arrived. They use no article's turn, and count towards the mode like any others. Catch-up still
keeps its share, so a turn that it has earned comes first. An urgent comment also waits for its parent
and for an outage's pause. If it reaches catch-up, as after a failed check, a 75 or `retry`, it's
ordinary work there.

**After a failed check** that wasn't its last try, a comment *rests* in catch-up for its own next
pause, and then is ordinary catch-up work, with its original arrival. Meanwhile it isn't ready, late or
owed a turn, and its replies wait. Workers share its tries and rests, which outlast restarts.

**After a 75,** the comment rests too, but uses no try, and an *outage* begins. No check starts for a
pause, and then one worker makes one *trial* check. Another 75 starts the next pause, and any other
result ends the outage. Checks that were already running neither end nor lengthen it. A trial only
takes a comment that has had 75 in this outage if no other is ready, and goes round such comments, so
that one can't take every trial. The mode follows its usual rules meanwhile.

**A report says "an earlier check failed"** of a comment that has rested and not been set aside since,
or "the checker was down" if its latest rest followed a 75. It also says the latter if outages cover
more than half of a wait, in place of a reason about earlier comments, turns or catch-up.

**A report says "no worker was running"** if that was so for more than half of a wait, in place of a
reason about earlier comments, turns or catch-up, even in an outage. Workers record when they start
and stop. Where a kill, a failure or a rotation has left that out, there's one rule: *a spell with no
worker reaches back to the last entry that any worker left in the history, or for ever if there's
none.* Such a spell ends at a recorded start that found no other worker, or lasts until now if none
is running. All other time counts as having had a worker.

## What's in a spool
| Name | Holds |
|-|-|
| inbox/, catch-up/ | Comments that are waiting |
| checking/ | Comments being checked. A worker holds an flock on each, so others can tell if it has died, and a shared one on the folder while it runs |
| claims/ | An empty file for each comment that a worker has put in checking/. Its worker holds an flock on that too, which lasts even if the checker replaces the comment's file |
| released/, rejected/ | Checked comments. Publish by copying or linking from released/, and leave the names there, since a reply waits for its parent's |
| set-aside/, duplicates/ | Comments that couldn't be checked, and ones whose ID was taken |
| state | The small locked file: the mode, the latest waits, and whose turn it is |
| tries/ | For each comment that has rested, its count of tries and its latest rest |
| outage.json, trial | Any outage, and the file on which a trial's worker holds an flock |
| settings.json, history.jsonl | The settings, and the record that reports are made from |

You may rotate the history at any time, by renaming, removing or emptying it. An entry that's written
at that moment may go with the old one, and the runtime may log that a synced file was removed.

Keep it on a local disk with a journal, such as ext4. Workers follow it by inotify, so a turn costs
the same however long the queue is. With 300,000 comments waiting, two workers checked 500 a second,
and a report took 3 s. Taking in all those at once, and moving them to catch-up, took 30 s, during
which little was checked. A worker that's stuck during its turn holds up the rest, as when it's
suspended, or a sender won't give up a lease on a file (45 s, by default). With 100,000 comments
resting, a turn cost no more, and `status` and `resume` took a second each.

A worker only writes its log between checks, when it holds no lock and no comment. So if nobody reads
the log, that worker waits and the others go on. The checker shares the worker's output, and one that
waits to write there is a slow check like any other, which ends at `--timeout`.

## What's proved
The claims on files are at the top of src/main.stet, those on one turn are on `Schedule.take_turn`,
and those on runs of turns are in src/fairness.stet and src/gauge.stet. They say what never happens,
and what a turn does if it finishes. That the work gets done is only tested.

**What happens to a comment**
- **The program never removes, replaces or hides a comment.** A move keeps its ID, and goes to a
  folder that may come next. Nothing leaves released/, rejected/ or duplicates/, and `submit` only
  adds to the inbox. Of a comment's file it changes only the times. The only other files that it
  writes are the settings, the state, the history, outage.json, trial and those in tries/ and claims/.
  It removes files from those two folders alone.
- **A comment is only renamed into released/ after a checker was given all its bytes and exited with
  0,** and a reply only after its parent was seen there. The bytes are read again and compared at
  every release. Reading the parent's ID out of them is only tested.
- **A comment is only renamed into rejected/ after a checker exited with 10 on that ID.** Its file
  may have changed since that check began.
- **Before a verdict is filed, the claimed file is synced,** and before a reply is released, so is
  released/. That a file which has replaced it is synced too, and that these and the other syncs are
  enough for a power cut, are only tested.
- **A comment in the inbox is dated by the kernel's stamp on its file,** so a sender can't backdate it.
  Anywhere else it's never dated later than that stamp. That workers queue it by that date, and that it
  keeps the date when it moves, are only tested.

**Failed checks and outages**
- **A check that gets 75 doesn't set its comment aside, and uses no try.** A failed check adds one to
  the count that its comment was claimed with, and doesn't set it aside while it has tries left. That
  the count is saved and read back, and that the last try does set it aside, are only tested.
- **If a turn finds an outage, it only starts a check once the pause counts as over and it has locked
  the trial file.** Waiting for that costs no article its turn, and changes nothing that catch-up is
  owed. That the lock is kept until the trial ends, and keeps trials apart, is only tested.
- **A pause is worked out to be no longer than `--max-pause`,** and counts as over once the machine has
  run for its length without a restart, whatever the date. That it doesn't count as over sooner, that
  each doubles, and that workers wake on time, are only tested.

**Which comment goes next.** These rules cover the comments that a worker knows to be ready, apart from
any that a trial passes over.
- **A turn picks one if there is one and a check may start,** and the rest go on waiting. Under
  overload, it marks the inbox's ordinary comments that are older than `--fresh` to move to catch-up,
  and no others. The move itself is only tested.
- **If the inbox has urgent comments, it's the first of them to arrive,** unless catch-up has earned a
  turn. Picking one leaves the rotation where it was. Reading the mark from a file is only tested.
- **Otherwise, in calm it's the one that arrived first,** unless catch-up has earned a turn. Then it's
  the first in catch-up.
- **Under overload the articles take turns** in each folder, in the order of their names. While one
  article waits in a folder for its turn, no other gets two there. Urgent comments in the inbox don't
  count as turns. An article's wait has no limit if new articles keep appearing.
- **Catch-up keeps its share.** Over any run of turns, it gets at least its percentage, rounded down,
  of the comments that are claimed while it has work.
- **A short spell of long waits never changes the mode.** The spool is only swamped once every turn, for
  longer than the interval, has left a late comment waiting. It's only calm again once none has for as
  long, and then it always is. Time between turns counts as calm until a comment becomes late. That the
  times come from the right clocks, and that all of that time is counted, are only tested.
- **The spool is swamped by the rule above, and by nothing else,** so one spike never swamps it and
  lasting overload always does. That's proved of the arrivals that workers report at their turns, while
  the settings stay the same, the machine isn't restarted and the date isn't set back. That they report
  every kind of new comment, and nothing else, is only tested.
- **Every worker follows the one schedule.** Each turn starts from the one that it read, saves what it
  left, syncs that before a check, and checks no comment but its pick. So the rules above hold across
  workers, restarts and power cuts, if the lock keeps turns apart and the state file reads back,
  which are both only tested.

## What's only tested
- That a worker's picture of the folders is right: which comments are ready, which are repeats, and
  which have to be set aside. It's compared with the folders after generated moves and lost events.
- That the whole order of checks, with urgent comments or none, agrees with a plain model.
- That no two workers check a comment at once, even if its checker replaces its file, and that one that
  keeps changing is set aside.
- That a resting comment isn't checked or late, when an outage begins and ends, which comments a trial
  passes over, and that one that always fails or gets 75 doesn't stop the others.
- That odd files, folders and IDs in the inbox don't stop the other comments from being checked.
- That no comment is lost, no reply is left without its parent, and nothing is set aside without its
  reason, when a worker is killed, the disk fails or the power is cut. Those faults are simulated.
- That a log that nobody reads holds up no other worker or command.
- That rotating the history makes no worker or command fail.
- The status and the reports.

The scripts in test/ run real workers through signals, lost events, full logs, a storm, an outage, a
large backlog with corrections, many resting comments, rotations of the history, a checker that runs
`sed -i`, and overloads of replies and urgent comments.

## What isn't promised
- Anything about what the checker or other programs do to the spool. A sender that keeps a file open
  can still change it after that last comparison, even once it's released. A checker that takes its
  comment's file away and leaves none in its place makes its worker exit with 1. Any other file that it
  leaves in checking/, as `sed -i.bak` does, is taken for a dead worker's comment once no check is
  running.
- A comment's arrival, once it has left the inbox, if the worker can't set its file's `mtime`. Linux
  only lets the file's owner or root do that, so run senders and workers as one user. Such a comment is
  still checked, but in catch-up it counts from its sender's date, so it may go before others and its
  wait may be overstated. The same goes for one that an earlier version moved out of the inbox, and
  after a power cut on a disk with no journal.
- That a comment never loses its place. It counts from a later time if its worker dies or fails between
  dating it and moving it, or dies after the checker has written to it, or if it's edited in set-aside/.
- A pause's exact length, if the machine restarts during it and the date is also set back. It may then
  run again after the restart.
- That workers of an earlier version obey rests, outages, urgency and claims/, or can read the state.
  Stop them before starting new ones.
- The mode, the share and the rotation, if the power fails during a save and the state is over 512
  bytes. That takes article names of about 100 bytes. The spool then starts again from calm.
- A comment's bytes, if its sender didn't sync them and the disk then fails the worker's sync. Linux
  reports that only once, so the next worker's sync succeeds, and a power cut can still lose them.
