# spool

`spool` gets a newspaper's comments checked before they're published, even when a big story brings in
more than the checkers can keep up with. Each comment is a file that waits in a folder. You supply a
program that passes or rejects one comment, and start any number of workers on one Linux machine to
run it.

Normally the workers take the comments in the order that they arrived. When overload lasts, they all
switch to fresh comments and go round the articles, so that one furious discussion can't bury the
others. Older comments move to a catch-up folder, which keeps a share of the work. Once calm has
lasted, the workers switch back.

## Try it
Build it with `stet build`, and copy tmp/main to a folder on your PATH under the name `spool`. Then run
these commands in an empty folder. They write a checker that rejects any mention of a casino, send
three comments, check them and ask for a report.

```sh
printf '#!/bin/sh\necho "checking $COMMENT_ID"\nif grep -q casino; then exit 10; fi\n' > check
chmod +x check
spool init news
echo 'I agree'       | spool submit news c2 --article budget --parent c1
echo 'Too much tax'  | spool submit news c1 --article budget
echo 'Try my casino' | spool submit news c3 --article garden
spool work news --check ./check --until-idle
spool report news
```

They print this, though your times may differ:

```text
checking c1
checking c2
checking c3
mode          calm
latest waits  0.0s 0.0s 0.0s
inbox         0
catch-up      0
checking      0
released      2
rejected      1
set-aside     0
duplicates    0

Articles
ARTICLE  CHECKED  WAITING  SET ASIDE  MEDIAN WAIT  LONGEST
budget   2        0        0          0.0s         0.0s
garden   1        0        0          0.0s         0.0s
```

The reply c2 came first, but had to wait for its parent, c1. Both are now in news/released/, ready to
publish, and c3 is in news/rejected/.

## The words that this page uses
- A *spool* is the folder that `init` makes. A new comment *arrives* in its *inbox*, and a comment that
  has been put off waits in its *catch-up* folder.
- The *checker* is your program, and a *check* is one run of it on one comment. A comment that it
  passes is *released*. One that can't be checked is *set aside* for a person to look at.
- A *worker* is a running `spool work`. Before each check it takes a *turn*, in which it locks the spool
  for a moment, picks the next comment and *claims* it, so that no other worker checks it. An idle
  worker still takes a turn every second.
- A comment *rests* when it has to wait out a pause before its next check. Each failed check uses one
  of its *tries*.
- A waiting comment is *ready* unless it's resting, or is a reply whose parent isn't released. A ready
  comment is *late* once it has waited longer than `--target`, which is 5 seconds by default.
- The spool's *mode* is *calm* while the workers go by arrival, and *swamped* while they favor fresh
  comments.
- An *outage* is a time when the checker has said that it's down. A *trial* is a single check that
  finds out whether it's up again.
- An *urgent* comment is one that its sender has marked to go ahead of the others.

## Running it
| Command | What it does |
|-|-|
| `init SPOOL` | Makes a spool, or replaces all its settings. Running workers follow at their next turn |
| `submit SPOOL ID --article NAME [--parent ID] [--urgent]` | Adds a comment, whose text is on standard input |
| `work SPOOL --check PROGRAM [--timeout 1m] [--until-idle]` | Checks one comment at a time. Start as many as you like, and stop one with SIGTERM |
| `status SPOOL` | Shows the mode, the latest waits, how many comments are in each folder, and any rests and outage |
| `report SPOOL [--top 20]` | Also shows the waits by article, who waited and why, what was set aside, the changes of mode and the outages |
| `retry SPOOL [ID...]` | Sends these set-aside comments, or all of them, to catch-up with all their tries. It doesn't bring back a comment's replies unless you name them too, or name none |
| `resume SPOOL` | Ends any outage and every rest, and keeps the counts of tries. Idle workers notice within a second |

The exit code is 1 for a failure, 2 for a wrong command line, and 3 if `submit` finds its ID taken.
With `--until-idle`, a worker exits once there's nothing left to check. It waits for resting comments,
but exits with 4 if one of its checks finds the checker down, or an outage keeps it from a waiting
comment.

### Writing a checker
The checker gets a comment's file on standard input, and its ID in `COMMENT_ID`. Its exit code is its
verdict.

| Exit code | What happens |
|-|-|
| 0 | The comment is released |
| 10 | The comment is rejected |
| 75 | The checker is down. All the workers wait for it, and no comment is ever set aside for that |
| Any other end, or a timeout | The check has failed. The comment rests and is tried again, until its last try sets it aside |

Exit with 75 when the checker couldn't check any comment just now, as when a service that it needs
doesn't answer. Give up on such a service before `--timeout` does. Don't use 75 for a fault in one
comment, which would come back for ever and pause the rest each time.

A check has to be safe to repeat. If it's interrupted, or passes a comment whose file has changed
meanwhile, the comment goes to catch-up and is checked again, without using a try. If the checker can't
be started at all, the worker puts its comment back in the same way, and exits with 1.

### Sending comments
Besides `submit`, any program can deliver a file such as
`{"article":"budget","parent":"c1","text":"I agree"}`. Its name is its ID, only `article` is required,
and other fields reach the checker untouched. Write it in inbox/ under a name that begins with a dot,
sync it, and rename it without replacing anything, as `mv -n` does. Then leave it alone. It arrives at
that moment, whatever the file's date.

A reply waits until its parent is released, with no time limit. If its parent is rejected or set aside,
the reply is set aside.

To send a correction ahead of the other comments, mark it as urgent:

```sh
echo 'The rise is 2%, not 20%' | spool submit news fix1 --article budget --urgent
```

Another program does that by putting `"urgent":true` in the file. With any other value, the comment is
ordinary. Any sender may set the field, so don't copy it from what a reader posts.

### Settings
| Option of `init` | Default | Meaning |
|-|-|-|
| `--target` | 5s | A comment that has waited longer is late |
| `--interval` | 30s | How long overload, or calm, has to last to change the mode |
| `--fresh` | 30s | While it's swamped, an older comment moves to catch-up, unless it's urgent |
| `--share` | 20 | While catch-up has work, at least this percentage of the comments that are claimed come from there. It also gets any turn that nothing else wants |
| `--max-bytes` | 1048576 | A larger file is set aside unread |
| `--tries` | 5 | A comment is set aside once this many of its checks have failed, from 1 to 100 |
| `--pause` | 2s | The first pause of a comment or an outage. Each next one doubles |
| `--max-pause` | 1m | No pause is longer. Setting the date never lengthens one |

### Looking after a spool
| Name | Holds |
|-|-|
| inbox/, catch-up/ | Comments that are waiting |
| checking/ | Comments being checked. A worker holds an flock on each, so others can tell if it has died, and a shared one on the folder while it runs |
| claims/ | An empty file for each comment that a worker has claimed. Its worker holds an flock on that too, which lasts even if the checker replaces the comment's file |
| released/, rejected/ | Checked comments. Publish by copying or linking from released/, and leave the names there, since a reply waits for its parent's |
| set-aside/, duplicates/ | Comments that couldn't be checked, and ones whose ID was taken |
| state | The small locked file: the mode, the latest waits, and which article and folder are due next |
| tries/ | For each comment that has rested, its count of tries and its latest rest |
| outage.json, trial | Any outage, and the file on which a trial's worker holds an flock |
| settings.json, history.jsonl | The settings, and the record that reports are made from |

Keep the spool on a local disk with a journal, such as ext4, and run senders and workers as one user.
When you upgrade, stop the old workers before you start new ones.

You may rotate the history at any time, by renaming, removing or emptying it. An entry that's written
at that moment may go with the old one, and the runtime may log that a synced file was removed.

A worker only writes its log between checks, when it holds no lock and no comment. So if nobody reads
the log, that worker waits and the others go on. The checker shares the worker's output, and one that
waits to write there is a slow check like any other, which ends at `--timeout`.

Workers follow the folders by inotify, so a turn costs the same however long the queue is. With 300,000
comments waiting, two workers checked 500 a second, and a report took 3 s. Taking in all those at once,
and moving them to catch-up, took 30 s, during which little was checked. With 100,000 comments resting,
a turn cost no more, and `status` and `resume` took a second each.

## Limits
**Checkers and workers**
- One comment that always gets 75 can hold the others to one for each `--until-idle` run, or to one for
  each pause if `--pause` equals `--max-pause`.
- If the reader of a worker's output exits, a checker that prints is killed, and good comments are set
  aside until `retry`.
- A worker that's stuck during its turn holds up the rest, as when it's suspended, or a sender won't
  give up a lease on a file (45 s, by default).
- A worker doesn't notice that its whole spool was replaced. `init` replaces any settings.json, even in
  a folder that isn't a spool.
- Nothing is promised about what the checker or other programs do to the spool. A checker that takes
  its comment's file away and leaves none in its place makes its worker exit with 1. Any other file in
  checking/, such as one that `sed -i.bak` leaves, is taken for a dead worker's comment once no check is
  running, and goes to catch-up.
- Workers of an earlier version may not obey rests, outages, urgency and claims/, or be able to read the
  state.

**Senders**
- `submit` accepts a comment over `--max-bytes`, which is then set aside. So is a file with
  `"text":null` or `"parent":""`.
- A `submit` that loses a race for its ID may exit with 1, and not with 3.
- A sender that keeps a file open can still change it after its check, even once it's released.
- If a sender didn't sync a comment and the disk then fails the worker's sync, a power cut can lose its
  bytes. Linux reports that failure only once, so the next worker's sync succeeds.

**The order of checks**
- Setting the date back lets later comments pass waiting ones.
- When a comment leaves the inbox, a worker sets its file's `mtime` to its arrival, so that it keeps
  its place. Linux only lets the file's owner or root do that. Otherwise the comment is still checked,
  but in catch-up it counts from its sender's date, so it may go before others and its wait may be
  overstated. The same goes for one that an earlier version moved out of the inbox, and after a power
  cut on a disk with no journal.
- A comment loses its place, and counts from a later time, if its worker dies or fails between dating
  it and moving it, or dies after the checker has written to it, or if it's edited in set-aside/.
- A pause may run again after a restart of the machine, if the date is also set back.
- The spool forgets its mode, what catch-up is owed and which article is next if the power fails during
  a save and the state is over 512 bytes. That takes article names of about 100 bytes. It then starts
  again from calm.

**Reports**
- The reason for a wait can be untrue for a reply whose parent was published by a link or has only just
  been released, and for a comment that reuses an ID.
- It can also be untrue for a wait by an urgent comment or behind one, which gets the usual reason for
  the folder and the mode.

## How it decides
### The mode
The spool becomes swamped when an unbroken run of turns has each left a late comment waiting, and a
comment has arrived more than `--interval` after the first of those turns. Nothing else swamps it. Any
new comment counts, even one that's urgent, is checked at once, or waits for its parent. A `retry`, the
end of a rest and a parent's release aren't arrivals. So a backlog that nothing is added to stays calm,
however its arrivals were spread. The spool is calm again once more than an interval has passed with no
late comment.

### The next comment
In either mode, catch-up *earns* a part of a turn, its `--share`, for each comment that's claimed while
it has work. Once it has earned a whole turn, it goes next. Otherwise:

1. Urgent comments in the inbox go first, in the order that they arrived. They don't use up their
   articles' places in the round, and count towards the mode like any others. They still wait for their
   parents and for an outage's pause. One that reaches catch-up, as after a failed check, a 75 or
   `retry`, is ordinary work there.
2. In calm, the ready comment that arrived first goes next, from either folder.
3. While the spool is swamped, the inbox goes next if it has a ready comment. In each folder, the
   workers go round the articles in the order of their names. They take an article's newest comment in
   the inbox, and its oldest in catch-up.

### Failed checks and outages
After a failed check that wasn't its last try, a comment rests in catch-up for its own next pause. Then
it's ordinary catch-up work, with its original arrival. While it rests, it isn't late and earns catch-up
nothing, and its replies wait. Workers share its tries and rests, which outlast restarts. After its last
try, it's set aside until `retry`. Failed checks never begin an outage, even if every check fails.

After a 75, the comment rests too, but uses no try, and an outage begins. No check starts for a pause,
and then one worker makes one trial. Another 75 starts the next pause, and any other result ends the
outage. Checks that were already running neither end nor lengthen it. A trial only takes a comment that
has had 75 in this outage if no other is ready, and goes round such comments, so that one can't take
every trial. The mode follows its usual rules meanwhile.

The third time that one worker passes a comment and finds that its file has changed, it sets the comment
aside, and `retry` starts that count again. Replacing the file, as `sed -i` does, counts as writing to
it, and the comment stays with its worker until the check ends.

### The reason for a wait
A report gives the first of these reasons that applies.

1. The comment is a reply, and its parent isn't released or hasn't arrived.
2. It has rested, and not been set aside since. That's "the checker was down" if its latest rest
   followed a 75, and otherwise "an earlier check failed".
3. It was put back or retried, and the report says why.
4. It has been checked, and more than half of its wait was for its parent.
5. "No worker was running" for more than half of its wait.
6. "The checker was down", since outages cover more than half of its wait.
7. It was moved to catch-up, or other comments went first in the inbox.

Workers record when they start and stop. Where a kill, a failure or a rotation has left that out, a
spell with no worker reaches back to the last entry that any worker left in the history, or for ever if
there's none. Such a spell ends at a recorded start that found no other worker, or lasts until now if
none is running. All other time counts as having had a worker.

## What's proved
`stet prove` shows that the rules in this section hold for every input. They say what never happens, and
what a turn does if it finishes. That the work gets done is only tested, which means that
`stet test --scripts` tries it on chosen and generated cases.

**What happens to a comment**
- **The program never removes, replaces or hides a comment.** A move keeps its ID, and goes to a
  folder that may come next. Nothing leaves released/, rejected/ or duplicates/, and `submit` only
  adds to the inbox. Of a comment's file it changes only the times. The only other files that it
  writes are the settings, the state, the history, outage.json, trial and those in tries/ and claims/.
  It removes files from those two folders alone.
- **A comment is only renamed into released/ after a checker was given all its bytes and exited with
  0,** and a reply only after its parent was seen there. The bytes are read again and compared at
  every release. Reading the parent's ID out of them is only tested.
- **A comment is only renamed into rejected/ after a checker exited with 10 on that ID.** Its file
  may have changed since that check began.
- **Before a verdict is filed, the claimed file is synced,** and before a reply is released, so is
  released/. That a file which has replaced it is synced too, and that these and the other syncs are
  enough for a power cut, are only tested.
- **A comment in the inbox is dated by the kernel's stamp on its file,** so a sender can't backdate it.
  Anywhere else it's never dated later than that stamp. That workers queue it by that date, and that it
  keeps the date when it moves, are only tested.

**Failed checks and outages**
- **A check that gets 75 doesn't set its comment aside, and uses no try.** A failed check adds one to
  the count that its comment was claimed with, and doesn't set it aside while it has tries left. That
  the count is saved and read back, and that the last try does set it aside, are only tested.
- **If a turn finds an outage, it only starts a check once the pause counts as over and it has locked
  the trial file.** Waiting for that costs no article its place, and changes nothing that catch-up is
  owed. That the lock is kept until the trial ends, and keeps trials apart, is only tested.
- **A pause is worked out to be no longer than `--max-pause`,** and counts as over once the machine has
  run for its length without a restart, whatever the date. That it doesn't count as over sooner, that
  each doubles, and that workers wake on time, are only tested.

**Which comment goes next.** These rules cover the comments that a worker knows to be ready, apart from
any that a trial passes over.
- **A turn picks one if there is one and a check may start,** and the rest go on waiting. While the
  spool is swamped, it marks the inbox's ordinary comments that are older than `--fresh` to move to
  catch-up, and no others. The move itself is only tested.
- **If the inbox has urgent comments, it's the first of them to arrive,** unless catch-up has earned a
  turn. Picking one leaves the round of articles where it was. Reading the mark from a file is only
  tested.
- **Otherwise, in calm it's the one that arrived first,** unless catch-up has earned a turn. Then it's
  the first in catch-up.
- **While the spool is swamped, the workers go round the articles** in each folder. While one article
  waits in a folder to be picked, no other is picked twice there. Urgent comments in the inbox don't
  count for that. An article's wait has no limit if new articles keep appearing.
- **Catch-up keeps its share.** Over any run of turns, it gets at least its percentage, rounded down,
  of the comments that are claimed while it has work.
- **A short spell of long waits never changes the mode.** The spool is only swamped once every turn, for
  longer than the interval, has left a late comment waiting. It's only calm again once none has for as
  long, and then it always is. Time between turns counts as calm until a comment becomes late. That the
  times come from the right clocks, and that all of that time is counted, are only tested.
- **The spool is swamped by the rule under "The mode", and by nothing else,** so one spike never swamps
  it and lasting overload always does. That's proved of the arrivals that workers report at their
  turns, while the settings stay the same, the machine isn't restarted and the date isn't set back.
  That they report every kind of new comment, and nothing else, is only tested.
- **Every worker follows the one schedule.** Each turn starts from the one that it read, saves what it
  left, syncs that before a check, and checks no comment but its pick. So the rules above hold across
  workers, restarts and power cuts, if the lock keeps turns apart and the state file reads back,
  which are both only tested.

## What's only tested
The tests try each of these, and no proof covers them.
- That a worker's picture of the folders is right: which comments are ready, which are repeats, and
  which have to be set aside. It's compared with the folders after generated moves and lost events.
- That the whole order of checks, with urgent comments or none, agrees with a plain model.
- That no two workers check a comment at once, even if its checker replaces its file, and that one that
  keeps changing is set aside.
- That a resting comment isn't checked or late, when an outage begins and ends, which comments a trial
  passes over, and that one that always fails or gets 75 doesn't stop the others.
- That odd files, folders and IDs in the inbox don't stop the other comments from being checked.
- That no comment is lost, no reply is left without its parent, and nothing is set aside without its
  reason, when a worker is killed, the disk fails or the power is cut. Those faults are simulated.
- That a log that nobody reads holds up no other worker or command.
- That rotating the history makes no worker or command fail.
- That the status and the reports are right, apart from the limits above.

The scripts in test/ run real workers through signals, lost events, full logs, a storm, an outage, a
large backlog with corrections, many resting comments, rotations of the history, a checker that runs
`sed -i`, and overloads of replies and urgent comments.

## Finding your way in the code
| Subject | In src/ |
|-|-|
| The command line, and the proved rules on files | main.stet, safety.stet |
| The folders, moves between them, and who holds a comment | spool.stet, moves.stet, claims.stet |
| The spool's other files | settings.stet, state.stet, history.stet, tries.stet, outage.stet |
| A worker's turn, and its picture of the folders | worker.stet, survey.stet, changes.stet, lineup.stet |
| Which comment goes next, and the mode, with the proved rules on turns | schedule.stet, backlog.stet, gauge.stet, fairness.stet |
| A check, and what follows it | job.stet, checker.stet, edits.stet, pause.stet |
| Reports, and when workers were running | status.stet, report.stet, reasons.stet, attendance.stet, absences.stet |
| The operator's other commands | retry.stet, resume.stet |

The tests share the helpers in src/newsroom.tests, and the scripts those in test/newsroom.py and
test/self_checking.sh. NOTES.md has the rules that must always hold, and the finer ones that this page
leaves out.
