# spool

A folder of newspaper comments, worked on by any number of independent checkers on one Linux
machine. Normally they take the comments in arrival order. When overload lasts, they all switch to
fresh comments, give each article a turn, and move older comments to a catch-up folder that keeps a
share of the work. Once calm has lasted, they switch back.

## Try it
Build it with `stet build`, and put tmp/main on your PATH as `spool`. Then, in an empty folder:

```sh
printf '#!/bin/sh\nif grep -q casino; then exit 10; fi\n' > check; chmod +x check
spool init news
echo 'I agree'       | spool submit news c2 --article budget --parent c1
echo 'Too much tax'  | spool submit news c1 --article budget
echo 'Try my casino' | spool submit news c3 --article garden
spool work news --check ./check --until-idle
spool report news
```

| Command | What it does |
|-|-|
| `init SPOOL` | Makes a spool, or replaces all its settings. Running workers follow at their next turn |
| `submit SPOOL ID --article NAME [--parent ID]` | Adds a comment, whose text is on standard input |
| `work SPOOL --check PROGRAM [--timeout 1m] [--until-idle]` | Checks one comment at a time. Start as many as you like, and stop one with SIGTERM |
| `status SPOOL` | Shows the mode, the latest waits, and how many comments are in each folder |
| `report SPOOL [--top 20]` | Also shows the waits by article, who waited and why, what was set aside, and the changes of mode |
| `retry SPOOL [ID...]` | Sends these set-aside comments, or all of them, back to be checked |

The exit code is 1 for a failure, 2 for a wrong command line, and 3 if `submit` finds its ID taken.

**The checker** gets a comment's file on standard input, and its ID in `COMMENT_ID`. It exits with 0
to release the comment, or with 10 to reject it. Any other end, or a timeout, sets the comment aside.
A check that's interrupted is run again, so it has to be safe to repeat. So is one that passes a
comment whose file has changed meanwhile. The third time that one worker finds that of a comment, it
sets the comment aside, and `retry` gives it three more tries.

**Other programs can deliver** a file such as `{"article":"budget","parent":"c1","text":"I agree"}`.
Its name is its ID, only `article` is required, and other fields reach the checker untouched. Write
it in inbox/ under a name that begins with a dot, sync it, and rename it without replacing anything,
as `mv -n` does. It arrives at that moment, whatever its date. When it leaves the inbox, a worker sets
its `mtime` to that arrival, so that it keeps its place in catch-up.

## How it decides
| Option of `init` | Default | Meaning |
|-|-|-|
| `--target` | 5s | A comment that has waited longer is late |
| `--interval` | 30s | The spool is *swamped* once late comments have been left waiting at every turn for longer than this, and comments have been arriving for that long too. It's *calm* again once none has been for as long |
| `--fresh` | 30s | While it's swamped, an older comment moves to catch-up |
| `--share` | 20 | The least percentage of turns that catch-up gets while it has work. It also gets any turn that nothing else wants |
| `--max-bytes` | 1048576 | A larger file is set aside unread |

While it's swamped, articles take turns in both folders: with their newest comment in the inbox, and
their oldest in catch-up.

**A report says "no worker was running"** if that was so for more than half of a wait, in place of a
reason about earlier comments, turns or catch-up. Workers record when they start and stop. Where a
kill, a failure or a rotation has left that out, there's one rule: *a spell with no worker reaches
back to the last entry that any worker left in the history, or for ever if there's none.* Such a spell
ends at a recorded start that found no other worker, or lasts until now if none is running. All other
time counts as having had a worker.

## What's in a spool
| Name | Holds |
|-|-|
| inbox/, catch-up/ | Comments that are waiting |
| checking/ | Comments being checked. A worker holds an flock on each, so others can tell if it has died, and a shared one on the folder while it runs |
| released/, rejected/ | Checked comments. Publish by copying or linking from released/, and leave the names there, since a reply waits for its parent's |
| set-aside/, duplicates/ | Comments that couldn't be checked, and ones whose ID was taken |
| state | The small locked file: the mode, the latest waits, and whose turn it is |
| settings.json, history.jsonl | The settings, and the record that reports are made from. You may rotate the history |

Keep it on a local disk with a journal, such as ext4. Workers follow it by inotify, so a turn costs
the same however long the queue is. With 300,000 comments waiting, two workers checked 500 a second,
and a report took 3 s. Taking in all those at once, and moving them to catch-up, took 30 s, during
which little was checked. A worker that's stuck during its turn holds up the rest, as when it's
suspended, or a sender won't give up a lease on a file (45 s, by default).

A worker only writes its log between checks, when it holds no lock and no comment. So if nobody reads
the log, that worker waits and the others go on. The checker shares the worker's output, and one that
waits to write there is a slow check like any other, which ends at `--timeout`.

## What's proved
The claims on files are at the top of src/main.stet, those on one turn are on `Schedule.take_turn`,
and those on runs of turns are in src/fairness.stet and src/gauge.stet. They say what never happens,
and what a turn does if it finishes. That the work gets done is only tested.

**What happens to a comment**
- **The program never removes, replaces or hides a comment.** A move keeps its ID, and goes to a
  folder that may come next. Nothing leaves released/, rejected/ or duplicates/, and `submit` only
  adds to the inbox. Of a comment's file it changes only the times. The only other files that it
  writes are the settings, the state and the history.
- **A comment is only renamed into released/ after a checker was given all its bytes and exited with
  0,** and a reply only after its parent was seen there. The bytes are read again and compared at
  every release. Reading the parent's ID out of them is only tested.
- **A comment is only renamed into rejected/ after a checker exited with 10 on that ID.**
- **Before a verdict is filed, the claimed file is synced,** and before a reply is released, so is
  released/. That these and the other syncs are enough for a power cut is only tested.
- **A comment in the inbox is dated by the kernel's stamp on its file,** so a sender can't date it.
  Anywhere else it's never dated later than that stamp. That it keeps its arrival there is only tested.

**Which comment goes next,** of those that a worker knows to be ready
- **A turn picks one if there is one,** and the rest go on waiting. Just those in the inbox that have
  gone stale under overload are marked to move to catch-up.
- **In calm it's the one that arrived first,** unless catch-up has earned a turn. Then it's the first
  in catch-up.
- **Under overload the articles take turns** in each folder, in the order of their names, and no
  article is picked twice from a folder while another waits there for one turn. That doesn't limit
  the wait if new articles keep appearing.
- **Catch-up keeps its share.** Over any run of turns, it gets at least its percentage, rounded down,
  of the comments that are claimed while it has work.
- **A burst never changes the mode.** The mode changes only after every turn, for longer than the
  interval, has spoken against it, where a pause between turns counts as calm until a comment becomes
  late. Comments whose dates all fall within one interval never swamp it. Lasting overload and
  lasting calm do change it. That the times come from the right clocks, and that a pause is counted
  in full, are only tested.
- **Every worker follows the one schedule.** Each turn starts from the one that it read, saves what it
  left, syncs that before a check, and checks no comment but its pick. So the rules above hold across
  workers, restarts and power cuts, if the lock keeps turns apart and the state file reads back,
  which are both only tested.

## What's only tested
- That a worker's picture of the folders is right: which comments are ready, which are repeats, and
  which have to be set aside. It's compared with the folders after generated moves and lost events.
- That no two workers check a comment at once, and that one that keeps changing is set aside.
- That odd files, folders and IDs in the inbox don't stop the other comments from being checked.
- That no comment is lost, no reply is left without its parent, and nothing is set aside without its
  reason, when a worker is killed, the disk fails or the power is cut. Those faults are simulated.
- That a log that nobody reads holds up no other worker or command.
- The status and the reports.

The scripts in test/ run real workers through signals, lost events, full logs, a storm and a large
backlog.

## What isn't promised
- Anything about what the checker or other programs do to the spool. A sender that keeps a file open
  can still change it after that last comparison, even once it's released. A checker that replaces its
  comment's file, as `sed -i` does, leaves it unlocked, so another worker may take it and the first
  then exits with 1.
- A comment's arrival, once it has left the inbox, if the worker can't set its file's `mtime`. Linux
  only lets the file's owner or root do that, so run senders and workers as one user. Such a comment is
  still checked, but in catch-up it counts from its sender's date, so it may go before others and its
  wait may be overstated. The same goes for one that an earlier version moved out of the inbox, and
  after a power cut on a disk with no journal.
- That a comment never loses its place. It counts from a later time if its worker dies or fails between
  dating it and moving it, or dies after the checker has written to it, or if it's edited in set-aside/.
- The mode, the share and the rotation, if the power fails during a save and the state is over 512
  bytes. That takes article names of about 100 bytes. The spool then starts again from calm.
- A comment's bytes, if its sender didn't sync them and the disk then fails the worker's sync. Linux
  reports that only once, so the next worker's sync succeeds, and a power cut can still lose them.
