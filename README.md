# spool

A folder of newspaper comments, worked on by any number of independent checkers on one Linux
machine. Normally they take the comments in arrival order. When overload lasts, they all switch to
fresh comments, give each article a turn, and move older comments to a catch-up folder that keeps a
share of the work. Once calm has lasted, they switch back.

## Try it
Build it with `stet build`, and put tmp/main on your PATH as `spool`. Then, in an empty folder:

```sh
printf '#!/bin/sh\nif grep -q casino; then exit 10; fi\n' > check; chmod +x check
spool init news
echo 'I agree'       | spool submit news c2 --article budget --parent c1
echo 'Too much tax'  | spool submit news c1 --article budget
echo 'Try my casino' | spool submit news c3 --article garden
spool work news --check ./check --until-idle
spool report news
```

| Command | What it does |
|-|-|
| `init SPOOL` | Makes a spool, or replaces all its settings. Running workers follow at their next turn |
| `submit SPOOL ID --article NAME [--parent ID]` | Adds a comment, whose text is on standard input |
| `work SPOOL --check PROGRAM [--timeout 1m] [--until-idle]` | Checks one comment at a time. Start as many as you like, and stop one with SIGTERM |
| `status SPOOL` | Shows the mode, the latest waits, and how many comments are in each folder |
| `report SPOOL [--top 20]` | Also shows the waits by article, who waited and why, what was set aside, and the changes of mode |
| `retry SPOOL [ID...]` | Sends these set-aside comments, or all of them, back to be checked |

The exit code is 1 for a failure, 2 for a wrong command line, and 3 if `submit` finds its ID taken.

**The checker** gets a comment's file on standard input, and its ID in `COMMENT_ID`. It exits with 0
to release the comment, or with 10 to reject it. Any other end, or a timeout, sets the comment aside.
A check that's interrupted is run again, so it has to be safe to repeat.

**Other programs can deliver** a file such as `{"article":"budget","parent":"c1","text":"I agree"}`.
Its name is its ID, only `article` is required, and other fields reach the checker untouched. Write
it in inbox/ under a name that begins with a dot, sync it, and rename it without replacing anything,
as `mv -n` does.

## How it decides
| Option of `init` | Default | Meaning |
|-|-|-|
| `--target` | 5s | A comment that has waited longer is late |
| `--interval` | 30s | The spool is *swamped* once late comments have been left waiting at every turn for longer than this, and comments have been arriving for that long too. It's *calm* again once none has been for as long |
| `--fresh` | 30s | While it's swamped, an older comment moves to catch-up |
| `--share` | 20 | The least percentage of turns that catch-up gets while it has work. It also gets any turn that nothing else wants |
| `--max-bytes` | 1048576 | A larger file is set aside unread |

While it's swamped, articles take turns in both folders: with their newest comment in the inbox, and
their oldest in catch-up.

## What's in a spool
| Name | Holds |
|-|-|
| inbox/, catch-up/ | Comments that are waiting |
| checking/ | Comments being checked. A worker holds an flock on each, so others can tell if it has died |
| released/, rejected/ | Checked comments. Publish by copying or linking from released/, and leave the names there, since a reply waits for its parent's |
| set-aside/, duplicates/ | Comments that couldn't be checked, and ones whose ID was taken |
| state | The small locked file: the mode, the latest waits, and whose turn it is |
| settings.json, history.jsonl | The settings, and the record that reports are made from. You may rotate the history |

Keep it on a local disk with a journal, such as ext4. Workers follow it by inotify, so a turn costs
the same however long the queue is. With 300,000 comments waiting, two workers checked 500 a second,
and a report took 3 s. Taking in all those at once, and moving them to catch-up, took 30 s, during
which little was checked. A worker that's suspended during its turn holds up the rest.

## What's proved
- **A burst never changes the mode.** For any run of observations, the mode changes only after all of
  them, for longer than the interval, have spoken against it, and comments that all arrive within one
  interval never swamp it. Lasting overload and lasting calm do change it. That the observations
  match the folders, and are shared between workers, is only tested.
- **Catch-up keeps its share.** Of any run of turns at which it has work, it's chosen for at least its
  percentage, rounded down. Knowing that it has work, and claiming the comment, are only tested.
- **A comment is released only after its checker has passed it,** and a reply only after the worker
  has seen its parent in released/. That's looked up at every release.
- **The program has no call that removes or replaces a comment.** The compiler checks this. It takes
  on trust the few functions that write the settings, the state and the history, and the checker.

Everything else is only tested: arrival order, the rotation, the reports, that no two workers check a
comment at once, and that no comment is lost and no reply left without its parent when a worker is
killed, the disk fails or the power is cut. Those faults are simulated. The scripts in test/ run real
workers through signals, a storm and a large backlog.
