# Notes

## Rules that must always hold
1. Every comment is checked, waiting or set aside. None is silently dropped, even if a worker is
   killed, the power fails or its checker replaces its file. A checked comment's bytes outlast a power
   cut, even if its sender didn't sync them.
2. A reply is never released before its parent, and doesn't outlast it in a power cut.
3. A burst shorter than the chosen interval never changes the mode. Lasting overload swamps the spool,
   whatever kind the new comments are.
4. Catch-up work always keeps its minimum share, across turns, workers, restarts and power cuts.
5. Under overload, one furious discussion doesn't bury the others. Otherwise comments are checked in
   the order that they arrived. Urgent comments in the inbox are an exception to both. A date that a
   sender puts on a file never moves a comment ahead of others.
6. No comment is released unless its checker passed it, even if it's urgent. One whose bytes changed
   during a check isn't released by that check, and isn't checked for ever.
7. No two workers check a comment at once, and none takes it for a repeat of itself, even if its
   checker replaces its file.
8. However long the checker answers 75, no comment or reply is set aside for that. During the outage,
   at most one trial runs at a time, however many workers there are.
9. One comment that always fails, or always gets 75, never stops the others from being checked.
10. A worker whose log nobody reads never holds up another.
11. Rotating the history never ends a worker, or makes a command fail.

README.md lists the limits of these rules, such as those of 1 and 6 for a sender that doesn't sync its
file and then leave it alone.

## Other rules
- If a file's field `urgent` is repeated, the last one counts, and one inside another field doesn't. A
  file of 1 GiB or more, which only a raised `--max-bytes` lets in, is too large for the JSON library to
  search, and is ordinary.
- An urgent reply doesn't make its parent urgent, and an urgent comment stops no check that's running.
- A repeat of an ID, junk or an oversized file isn't a new comment for the mode. A comment that's set
  aside for its parent is one.
- Only the inbox has arrivals for the mode, so a file that's put in catch-up by hand is none. Writing to
  a comment in the inbox, or changing its mode or links, makes it arrive again. One that's dated after
  the turn that sees it, because the date was set back, doesn't count.
- The turn that swamps the spool has already made its pick in calm. A restart of the machine may begin
  the run of turns again, but a spell with no worker doesn't.
- A comment's pause doubles with each of its rests, whether that followed a failure or a 75. `resume`
  doesn't start that again. A new comment that reuses an ID starts afresh.
- A pause keeps the length that it began with, whatever `init` sets later. A check goes by the
  settings of the turn that claimed it.
- Setting the date forward may end a pause early. Time counts while the machine is off, as far as the
  date shows it.
- Once its rest is over, a comment is late by its original arrival, like one that's retried, even if
  trials are passing it over. Calm that no turn saw during the rest doesn't count.
- A 75 begins an outage whenever there's none, even if its check began before the last one ended.
- When trials go round the comments that have had 75, each is picked as usual, but not again until the
  others that are ready have been.
- A trial that's running at `resume` has no say in a later outage, whose first trial waits for it.
- A trial whose checker can't be started leaves another trial due.
- An outage lasts until a trial or `resume` ends it, even if no comment is waiting.
- A comment in the inbox arrived when its file was last written or renamed, or its mode or links
  changed. A file that's put in catch-up by hand arrived when it was last modified, or last renamed if
  that's earlier. Ties go by ID. A wait counts from then, even for a reply or a comment that was
  retried.
- Setting the date changes how long comments seem to have waited, but not the timing of the interval.
- A reply that's waiting for its parent doesn't move to catch-up until that's released.
- The spool stays swamped until catch-up has no late comments either. Calm counts even while no worker
  is running, but the mode only changes, and `status` only shows it, at the next turn.
- If a comment is picked but can't be claimed, as when its sender has locked it, its article's turn
  passes, but catch-up doesn't lose one.
- Each worker counts in memory the three times that it may find a comment changed, so a restart begins
  again. A worker that lost the events of both a setting aside and its `retry` keeps its count, and
  gives fewer checks.
- A comment's ID is taken for all of its check, even while its checker has removed the file to write a
  new one. If what it puts there can't be read, that counts as changed bytes.
- A file in the inbox that isn't a comment is set aside, unless it's open for writing or was written
  in the last 2 seconds. A folder, or a name that begins with a dot, is left alone, and `status`
  counts it.
- In a comment's `parent`, U+10FE80 to U+10FEFF stand for the bytes of a name that isn't UTF-8. A file
  whose parent no file could be named isn't a comment.
- The first comment with an ID keeps it. The nth repeat goes to duplicates/n, and is never checked.
  On some disks, a power cut during a move leaves a spare copy, which goes there too.
- Anything directly in duplicates/ that isn't a folder is left alone and not counted. If it's named n,
  repeats pass over that number.
- What a worker has to say of a turn is logged after that turn's check, so a kill can lose the lines.
- `--until-idle` waits for other workers' checks and for files that are being written, but not for
  parents that haven't arrived. With nothing else waiting, it exits with 0 even in an outage. It exits
  with 4 if any comment is ready or resting while no check may start. Once a trial is due, it waits
  for a rest to end, and makes the trial.
- "Why comments waited" counts waiting replies under two causes, "its parent isn't released" and "its
  parent hasn't arrived". "Who waited" names each parent.
- For a report, a worker runs from its first turn until it exits, even while it's suspended or waits
  for its log. A check that an earlier version recorded keeps its reason. The history's `put_back`
  entries don't show that a worker was running, since `retry` writes them too.
- If the history is emptied while a report reads it, the report goes by the part that it had read.
- A state file that a power cut has damaged starts again from calm. A damaged file in tries/ gives its
  comment a fresh start, and a damaged outage.json counts as no outage.
