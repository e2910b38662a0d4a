# Notes

## Rules that must always hold
1. Every comment is checked, waiting or set aside. None is silently dropped, even if a worker is
   killed, the power fails or its checker replaces its file. A checked comment's bytes outlast a power
   cut, even if its sender didn't sync them.
2. A reply is never released before its parent, and doesn't outlast it in a power cut.
3. A burst shorter than the chosen interval never changes the mode. Lasting overload swamps the spool,
   whatever kind the new comments are.
4. Catch-up work always keeps its minimum share, across turns, workers, restarts and power cuts.
5. Under overload, one furious discussion doesn't bury the others. Otherwise comments are checked in
   the order that they arrived. Urgent comments in the inbox are an exception to both. A date that a
   sender puts on a file never moves a comment ahead of others, beyond the limit in README.md.
6. No comment is released unless its checker passed it, even if it's urgent. One whose bytes changed
   during a check isn't released by that check, and isn't checked for ever.
7. No two workers check a comment at once, and none takes it for a repeat of itself, even if its
   checker replaces its file.
8. However long the checker answers 75, no comment or reply is set aside for that. During the outage,
   at most one trial runs at a time, however many workers there are.
9. One comment that always fails, or always gets 75, never stops the others from being checked.
10. A worker whose log nobody reads never holds up another.
11. Rotating the history never ends a worker, or makes a command fail.

## Other rules
- A comment is urgent if its file's own field `urgent` is `true`. No other value there makes it urgent
  or gets it set aside. If the field is repeated, the last one counts. A file of 1 GiB or more, which
  only a raised `--max-bytes` lets in, is too large for the JSON library to search, and is ordinary.
- Urgent comments in the inbox go ahead of ordinary ones, in arrival order, in both modes. They use no
  article's turn, never go stale, and count towards the mode. In catch-up they're ordinary work.
- A turn that catch-up has earned comes before an urgent comment, whose check earns catch-up its share
  like any other.
- An urgent reply waits for its parent, and doesn't make that urgent. An urgent comment stops no check
  that's running, and waits out an outage's pause. If it gets 75, it rests in catch-up like any other.
- A report takes no account of urgency. It gives the usual reason for the folder and the mode, even
  for a wait by an urgent comment or behind one.
- A repeat of an ID, junk or an oversized file isn't a new comment for the mode. A comment that's set
  aside for its parent is one.
- Only the inbox has arrivals for the mode, so a file that's put in catch-up by hand is none. Writing to
  a comment in the inbox, or changing its mode or links, makes it arrive again. One that's dated after
  the turn that sees it, because the date was set back, doesn't count.
- The turn that swamps the spool has already made its pick in calm. A restart of the machine may begin
  the run of turns again, but a spell with no worker doesn't.
- The catch-up share is a share of the comments that are claimed, and not of the checkers' time.
- If a reply's parent was rejected or set aside, the reply is set aside. If the parent hasn't arrived,
  the reply waits with no time limit.
- Senders are trusted to sync a file and then leave it alone. README.md lists the exceptions to rules
  1 and 6 for those that don't.
- An article's wait has no limit beyond the rotation.
- A check that fails uses one of its comment's tries, even if every check does. After the last, the
  comment is set aside until `retry`. Only 75 begins an outage.
- A comment's pause doubles with each of its rests, whether that followed a failure or a 75. `resume`
  doesn't start that again. A new comment that reuses an ID starts afresh.
- A pause keeps the length that it began with, whatever `init` sets later. A check goes by the
  settings of the turn that claimed it.
- Setting the date never lengthens a pause, and setting it forward may end one early. Time counts
  while the machine is off, as far as the date shows it.
- Once its rest is over, a comment is late by its original arrival, like one that's retried, even if
  trials are passing it over. Calm that no turn saw during the rest doesn't count.
- A 75 begins an outage whenever there's none, even if its check began before the last one ended.
- When all the comments that are ready have had 75 in this outage, trials go in rounds: each is picked
  as usual, but not again until the others that are ready have been.
- A trial that's running at `resume` has no say in a later outage, whose first trial waits for it.
- A trial whose checker can't be started leaves another trial due.
- An outage lasts until a trial or `resume` ends it, even if no comment is waiting.
- In a report, having rested outranks every other reason for a wait, except a parent that's still
  awaited. The reason for being put back outranks outages and "no worker was running".
- A comment in the inbox arrived when its file was last written or renamed, or its mode or links
  changed. It keeps that arrival however it reaches catch-up, as its file's modification time. A file
  that's put there by hand arrived when it was last modified, or last renamed if that's earlier.
  Ties go by ID. A wait counts from then, even for a reply or a comment that was retried.
- Setting the date changes how long comments seem to have waited, but not the timing of the interval.
- A reply that's waiting for its parent isn't late, and doesn't move to catch-up, until that's released.
- The spool stays swamped until catch-up has no late comments either. Calm counts even while no worker
  is running, but the mode only changes, and `status` only shows it, at the next turn.
- Catch-up keeps its share in calm too, even where that departs from arrival order.
- If a comment is picked but can't be claimed, as when its sender has locked it, its article's turn
  passes, but catch-up doesn't lose one.
- A comment whose check was interrupted, or that's retried, goes to catch-up.
- If a comment's bytes change during a check that passes it, it goes to catch-up and is checked again.
  Each worker counts its own three tries, in memory, so a restart begins again. A worker that lost the
  events of both a setting aside and its `retry` keeps its count, and gives fewer tries.
- A comment's ID is taken for all of its check, even while its checker has removed the file to write a
  new one. If what it puts there can't be read, that counts as changed bytes.
- A file in checking/ that has none in claims/, as when a checker or an earlier version put it there,
  is left alone until no check is running. Then it goes to catch-up.
- `retry ID` doesn't bring back the replies that were set aside with it. Name them too, or name none.
- A file in the inbox that isn't a comment is set aside, unless it's open for writing or was written
  in the last 2 seconds. A folder, or a name that begins with a dot, is left alone, and `status`
  counts it.
- In a comment's `parent`, U+10FE80 to U+10FEFF stand for the bytes of a name that isn't UTF-8. A file
  whose parent no file could be named isn't a comment.
- The first comment with an ID keeps it. The nth repeat goes to duplicates/n, and is never checked.
  On some disks, a power cut during a move leaves a spare copy, which goes there too.
- Anything directly in duplicates/ that isn't a folder is left alone and not counted. If it's named n,
  repeats pass over that number.
- What a worker has to say of a turn is logged after that turn's check, so a kill can lose the lines.
- If the checker can't be started, the worker puts its comment back and exits with 1.
- `--until-idle` waits for other workers' checks and for files that are being written, but not for
  parents that haven't arrived. With nothing else waiting, it exits with 0 even in an outage. It exits
  with 4 if any comment is ready or resting while no check may start. Once a trial is due, it waits
  for a rest to end, and makes the trial.
- "Why comments waited" counts waiting replies under two causes, "its parent isn't released" and "its
  parent hasn't arrived". "Who waited" names each parent.
- For a report, a worker runs from its first turn until it exits, even while it's suspended or waits
  for its log. A check that an earlier version recorded keeps its reason. The history's `put_back`
  entries don't show that a worker was running, since `retry` writes them too.
- If the history is emptied while a report reads it, the report goes by the part that it had read.
- A state file that a power cut has damaged starts again from calm. A damaged file in tries/ gives its
  comment a fresh start, and a damaged outage.json counts as no outage.
