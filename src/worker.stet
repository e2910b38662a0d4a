// A worker takes a short turn under the lock to claim a comment, and checks it with the lock
// released.
import io
import tasks
import ./changes { Changes, Feed }
import ./checker { Checker, Verdict }
import ./history { Cause, Checked, ModeChanged, Started, Stopped }
import ./pause { Clocks }
import ./schedule { Pick, Schedule }
import ./spool { Claim, Found, Lock, Spool }
import ./survey { Survey }

// An idle worker still takes turns, to see that calm has lasted and that nobody has died.
const idle_turn = 1s

// A comment is set aside once a worker has passed it and found it changed this many times.
const max_edits = 3

type Worker {
  folders: Spool,
  feed: Feed,
  waiting: Survey,
  edits: Map<Text, Int> = Map(),  // how often this worker has found that of each comment, by ID
}

data Job { id: Text, held: Claim, found: Found, waited: Duration, cause: Cause }

type Next =
  | check(Job)
  | try_again  // The comment that was picked had changed.
  | wait       // More may become ready with no new arrival.
  | idle

// Works until the task is canceled, or with `until_idle`, until there's nothing to do.
pub fn run(path: Path, program: Checker, until_idle: Bool) {
  folders = Spool.open(path)
  feed = Feed.start(path)
  waiting = tasks.uncanceled(forever, () => Survey.of(folders))
  _attendance = join(folders) else return
  var worker = Worker { folders, feed, waiting }
  while not tasks.is_canceled() {
    next = worker.wait_for_turn() else break
    match take next {
      :check(job) => worker.check(job, program)
      :try_again => {}
      :idle if until_idle => break
      :idle | :wait => worker.feed.wait(idle_turn)
    }
  }

  tasks.uncanceled(forever, () => worker.folders.record([
    :worker_stopped(Stopped { at: Clock.now() }),
  ]))
}

// Lets reports know that this worker is running. Returns none if the task is canceled first.
fn join(folders: Spool) -> io.Lock? {
  lock = folders.lock() catch io.Error { reason: :canceled, .. } { return none }
  tasks.uncanceled(forever, () => {
    is_alone = not folders.has_worker(lock)
    folders.record([:worker_started(Started { at: Clock.now(), is_alone })])
    folders.attend(lock)
  })
}

// Returns none if the task is canceled first. A turn that has begun is always finished.
fn Worker.wait_for_turn(edit self) -> Next? {
  lock = @folders.lock() catch io.Error { reason: :canceled, .. } { return none }
  tasks.uncanceled(forever, () => @take_turn(lock))
}

fn Worker.take_turn(edit self, lock: Lock) -> Next {
  // These tie a worker to what fairness.stet and gauge.stet prove of a run of turns. It takes one
  // turn, from the schedule that was saved and by the spool's own settings.
  claim Schedule.take_turn.calls.size <= 1
  claim before Schedule.take_turn(first, _, _, _, given) {
    (last Lock.schedule returned loaded and first == loaded)
      and last Spool.settings returned chosen
      and given == chosen
  }

  // It saves what that turn left, with a refund if the pick couldn't be claimed.
  claim if succeeds {
    any Schedule.take_turn(left) returned taken {
      any Lock.schedule returned loaded {
        last Lock.save(_, latest) returned _
          and latest
            == if taken.pick is none or result is :check(_) { left } else { left.refunded(loaded) }
      }
    }
  }

  // That's on the disk before the pick is checked.
  claim if succeeds and result is :check(_) {
    after Lock.save returned _ { spool.is_state_synced(lock) }
  }

  // The job is the comment that was picked.
  claim if succeeds and result is :check(job) {
    last Schedule.take_turn returned taken and taken.pick?.ticket.id == job.id
  }

  rules = @folders.settings()
  others_are_checking = @recover_abandoned(lock)
  changed = @feed.collect(lock)
  @forget_edits(changed)
  @waiting.update(@folders, lock, changed, rules)

  saved = lock.schedule()
  var shared = copy saved
  now = Clocks.now()
  turn = shared.take_turn(edit @waiting.ready, now.date, now.uptime, rules)
  if shared.gauge.mode != saved.gauge.mode {
    Log.line("the spool is now {shared.gauge.mode}")
    @folders.record([:mode_changed(ModeChanged { at: now.date, mode: shared.gauge.mode })])
  }

  _ = @folders.move_all(lock, turn.stale, :inbox, :catch_up)
  next: Next = match turn.pick {
    some(pick) => if @claim(lock, pick, rules.max_bytes) is some(job) {
      :check(job)
    } else {
      :try_again
    }
    none => if others_are_checking or not @waiting.arriving.is_empty() { :wait } else { :idle }
  }

  // This comes last, so that catch-up is never charged for a comment that wasn't claimed.
  if next is :try_again { shared = shared.refunded(saved) }
  lock.save(shared)
  if next is :check(_) { lock.sync() }
  next
}

// A count ends with any worker's verdict, so a comment that's retried starts again.
fn Worker.forget_edits(edit self, changed: Changes) {
  for id in changed.ids {
    if not @edits.has(id) { continue }
    is_unsettled = @folders.has(:catch_up, id) or @folders.has(:checking, id)
    if changed.set_aside.has(id) or not is_unsettled { _ = @edits.swap_remove(id) }
  }
}

// Puts back the comments of workers that have died. Returns whether any is still being checked.
fn Worker.recover_abandoned(self, lock: Lock) -> Bool {
  var is_any_held = false
  for id in @folders.ids(:checking) {
    if @folders.is_claimed(lock, id) {
      is_any_held = true
    } else {
      @unclaim(lock, id, "whoever held it has gone")
    }
  }

  is_any_held
}

// Returns none if the comment turns out not to be ready after all.
fn Worker.claim(self, lock: Lock, pick: Pick, max_bytes: Size) -> Job? {
  claim if succeeds and result is some(claimed) { claimed.id == pick.ticket.id }

  id = pick.ticket.id
  if survey.set_aside_if_repeat(@folders, lock, pick.ticket) { return none }
  if not @folders.move(lock, id, pick.ticket.lane.place, :checking) { return none }
  job = @prepare(lock, pick, max_bytes)

  // If its sender still has a lock on it, it stays until that ends. Put back now, it would be
  // picked again at once, ahead of everything else.
  if job is none and not @folders.is_claimed(lock, id) {
    @unclaim(lock, id, "it changed as it was claimed")
  }

  job
}

// A sender can replace a file until it has left the inbox, so this reads it again.
fn Worker.prepare(self, lock: Lock, pick: Pick, max_bytes: Size) -> Job? {
  id = pick.ticket.id
  :found(found) = @folders.read(:checking, id, max_bytes) else return none
  var for_parent = 0s
  if found.comment.parent is some(parent) {
    for_parent = (try @folders.released_at(parent)) - pick.ticket.arrived
  }

  cause = history.cause_of_wait(for_parent > pick.waited / 2, pick.ticket.lane, pick.mode)
  Job { id, held: try @folders.claim(lock, id), found, waited: pick.waited, cause }
}

// It goes to catch-up, since a sender may have used its name in the inbox again.
fn Worker.unclaim(self, lock: Lock, id: Str, reason: Str) {
  Log.line("{id} is put back: {reason}")
  @folders.record([history.put_back(id, reason)])

  // On some disks, a power cut during a move leaves both names.
  if @folders.has(:catch_up, id) { _ = @folders.set_aside_duplicate(lock, id, :catch_up) }
  _ = @folders.move(lock, id, :checking, :catch_up)
}

fn Worker.check(edit self, take job: Job, program: Checker) {
  verdict = program.check(job.id, job.found.bytes) catch e {
    tasks.uncanceled(forever, () => @put_back(job, "the checker couldn't be started"))
    fail e
  }

  tasks.uncanceled(forever, () => @finish(job, verdict))
}

fn Worker.finish(edit self, job: Job, verdict: Verdict) {
  checked = history.Entry.checked(Checked {
    at: Clock.now(),
    id: job.id,
    article: job.found.comment.article,
    arrived: job.found.arrived,
    waited_ms: job.waited,
    cause: job.cause,
  })

  match verdict {
    :passed => {
      @folders.record([checked])
      match @folders.release(job.held, job.id, job.found) {
        :released => {}
        :parent_gone => @put_back(job, "its parent was taken out of released/")
        :changed => {
          @edits.increment(job.id)
          if @edits[job.id] < max_edits {
            @put_back(job, "it changed during its check")
          } else {
            _ = @edits.swap_remove(job.id)
            @set_aside(job, "it kept changing during its checks")
          }
        }
      }
    }
    :rejected => {
      @folders.record([checked])
      @folders.settle(job.held, job.id, :rejected)
    }
    :failed(reason) => @set_aside(job, reason)
    :interrupted => @put_back(job, "its worker was stopped")
  }
}

fn Worker.set_aside(self, job: Job, reason: Str) {
  Log.line("{job.id} is set aside: {reason}")
  @folders.record([history.set_aside(job.id, reason)])
  @restore_arrival(job)
  @folders.settle(job.held, job.id, :set_aside)
}

fn Worker.put_back(self, job: Job, reason: Str) {
  @restore_arrival(job)
  @unclaim(@folders.lock(), job.id, reason)
}

// A checker that writes to the file renews its date.
fn Worker.restore_arrival(self, job: Job) {
  @folders.keep_arrival(:checking, job.id, job.found.arrived)
}
