// A worker takes a short turn under the lock to claim a comment, and checks it with the lock
// released.
import io
import tasks
import ./attendance
import ./changes { Feed }
import ./checker { Checker, Verdict }
import ./claims { Claim }
import ./edits { Edits }
import ./history { Cause, Checked, ModeChanged }
import ./moves
import ./outage { Health, Trial }
import ./pause { Clocks }
import ./schedule { Pick, Schedule }
import ./settings { Settings }
import ./spool { Found, Spool }
import ./state { Lock }
import ./survey { Survey }
import ./tries { Tries }

// An idle worker still takes turns, to see that calm has lasted and that nobody has died.
const idle_turn = 1s

type Worker {
  folders: Spool,
  feed: Feed,
  waiting: Survey,
  edits: Edits = Edits(),
  trial: Trial? = none,  // held while this worker's check is a trial
}

data Job {
  id: Text,
  held: Claim,
  found: Found,
  waited: Duration,
  cause: Cause,
  record: Tries?,
  rules: Settings,
}

// The claim on releases in main.stet relies on this.
spec fn was_read(job: Job) -> Bool {
  any Spool.read(_, place, name, _) returned contents {
    place == :checking and name == job.id and contents is :found(found) and found == job.found
  }
}

// Whether a check may start.
type Gate = open | trial(Trial) | shut(wait: Duration)

type Next =
  | check(Job)
  | try_again           // The comment that was picked had changed.
  | wait(Duration)      // More may become ready with no new arrival.
  | shut_out(Duration)  // An outage keeps the worker from a waiting comment.
  | idle

// With `until_idle`, a worker doesn't wait for an outage to end.
pub data CheckerDown {}

// Works until the task is canceled, or with `until_idle`, until there's nothing to do.
pub fn run(path: Path, program: Checker, until_idle: Bool) {
  folders = Spool.open(path)
  feed = Feed.start(path)
  waiting = tasks.uncanceled(forever, () => Survey.of(folders))
  _attendance = attendance.join(folders) else return
  var worker = Worker { folders, feed, waiting }, gives_up = false
  while not gives_up and not tasks.is_canceled() {
    next = worker.wait_for_turn() else break
    match take next {
      :check(job) => gives_up = worker.check(job, program) == :down and until_idle
      :try_again => {}
      :idle if until_idle => break
      :idle => worker.feed.wait(idle_turn)
      :shut_out(_) if until_idle => gives_up = true
      :wait(time) | :shut_out(time) => worker.feed.wait(time)
    }
  }

  attendance.record_stop(worker.folders)
  if gives_up { fail CheckerDown {} }
}

// Returns none if the task is canceled first. A turn that has begun is always finished.
fn Worker.wait_for_turn(edit self) -> Next? {
  lock = state.lock(@folders) catch io.Error { reason: :canceled, .. } { return none }
  tasks.uncanceled(forever, () => @take_turn(lock))
}

fn Worker.take_turn(edit self, lock: Lock) -> Next {
  // These tie a worker to what fairness.stet and gauge.stet prove of a run of turns. It takes one
  // turn, from the schedule that was saved and by the spool's own settings.
  claim Schedule.take_turn.calls.size <= 1
  claim before Schedule.take_turn(first, _, _, _, given) {
    (last Lock.schedule returned loaded and first == loaded)
      and last Spool.settings returned chosen
      and given == chosen
  }

  // It saves what that turn left, with a refund if the pick couldn't be claimed.
  claim if succeeds {
    any Schedule.take_turn(left) returned taken {
      any Lock.schedule returned loaded {
        last Lock.save(_, latest) returned _
          and latest
            == if taken.pick is none or result is :check(_) { left } else { left.refunded(loaded) }
      }
    }
  }

  // That's on the disk before the pick is checked.
  claim if succeeds and result is :check(_) {
    after Lock.save returned _ { state.is_synced(lock) }
  }

  // The job is the comment that was picked.
  claim if succeeds and result is :check(job) {
    last Schedule.take_turn returned taken and taken.pick?.ticket.id == job.id
  }

  // A turn releases nothing, and its job has what was read from the claimed file.
  claim before io.Folder.rename_new(_, _, to, _, _) {
    every id: Text { to != "released/{id}" }
  }

  claim if succeeds and result is :check(job) { was_read(job) }

  // In an outage, a check is a trial. The pause is over, and the worker has the lock on trials.
  claim if succeeds and result is :check(_) {
    last outage.read_health returned latest
      and if latest.outage is some(current) {
        @trial is not none
          and outage.begin_trial returned some(_)
          and any Clocks.now returned time { current.pause.left(time) == 0s }
      }
  }

  rules = @folders.settings()
  others_are_checking = claims.recover_abandoned(@folders, lock)
  changed = @feed.collect(lock)
  @edits.forget_settled(@folders, changed)
  health = outage.read_health(@folders)
  @waiting.line.follow(health)
  @waiting.update(@folders, lock, changed, rules)

  saved = lock.schedule()
  var shared = copy saved
  now = Clocks.now()
  @waiting.line.wake(now.uptime)
  gate = @gate(lock, health, now)
  may_pick = gate is not :shut(_)
  behind = @waiting.line.behind_front()
  arrival = @waiting.latest_arrival.take()
  turn = shared.take_turn(
    edit @waiting.line.front(),
    now.date,
    now.uptime,
    rules,
    may_pick,
    behind,
    arrival,
  )
  if shared.gauge.mode != saved.gauge.mode {
    Log.line("the spool is now {shared.gauge.mode}")
    history.record(@folders, [:mode_changed(ModeChanged { at: now.date, mode: shared.gauge.mode })])
  }

  _ = moves.move_all(@folders, lock, turn.stale, :inbox, :catch_up)
  next: Next = match turn.pick {
    some(pick) => if @claim(lock, pick, rules) is some(job) { :check(job) } else { :try_again }
    none => @without_pick(gate, others_are_checking, now)
  }

  if next is :check(_) and take gate is :trial(trial) { @trial = trial }

  // This comes last, so that catch-up is never charged for a comment that wasn't claimed.
  if next is :try_again { shared = shared.refunded(saved) }
  lock.save(shared)
  if next is :check(_) { lock.sync() }
  next
}

fn Worker.gate(self, lock: Lock, health: Health, now: Clocks) -> Gate {
  current = health.outage else return :open
  left = current.pause.left(now)
  if left > 0s { return :shut(min(left, idle_turn)) }
  trial = outage.begin_trial(@folders, lock, current.number) else return :shut(idle_turn)
  :trial(trial)
}

fn Worker.without_pick(self, gate: Gate, others_are_checking: Bool, now: Clocks) -> Next {
  if gate is :shut(time) and not @waiting.line.is_empty() { return :shut_out(time) }
  if @waiting.line.next_waking() is some(until) { return :wait(min(until - now.uptime, idle_turn)) }
  if others_are_checking or not @waiting.arriving.is_empty() { :wait(idle_turn) } else { :idle }
}

// Returns none if the comment turns out not to be ready after all.
fn Worker.claim(edit self, lock: Lock, pick: Pick, rules: Settings) -> Job? {
  claim if succeeds and result is some(claimed) {
    claimed.id == pick.ticket.id and was_read(claimed)
  }

  id = pick.ticket.id
  if survey.set_aside_if_repeat(@folders, lock, pick.ticket) { return none }

  // While events were lost, another worker may have checked it and sent it back.
  record = survey.tries_of(@folders, pick.ticket)
  now = Clocks.now()
  if not @waiting.line.may_go(record, now) {
    @waiting.line.put(pick.ticket, record, now)
    return none
  }

  if not claims.move_in(@folders, lock, id, pick.ticket.lane.place) { return none }
  job = @prepare(lock, pick, record, rules)

  // If its sender still has a lock on it, it stays until that ends. Put back now, it would be
  // picked again at once, ahead of everything else.
  if job is none and not claims.is_held(@folders, lock, id) {
    claims.put_back(@folders, lock, id, "it changed as it was claimed")
  }

  job
}

// A sender can replace a file until it has left the inbox, so this reads it again.
fn Worker.prepare(self, lock: Lock, pick: Pick, record: Tries?, rules: Settings) -> Job? {
  id = pick.ticket.id
  :found(found) = @folders.read(:checking, id, rules.max_bytes) else return none
  var for_parent = 0s
  if found.comment.parent is some(parent) {
    for_parent = (try @folders.released_at(parent)) - pick.ticket.arrived
  }

  cause = record.map(history.cause_of_rest)
    else history.cause_of_wait(for_parent > pick.waited / 2, pick.ticket.lane, pick.mode)
  Job {
    id,
    held: try claims.hold(@folders, lock, id),
    found,
    waited: pick.waited,
    cause,
    record,
    rules,
  }
}

fn Worker.check(edit self, take job: Job, program: Checker) -> Verdict {
  verdict = program.check(job.id, job.found.bytes) catch e {
    @trial = none
    tasks.uncanceled(forever, () => @put_back(job, "the checker couldn't be started"))
    fail e
  }

  tasks.uncanceled(forever, () => @finish(job, verdict))
  verdict
}

fn Worker.finish(edit self, job: Job, verdict: Verdict) {
  // However long the checker is down, that only sends a comment to catch-up.
  claim if verdict == :down { claims.settle never called }

  // Only a failed check uses a try, and it only sets its comment aside if that was the last.
  spec used = job.record?.used else 0
  claim before tries.save(_, _, _, latest) {
    if verdict is :failed(_) { latest.used == used + 1 } else { latest.used == used }
  }

  claim if verdict is :failed(_) and used + 1 < job.rules.tries { claims.settle never called }
  claim before moves.rename(_, _, _, to) {
    if to == "set-aside" {
      verdict == :passed or (verdict is :failed(_) and used + 1 >= job.rules.tries)
    }
  }

  // A trial is given up before its comment moves, since that wakes the other workers.
  match verdict {
    :passed | :rejected | :failed(_) => if @trial.take() is some(trial) { @end_outage(trial) }
    :interrupted => @trial = none
    :down => {}
  }

  checked = history.Entry.checked(Checked {
    at: Clock.now(),
    id: job.id,
    article: job.found.comment.article,
    arrived: job.found.arrived,
    waited_ms: job.waited,
    cause: job.cause,
  })

  match verdict {
    :passed => {
      history.record(@folders, [checked])
      match @folders.release(job.held, job.id, job.found) {
        :released => {}
        :parent_gone => @put_back(job, "its parent was taken out of released/")
        :changed => {
          if @edits.allow_another(job.id) {
            @put_back(job, "it changed during its check")
          } else {
            @set_aside(job, "it kept changing during its checks")
          }
        }
      }
    }
    :rejected => {
      history.record(@folders, [checked])
      claims.settle(@folders, job.held, job.id, :rejected)
    }
    :failed(reason) => @use_a_try(job, reason)
    :down => @ride_out(job)
    :interrupted => @put_back(job, "its worker was stopped")
  }
}

// After `resume`, there may be another outage, in which this trial has no say.
fn Worker.end_outage(self, trial: Trial) {
  lock = state.lock(@folders)
  health = outage.read_health(@folders)
  if health.outage?.number != trial.outage { return }
  Log.line("the checker is up again")
  outage.end(@folders, lock, health)
}

fn Worker.ride_out(edit self, job: Job) {
  lock = state.lock(@folders)
  now = Clocks.now()
  earlier = outage.read_health(@folders)
  round = job.record?.round_in(earlier) else 0
  health = earlier.after_down(@trial.take()?.outage, round, now, job.rules)
  outage.save_health(@folders, lock, health)
  @rest(lock, job, Tries.after_down(job.record, health, now, job.rules), "the checker is down")
}

fn Worker.use_a_try(self, job: Job, reason: Str) {
  used = tries.used_after_failure(job.record)
  if used >= job.rules.tries {
    return @set_aside(job, if used > 1 { "{reason} ({used} tries)" } else { "{reason}" })
  }

  lock = state.lock(@folders)
  latest = Tries.after_failure(job.record, outage.read_health(@folders), Clocks.now(), job.rules)
  @rest(lock, job, latest, reason)
}

fn Worker.rest(self, lock: Lock, job: Job, latest: Tries, reason: Str) {
  Log.line("{job.id} rests for {latest.rest.length}: {reason}")
  history.record(@folders, [history.rested(job.id, reason)])
  @restore_arrival(job)
  claims.rest(@folders, lock, job.held, job.id, latest)
}

fn Worker.set_aside(self, job: Job, reason: Str) {
  Log.line("{job.id} is set aside: {reason}")
  history.record(@folders, [history.set_aside(job.id, reason)])
  @restore_arrival(job)
  claims.settle(@folders, job.held, job.id, :set_aside)
}

fn Worker.put_back(self, job: Job, reason: Str) {
  @restore_arrival(job)
  claims.put_back(@folders, state.lock(@folders), job.id, reason)
}

// A checker that writes to the file renews its date.
fn Worker.restore_arrival(self, job: Job) {
  moves.keep_arrival(@folders, :checking, job.id, job.found.arrived)
}
