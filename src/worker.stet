// A worker takes a short turn under the lock to claim a comment. It then checks that comment with
// the lock released, as job.stet says.
import io
import tasks
import ./attendance
import ./changes { Feed }
import ./checker { Checker }
import ./claims
import ./edits { Edits }
import ./history { ModeChanged }
import ./job { Job }
import ./moves
import ./outage { Health, Trial }
import ./pause { Clocks }
import ./reasons { Wait }
import ./schedule { Outlook, Pick, Schedule }
import ./settings { Settings }
import ./spool { Spool }
import ./state { Lock }
import ./survey { Survey }
import ./tries { Tries }

// An idle worker still takes turns, to see that calm has lasted and that nobody has died.
const idle_turn = 1s

type Worker { folders: Spool, feed: Feed, waiting: Survey, edits: Edits = Edits() }

// The claim on releases in main.stet relies on this.
spec fn was_read(job: Job) -> Bool {
  any Spool.read(_, place, name, _) returned contents {
    place == :checking and name == job.id and contents is :found(found) and found == job.found
  }
}

// Whether a check may start.
type Gate = open | trial(Trial) | shut(wait: Duration)

type Next =
  | check(Job)
  | try_again           // The comment that was picked had changed.
  | wait(Duration)      // More may become ready with no new arrival.
  | shut_out(Duration)  // An outage keeps the worker from a waiting comment.
  | idle

// With `until_idle`, a worker doesn't wait for an outage to end.
pub data CheckerDown {}

// Works until the task is canceled, or with `until_idle`, until there's nothing to do.
pub fn run(path: Path, program: Checker, until_idle: Bool) {
  folders = Spool.open(path)
  feed = Feed.start(path)
  waiting = tasks.uncanceled(forever, () => Survey.of(folders))
  _attendance = attendance.join(folders) else return
  var worker = Worker { folders, feed, waiting }, gives_up = false
  while not gives_up and not tasks.is_canceled() {
    next = worker.wait_for_turn() else break
    match take next {
      :check(job) =>
        gives_up = job.run(worker.folders, program, edit worker.edits) == :down and until_idle
      :try_again => {}
      :idle if until_idle => break
      :idle => worker.feed.wait(idle_turn)
      :shut_out(_) if until_idle => gives_up = true
      :wait(time) | :shut_out(time) => worker.feed.wait(time)
    }
  }

  attendance.record_stop(worker.folders)
  if gives_up { fail CheckerDown {} }
}

// Returns none if the task is canceled first. A turn that has begun is always finished.
fn Worker.wait_for_turn(edit self) -> Next? {
  lock = state.lock(@folders) catch io.Error { reason: :canceled, .. } { return none }
  tasks.uncanceled(forever, () => @take_turn(lock))
}

fn Worker.take_turn(edit self, lock: Lock) -> Next {
  // These tie a worker to what fairness.stet and gauge.stet prove of a run of turns. It takes one
  // turn, from the schedule that was saved and by the spool's own settings.
  claim Schedule.take_turn.calls.size <= 1
  claim before Schedule.take_turn(first, _, _, given) {
    (last Lock.schedule returned loaded and first == loaded)
      and last Spool.settings returned chosen
      and given == chosen
  }

  // It saves what that turn left, with a refund if the pick couldn't be claimed.
  claim if succeeds {
    any Schedule.take_turn(left) returned taken {
      any Lock.schedule returned loaded {
        last Lock.save(_, latest) returned _
          and latest
            == if taken.pick is none or result is :check(_) { left } else { left.refunded(loaded) }
      }
    }
  }

  // That's on the disk before the pick is checked.
  claim if succeeds and result is :check(_) {
    after Lock.save returned _ { state.is_synced(lock) }
  }

  // The job is the comment that was picked.
  claim if succeeds and result is :check(job) {
    last Schedule.take_turn returned taken and taken.pick?.ticket.id == job.id
  }

  // A turn releases nothing, and its job has what was read from the claimed file.
  claim before io.Folder.rename_new(_, _, to, _, _) {
    every id: Text { to != "released/{id}" }
  }

  claim if succeeds and result is :check(job) { was_read(job) }

  // In an outage, a check is a trial. The pause is over, and the worker has the lock on trials.
  claim if succeeds and result is :check(job) {
    last outage.read_health returned latest
      and if latest.outage is some(current) {
        job.trial is not none
          and outage.begin_trial returned some(_)
          and any Clocks.now returned time { current.pause.left(time) == 0s }
      }
  }

  rules = @folders.settings()
  others_are_checking = claims.recover_abandoned(@folders, lock)
  changed = @feed.collect(lock)
  @edits.forget_settled(@folders, changed)
  health = outage.read_health(@folders)
  @waiting.line.follow(health)
  @waiting.update(@folders, lock, changed, rules)

  saved = lock.schedule()
  var shared = copy saved
  now = Clocks.now()
  @waiting.line.wake(now.uptime)
  gate = @gate(lock, health, now)
  outlook = Outlook {
    now,
    may_pick: gate is not :shut(_),
    first_passed_over: @waiting.line.behind_front(),
    latest_arrival: @waiting.take_latest_arrival(),
  }

  turn = shared.take_turn(edit @waiting.line.front(), outlook, rules)
  if shared.gauge.mode != saved.gauge.mode {
    Log.line("the spool is now {shared.gauge.mode}")
    history.record(@folders, [:mode_changed(ModeChanged { at: now.date, mode: shared.gauge.mode })])
  }

  _ = moves.move_all(@folders, lock, turn.stale, :inbox, :catch_up)
  var next: Next = match turn.pick {
    some(pick) => if @claim(lock, pick, rules) is some(job) { :check(job) } else { :try_again }
    none => @without_pick(gate, others_are_checking, now)
  }

  if edit next is :check(job) and take gate is :trial(trial) { job.trial = trial }

  // This comes last, so that catch-up is never charged for a comment that wasn't claimed.
  if next is :try_again { shared = shared.refunded(saved) }
  lock.save(shared)
  if next is :check(_) { lock.sync() }
  next
}

fn Worker.gate(self, lock: Lock, health: Health, now: Clocks) -> Gate {
  current = health.outage else return :open
  left = current.pause.left(now)
  if left > 0s { return :shut(min(left, idle_turn)) }
  trial = outage.begin_trial(@folders, lock, current.number) else return :shut(idle_turn)
  :trial(trial)
}

fn Worker.without_pick(self, gate: Gate, others_are_checking: Bool, now: Clocks) -> Next {
  if gate is :shut(time) and not @waiting.line.is_empty() { return :shut_out(time) }
  if @waiting.line.next_waking() is some(until) { return :wait(min(until - now.uptime, idle_turn)) }
  if others_are_checking or not @waiting.arriving.is_empty() { :wait(idle_turn) } else { :idle }
}

// Returns none if the comment turns out not to be ready after all.
fn Worker.claim(edit self, lock: Lock, pick: Pick, rules: Settings) -> Job? {
  claim if succeeds and result is some(claimed) {
    claimed.id == pick.ticket.id and was_read(claimed)
  }

  id = pick.ticket.id
  if survey.set_aside_if_repeat(@folders, lock, pick.ticket) { return none }

  // While events were lost, another worker may have checked it and sent it back.
  record = survey.tries_of(@folders, pick.ticket)
  now = Clocks.now()
  if not @waiting.line.may_go(record, now) {
    @waiting.line.put(pick.ticket, record, now)
    return none
  }

  if not claims.move_in(@folders, lock, id, pick.ticket.lane.place) { return none }
  job = @prepare(lock, pick, record, rules)

  // If its sender still has a lock on it, it stays until that ends. Put back now, it would be
  // picked again at once, ahead of everything else.
  if job is none and not claims.is_held(@folders, lock, id) {
    claims.put_back(@folders, lock, id, "it changed as it was claimed")
  }

  job
}

// A sender can replace a file until it has left the inbox, so this reads it again.
fn Worker.prepare(self, lock: Lock, pick: Pick, record: Tries?, rules: Settings) -> Job? {
  id = pick.ticket.id
  :found(found) = @folders.read(:checking, id, rules.max_bytes) else return none
  var for_parent = 0s
  if found.comment.parent is some(parent) {
    for_parent = (try @folders.released_at(parent)) - pick.ticket.arrived
  }

  is_mostly_for_parent = for_parent > pick.waited / 2
  cause = Wait { record, is_mostly_for_parent, lane: pick.ticket.lane, mode: pick.mode }.cause()
  Job {
    id,
    held: try claims.hold(@folders, lock, id),
    found,
    waited: pick.waited,
    cause,
    record,
    rules,
  }
}
