// The check of one claimed comment, and what each verdict does with that comment.
import tasks
import ./checker { Checker, Verdict }
import ./claims { Claim }
import ./edits { Edits }
import ./history { Checked }
import ./moves
import ./outage { Trial }
import ./pause { Clocks }
import ./reasons { Cause }
import ./settings { Settings }
import ./spool { Found, Place, Spool }
import ./state { Lock }
import ./tries { Tries }

pub data Job {
  id: Text,
  held: Claim,
  found: Found,
  waited: Duration,
  cause: Cause,
  record: Tries?,
  rules: Settings,
  trial: Trial? = none,  // held if this check is an outage's trial
}

// Checks the comment, and moves it on even if the task is canceled or the checker can't be started.
pub fn Job.run(take self, folders: Spool, program: Checker, edit edits: Edits) -> Verdict {
  verdict = program.check(@id, @found.bytes) catch e {
    unstarted = Verdict.interrupted("the checker couldn't be started")
    tasks.uncanceled(forever, () => @finish(folders, unstarted, edit edits))
    fail e
  }

  tasks.uncanceled(forever, () => @finish(folders, verdict, edit edits))
  verdict
}

// Every trial is given up here. That comes before its comment moves, which wakes the other workers.
fn Job.finish(edit self, folders: Spool, verdict: Verdict, edit edits: Edits) {
  // However long the checker is down, that only sends a comment to catch-up.
  claim if verdict == :down { claims.settle never called }

  // Only a failed check uses a try, and it only sets its comment aside if that was the last.
  spec used = (old self).record?.used else 0
  spec allowed = (old self).rules.tries
  claim before tries.save(_, _, _, latest) {
    if verdict is :failed(_) { latest.used == used + 1 } else { latest.used == used }
  }

  claim if verdict is :failed(_) and used + 1 < allowed { claims.settle never called }
  claim before moves.rename(_, _, _, to) {
    if to == "set-aside" {
      verdict == :passed or (verdict is :failed(_) and used + 1 >= allowed)
    }
  }

  match verdict {
    :passed | :rejected | :failed(_) => {
      if @trial.take() is some(trial) { outage.end_by_trial(folders, trial) }
      if verdict is :failed(reason) {
        @use_a_try(folders, reason)
      } else if verdict == :passed {
        @pass(folders, edit edits)
      } else {
        @reject(folders)
      }
    }
    :down => {
      // The lock comes first, or another trial could begin before the next pause is saved.
      lock = state.lock(folders)
      trial_of = @trial.take()?.outage
      @ride_out(folders, lock, trial_of)
    }
    :interrupted(reason) => {
      @trial = none
      @end_without_verdict(folders, reason)
    }
  }
}

fn Job.pass(self, folders: Spool, edit edits: Edits) {
  @record_check(folders)
  match release(folders, @held, @id, @found) {
    :released => {}
    :parent_gone => @end_without_verdict(folders, "its parent was taken out of released/")
    :changed => if edits.allow_another(@id) {
      @end_without_verdict(folders, "it changed during its check")
    } else {
      @set_aside(folders, "it kept changing during its checks")
    }
  }
}

pub type Release = released | parent_gone | changed

// Moves nothing unless the comment's parent is released, and it's still what the checker passed.
pub fn release(folders: Spool, held: Claim, id: Str, passed: Found) -> Release {
  claim before claims.settle {
    last Spool.read(_, :checking, id, _) returned :found(latest) and latest.bytes == passed.bytes
  }

  if passed.comment.parent is some(parent) {
    if not folders.has(:released, parent) { return :parent_gone }

    // The parent's worker may have died before its sync. A power cut mustn't keep only the reply.
    folders.top.sync(Place.released.folder)
  }

  // A sender that opened the file in the inbox can still write to it.
  match folders.read(:checking, id, passed.bytes.size) {
    :found(latest) if latest.bytes == passed.bytes => claims.settle(folders, held, id, :released)
    :found(_) | :unreadable(_) => return :changed
    :missing => fail folders.top.error(Place.checking.file(id), :missing)
  }

  :released
}

fn Job.reject(self, folders: Spool) {
  @record_check(folders)
  claims.settle(folders, @held, @id, :rejected)
}

fn Job.record_check(self, folders: Spool) {
  checked = Checked {
    at: Clock.now(),
    id: @id,
    article: @found.comment.article,
    arrived: @found.arrived,
    waited_ms: @waited,
    cause: @cause,
  }

  history.record(folders, [:checked(checked)])
}

fn Job.use_a_try(self, folders: Spool, reason: Str) {
  used = tries.used_after_failure(@record)
  if used >= @rules.tries {
    return @set_aside(folders, if used > 1 { "{reason} ({used} tries)" } else { "{reason}" })
  }

  lock = state.lock(folders)
  latest = Tries.after_failure(@record, outage.read_health(folders), Clocks.now(), @rules)
  @rest(folders, lock, latest, reason)
}

// Begins an outage or carries one on, and rests the comment. `trial_of` is the outage whose trial
// this check was, if any.
fn Job.ride_out(self, folders: Spool, lock: Lock, trial_of: Size?) {
  now = Clocks.now()
  earlier = outage.read_health(folders)
  round = @record?.round_in(earlier) else 0
  health = earlier.after_down(trial_of, round, now, @rules)
  outage.save_health(folders, lock, health)
  @rest(folders, lock, Tries.after_down(@record, health, now, @rules), "the checker is down")
}

fn Job.rest(self, folders: Spool, lock: Lock, latest: Tries, reason: Str) {
  Log.line("{@id} rests for {latest.rest.length}: {reason}")
  history.record(folders, [history.rested(@id, reason)])
  @restore_arrival(folders)
  claims.rest(folders, lock, @held, @id, latest)
}

fn Job.set_aside(self, folders: Spool, reason: Str) {
  Log.line("{@id} is set aside: {reason}")
  history.record(folders, [history.set_aside(@id, reason)])
  @restore_arrival(folders)
  claims.settle(folders, @held, @id, :set_aside)
}

// This check doesn't count, so the comment uses no try and keeps its place in catch-up.
fn Job.end_without_verdict(self, folders: Spool, reason: Str) {
  @restore_arrival(folders)
  claims.put_back(folders, state.lock(folders), @id, reason)
}

// A checker that writes to the file renews its date.
fn Job.restore_arrival(self, folders: Spool) {
  moves.keep_arrival(folders, :checking, @id, @found.arrived)
}
