// What workers share about the checker being down, in outage.json, and the right to make a trial.
import io
import json { Json }
import ./held_log { Hold }
import ./history { OutageEnded }
import ./pause { Clocks, Pause }
import ./settings { Settings }
import ./spool { Spool }
import ./state { Lock }

const outage_file = "outage.json"
const trial_file = "trial"

pub data Outage {
  number: Size,  // It tells this outage from those before it.
  began: Moment,
  pause: Pause,  // its latest, after which a trial is due
  // Trials go through the comments in rounds, or the oldest could take every trial. This is the
  // latest round, and a comment that gets 75 has had its turn in it.
  round: Size,
}

pub data Health {
  outage: Outage? = none,
  outages: Size = 0,
  resumes: Size = 0,  // Adding one ends every rest at once.
}

pub Health is Json { is_saved = true }

// After a check has had 75. `trial_of` is the outage whose trial that was, if any, and `round` is
// the one in which its comment last had 75 in this outage, or else 0.
pub fn Health.after_down(
  self,
  trial_of: Size?,
  round: Size,
  now: Clocks,
  rules: Settings,
) -> Health {
  // No check starts for a pause, unless this one was already running when the outage began.
  claim result.outage is some(outage) and match @outage {
    none => outage.pause == Pause.after(none, now, rules)
    some(current) if current.number == trial_of =>
      outage.pause == Pause.after(current.pause, now, rules) and outage.began == current.began
    some(current) => outage.pause == current.pause and outage.began == current.began
  }

  // The comment goes behind those of its old round, and ahead of none.
  claim result.outage is some(outage)
    and outage.round > round
    and outage.round >= (@outage?.round else 0)

  var outage = @outage else Outage {
    number: @outages + 1,
    began: now.date,
    pause: Pause.after(none, now, rules),
    round: 0,
  }

  if @outage is not none and outage.number == trial_of {
    outage.pause = Pause.after(outage.pause, now, rules)
  }

  outage.round = max(outage.round, round + 1)
  Health { ..self, outage, outages: outage.number }
}

// If the file is damaged, the next 75 begins the outage again.
pub fn read_health(folders: Spool) -> Health {
  saved = folders.top.read(outage_file) catch io.Error { reason: :missing, .. } { return Health {} }
  json.decode_saved<Health>(saved) catch _ { Health {} }
}

// It's on the disk when this returns.
pub fn save_health(folders: Spool, _lock: Lock, latest: Health) {
  claim never uses files except [io.Folder.save]
  claim before io.Folder.save(_, name) { name == "outage.json" }

  folders.top.save(outage_file, "{json.encode(latest)}\n")
}

pub fn end(folders: Spool, lock: Lock, health: Health) {
  if health.outage is some(ended) {
    history.record(folders, [:outage_ended(OutageEnded { at: Clock.now(), began: ended.began })])
  }

  save_health(folders, lock, Health { ..health, outage: none })
}

// The right to make a trial check in the outage with this number. It's an flock, so another trial
// is due as soon as its worker dies.
pub type Trial { pub readonly outage: Size, _file: io.File, _log: Hold }

// Returns none if another trial is running.
pub fn begin_trial(folders: Spool, _lock: Lock, number: Size) -> Trial? {
  claim never uses files except [io.Folder.open_to_write, io.File.lock]
  claim before io.Folder.open_to_write(_, name) { name == "trial" }
  claim if succeeds and result is not none {
    any io.Folder.open_to_write returned opened {
      any io.File.lock(file, _, is_shared) returned _ { file.name == opened.name and not is_shared }
    }
  }

  file = folders.top.open_to_write(trial_file, durable: false)
  file.lock(0s) catch io.Error { reason: :busy, .. } { return none }
  Trial { outage: number, _file: file, _log: Hold() }
}

// Ends the outage, since the checker has answered its trial. After `resume`, there may be another
// outage, in which this trial has no say.
pub fn end_by_trial(folders: Spool, trial: Trial) {
  lock = state.lock(folders)
  health = read_health(folders)
  if health.outage?.number != trial.outage { return }
  Log.line("the checker is up again")
  end(folders, lock, health)
}
