// Tells a brief burst from a standing backlog.
//
// At every turn, a worker reads the queue that it leaves behind. Waits only grow between turns, so
// if each reading in a row finds a late comment, there was one for the whole time. CoDel tells a
// standing queue of packets in the same way.
import json { Json }
import time
import ./settings { Settings }

pub type Mode = calm | swamped

pub fn earlier_of(one: Moment?, other: Moment?) -> Moment? {
  claim every part in [one, other] {
    if part is some(time) { result is some(earliest) and earliest <= time }
  }

  claim result == one or result == other

  first = one else return other
  min(first, other else first)
}

pub data Reading {
  now: Moment,
  // The interval is timed by this, since setting the date mustn't make a burst look long.
  uptime: Duration,
  oldest: Moment?,  // when the oldest of the comments that are ready to be checked arrived
  // When the latest new comment arrived, if the worker has seen any since its last turn. It needn't
  // be ready, or still waiting.
  arrival: Moment? = none,
}

// An unbroken run of readings that all speak against the mode.
pub data Streak {
  since: time.Milliseconds,              // the uptime at the first of them
  arrivals_for: time.Milliseconds = 0s,  // how long after that the latest new comment arrived
}

// An earlier version saved "first_arrival", which `arrivals_for` has replaced. Naming it here lets
// a state file that still has it be read, and not be taken for damaged.
pub Streak is Json { removed = ["first_arrival"] }

pub data Gauge { mode: Mode = :calm, streak: Streak? = none }
pub Gauge is Json

pub fn Reading.is_late(self, rules: Settings) -> Bool {
  @oldest is some(oldest) and @now - oldest > rules.target
}

// Whether it reports a comment that arrived more than an interval after that uptime.
spec fn has_arrival_after(reading: Reading, since: Duration, rules: Settings) -> Bool {
  reading.arrival is some(arrived)
    and arrived <= reading.now
    and reading.now - arrived < reading.uptime - since - rules.interval
}

pub fn Gauge.after(self, reading: Reading, rules: Settings) -> Gauge {
  // Overload that lasts is recognized, and so is calm that lasts.
  claim if @streak is some(streak) and reading.uptime - streak.since > rules.interval {
    is_overload =
      has_arrival_after(reading, streak.since, rules) or streak.arrivals_for > rules.interval
    if speaks_against(:swamped, reading, rules) {
      result.mode == :calm
    } else if is_overload {
      result.mode == :swamped
    }
  }

  // Until then, a reading that speaks against the mode starts a streak, or keeps the one there is.
  claim if speaks_against(@mode, reading, rules) and result.mode == @mode {
    if @streak is some(streak) and streak.since <= reading.uptime {
      result.streak is some(kept)
        and kept.since == streak.since
        and kept.arrivals_for >= streak.arrivals_for
    } else {
      result.streak?.since == reading.uptime
    }
  }

  wanted: Mode = if reading.is_late(rules) { :swamped } else { :calm }
  if wanted == @mode { return Gauge { mode: @mode } }

  // If the uptime has gone back, the machine has been restarted.
  var streak = if @streak is some(running) and running.since <= reading.uptime {
    running
  } else {
    Streak { since: reading.uptime }
  }

  // A comment seems to come from the future if the date has been set back, and may be of any age.
  elapsed = reading.uptime - streak.since
  if reading.arrival is some(arrived) and arrived <= reading.now {
    streak.arrivals_for = max(streak.arrivals_for, elapsed - (reading.now - arrived))
  }

  has_lasted = elapsed > rules.interval

  // The queue from one short spike can stand for long, but there's no fresh work to turn to.
  is_spike = wanted == :swamped and streak.arrivals_for <= rules.interval
  if has_lasted and not is_spike { Gauge { mode: wanted } } else { Gauge { mode: @mode, streak } }
}

// Calm goes on between turns, even if no worker is running, until a comment becomes late. So a turn
// first takes the reading that was missed at that moment. `found` is the queue before its pick.
pub fn Gauge.after_pause(self, found: Reading, rules: Settings) -> Gauge {
  // It only ends overload, and only if no comment was late for longer than the interval.
  claim result == self
    or (@mode == :swamped
      and result == Gauge { mode: :calm }
      and @streak is some(streak)
      and found.uptime - streak.since > rules.interval
      and if found.oldest is some(oldest) {
        found.uptime - (found.now - oldest - rules.target) - streak.since > rules.interval
      })

  overdue = max(found.now - (found.oldest else found.now) - rules.target, 0s)
  missed = Reading { now: found.now - overdue, uptime: found.uptime - overdue, oldest: none }
  later = @after(missed, rules)
  if @mode == :swamped and later.mode == :calm { later } else { self }
}

// The gauge after these readings, from one that has just entered the mode `first`.
spec fn replay(first: Mode, readings: [Reading], rules: Settings) -> Gauge {
  last = readings.last() else return Gauge { mode: first }
  replay(first, readings[..readings.size - 1], rules).after(last, rules)
}

spec fn speaks_against(mode: Mode, reading: Reading, rules: Settings) -> Bool {
  has_late_comment = reading.oldest is some(oldest) and reading.now - oldest > rules.target
  has_late_comment == (mode == :calm)
}

// Where the gauge's streak began, if it has one.
spec fn streak_start(first: Mode, readings: [Reading], rules: Settings) -> Int {
  last = readings.last() else return 0
  earlier = readings[..readings.size - 1]
  if replay(first, earlier, rules).streak is some(streak) and streak.since <= last.uptime {
    streak_start(first, earlier, rules)
  } else {
    earlier.size
  }
}

proof fn streak_is_unbroken(first: Mode, readings: [Reading], rules: Settings) {
  spec gauge = replay(first, readings, rules)
  spec start = streak_start(first, readings, rules)
  claim if gauge.streak is some(streak) {
    0 <= start < readings.size
      and streak.since == readings[start].uptime
      and (gauge.mode == :swamped or streak.arrivals_for <= rules.interval)
      and every i in start..readings.size { speaks_against(gauge.mode, readings[i], rules) }
  }

  if readings.size > 0 {
    streak_is_unbroken(first, readings[..readings.size - 1], rules)
  }
}

// The mode only changes after every reading, for longer than the interval, has spoken against it.
pub proof fn only_a_lasting_change_counts(
  first: Mode,
  readings: [Reading],
  next: Reading,
  rules: Settings,
) {
  spec gauge = replay(first, readings, rules)
  claim if gauge.after(next, rules).mode != gauge.mode {
    speaks_against(gauge.mode, next, rules) and any start in 0..readings.size {
      next.uptime - readings[start].uptime > rules.interval
        and every i in start..readings.size { speaks_against(gauge.mode, readings[i], rules) }
    }
  }

  // The readings in question are those of the gauge's streak.
  streak_is_unbroken(first, readings, rules)
}

// The spool is only swamped when a run of readings has each found a late comment, and a comment has
// arrived more than an interval after the first of them.
pub proof fn only_an_arrival_swamps(
  first: Mode,
  readings: [Reading],
  next: Reading,
  rules: Settings,
) {
  spec gauge = replay(first, readings, rules)
  claim if gauge.mode == :calm and gauge.after(next, rules).mode == :swamped {
    speaks_against(:calm, next, rules) and any start in 0..readings.size {
      has_arrival_after(next, readings[start].uptime, rules)
        and every i in start..readings.size { speaks_against(:calm, readings[i], rules) }
    }
  }

  // No earlier arrival in the streak was late enough, or it would have swamped the spool then.
  streak_is_unbroken(first, readings, rules)
}

// Then it always is, unless the machine has been restarted meanwhile.
pub proof fn lasting_overload_swamps(
  first: Mode,
  readings: [Reading],
  start: Int,
  next: Reading,
  rules: Settings,
) {
  require 0 <= start < readings.size
  require every i in start..readings.size {
    speaks_against(:calm, readings[i], rules) and readings[i].uptime >= readings[start].uptime
  }

  require speaks_against(:calm, next, rules)
  require has_arrival_after(next, readings[start].uptime, rules)
  claim replay(first, readings, rules).after(next, rules).mode == :swamped

  late_readings_make_a_streak(first, readings, start, rules)
}

proof fn late_readings_make_a_streak(
  first: Mode,
  readings: [Reading],
  start: Int,
  rules: Settings,
) {
  require 0 <= start < readings.size
  require every i in start..readings.size {
    speaks_against(:calm, readings[i], rules) and readings[i].uptime >= readings[start].uptime
  }

  spec gauge = replay(first, readings, rules)
  claim gauge.mode == :swamped
    or (gauge.streak is some(streak) and streak.since <= readings[start].uptime)

  if start < readings.size - 1 {
    late_readings_make_a_streak(first, readings[..readings.size - 1], start, rules)
  }
}

// If no comment is late before the uptime `began`, and none arrives more than an interval after it,
// the spool stays calm, however old the comments are and however long they wait.
pub proof fn a_spike_changes_nothing(readings: [Reading], began: Duration, rules: Settings) {
  require every reading in readings {
    not has_arrival_after(reading, began, rules)
      and (reading.uptime >= began or not speaks_against(:calm, reading, rules))
  }

  claim replay(:calm, readings, rules).mode == :calm

  if readings.size > 0 {
    a_spike_changes_nothing(readings[..readings.size - 1], began, rules)
    streak_is_unbroken(:calm, readings[..readings.size - 1], rules)
  }
}
