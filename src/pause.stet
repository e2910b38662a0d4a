// How long a comment rests, or an outage keeps checks from starting.
import json { Json }
import time
import unix { Process }
import ./settings { Settings }

// Every process on the machine reads the same two.
pub data Clocks { date: Moment, uptime: time.Milliseconds }

pub fn Clocks.now() -> Clocks {
  Clocks { date: Clock.now(), uptime: 1us * (Process.read_clock(:since_boot) / 1000) }
}

pub data Pause {
  began: Clocks,
  length: time.Milliseconds,
  earlier: Size,  // how many came before it
}

pub Pause is Json

// The pause that follows `previous`, or else the first.
pub fn Pause.after(previous: Pause?, now: Clocks, rules: Settings) -> Pause {
  claim result.began == now and 1ms <= result.length <= rules.max_pause
  claim if previous is none { result.length == min(rules.pause, rules.max_pause) }

  earlier = if previous is some(last) { last.earlier + 1 } else { 0 }
  var length: Duration = rules.pause
  for _ in 0..earlier {
    if length >= rules.max_pause { break }
    length = length * 2
  }

  Pause { began: now, length: min(length, rules.max_pause), earlier }
}

// The date may be set back, and the uptime begins again with the machine. Either only hides time
// that has passed, so this goes by the one that shows more.
pub fn Pause.left(self, now: Clocks) -> Duration {
  // Whatever the date says, it's over once the machine has run for its length.
  claim if now.uptime >= @began.uptime and now.uptime - @began.uptime >= @length { result == 0s }

  has_restarted = now.uptime < @began.uptime
  by_uptime = if has_restarted { now.uptime } else { now.uptime - @began.uptime }
  max(@length - max(by_uptime, now.date - @began.date), 0s)
}
