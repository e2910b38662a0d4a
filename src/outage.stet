// What workers share about the checker being down.
import json { Json }
import ./pause { Clocks, Pause }
import ./settings { Settings }

pub data Outage {
  number: Size,  // It tells this outage from those before it.
  began: Moment,
  pause: Pause,  // its latest, after which a trial is due
  // Trials go through the comments in rounds, or the oldest could take every trial. This is the
  // latest round, and a comment that gets 75 has had its turn in it.
  round: Size,
}

pub data Health {
  outage: Outage? = none,
  outages: Size = 0,
  resumes: Size = 0,  // Adding one ends every rest at once.
}

pub Health is Json { is_saved = true }

// After a check has had 75. `trial_of` is the outage whose trial that was, if any, and `round` is
// the one in which its comment last had 75 in this outage, or else 0.
pub fn Health.after_down(
  self,
  trial_of: Size?,
  round: Size,
  now: Clocks,
  rules: Settings,
) -> Health {
  // No check starts for a pause, unless this one was already running when the outage began.
  claim result.outage is some(outage) and match @outage {
    none => outage.pause == Pause.after(none, now, rules)
    some(current) if current.number == trial_of =>
      outage.pause == Pause.after(current.pause, now, rules) and outage.began == current.began
    some(current) => outage.pause == current.pause and outage.began == current.began
  }

  // The comment goes behind those of its old round, and ahead of none.
  claim result.outage is some(outage)
    and outage.round > round
    and outage.round >= (@outage?.round else 0)

  var outage = @outage else Outage {
    number: @outages + 1,
    began: now.date,
    pause: Pause.after(none, now, rules),
    round: 0,
  }

  if @outage is not none and outage.number == trial_of {
    outage.pause = Pause.after(outage.pause, now, rules)
  }

  outage.round = max(outage.round, round + 1)
  Health { ..self, outage, outages: outage.number }
}
