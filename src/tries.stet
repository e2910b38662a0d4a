// What workers share about a comment that has rested.
import json { Json }
import ./pause { Clocks, Pause }
import ./settings { Settings }

pub data Tries {
  used: Size,
  rest: Pause,  // its latest, which may be over
}

pub Tries is Json { is_saved = true }

// Counts a failed check, and begins the next rest.
pub fn Tries.after_failure(earlier: Tries?, now: Clocks, rules: Settings) -> Tries {
  Tries { used: used_after_failure(earlier), rest: Pause.after(earlier?.rest, now, rules) }
}

// Begins the next rest, after a check that had 75.
pub fn Tries.after_down(earlier: Tries?, now: Clocks, rules: Settings) -> Tries {
  claim result.used == (earlier?.used else 0)

  Tries { used: earlier?.used else 0, rest: Pause.after(earlier?.rest, now, rules) }
}

pub fn used_after_failure(earlier: Tries?) -> Size { (earlier?.used else 0) + 1 }
