// The `resume` command.
import ./outage { Health }
import ./pause { Clocks }
import ./spool { Spool }
import ./state
import ./tries

// Ends any outage and every rest. Returns how many rests that was.
pub fn run(folders: Spool) -> Size {
  lock = state.lock(folders)
  health = folders.health()
  woken = tries.count_resting(folders.tries_among(folders.ids(:catch_up)), health, Clocks.now())
  folders.end_outage(lock, Health { ..health, resumes: health.resumes + 1 })
  woken
}
