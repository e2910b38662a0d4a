// The `resume` command.
import ./outage { Health }
import ./pause { Clocks }
import ./spool { Spool }
import ./state
import ./tries

// Ends any outage and every rest. Returns how many rests that was.
pub fn run(folders: Spool) -> Size {
  lock = state.lock(folders)
  health = outage.read_health(folders)
  woken =
    tries.count_resting(tries.records_among(folders, folders.ids(:catch_up)), health, Clocks.now())
  outage.end(folders, lock, Health { ..health, resumes: health.resumes + 1 })
  woken
}
