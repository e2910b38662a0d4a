// The state file, which holds the schedule that the workers share. Its lock keeps their turns
// apart.
import io
import json
import ./held_log { Hold }
import ./schedule { Schedule }
import ./spool { Spool }

const file_name = "state"

// What a disk writes whole or not at all.
const sector_bytes = 512

pub fn path(top: Path) -> Path { "{top}/{file_name}" }

// Does nothing if the file is there. Workers then only overwrite it, since space that a file gains
// is lost for good if its sync fails.
pub fn create(top: io.Folder) {
  top.save_new(file_name, line_of(Schedule {})) catch io.Error { reason: :exists, .. } {}
}

// The right to move comments and to change the schedule. It's an flock on the state file, so the
// kernel releases it however its holder ends. The fields are dropped in order, so the log is only
// written once the lock has gone.
pub type Lock { state: io.File, _log: Hold }

pub fn lock(folders: Spool) -> Lock {
  claim never uses files except [io.Folder.open_to_write, io.File.lock]
  claim before io.Folder.open_to_write(_, name) { name == "state" }

  state = folders.top.open_to_write(file_name, durable: false)
  state.lock()
  Lock { state, _log: Hold() }
}

// The schedule is the file's first line. If it's damaged, starting again from calm loses no
// comment.
pub fn Lock.schedule(self) -> Schedule {
  saved = @state.read_all()
  if saved.is_empty() { return Schedule {} }
  json.decode_saved<Schedule>(saved.cut('\n').0) catch e {
    Log.line("the state file is damaged, so the mode starts again from calm: {e}")
    Schedule {}
  }
}

// It's padded so that the file keeps its size. A power cut then leaves the old line or the new one,
// if they fit in a sector.
fn line_of(shared: Schedule) -> Text {
  text = json.encode(shared)
  padding = " ".repeat(sector_bytes - 1 - text.size % sector_bytes)
  "{text}{padding}\n"
}

// This writes in place, since a new file would have a new lock.
pub fn Lock.save(self, latest: Schedule) {
  claim never uses files except [io.File.write_at, io.File.resize]

  line = line_of(latest)
  @state.write_at(0, line)
  @state.resize(line.size)
}

pub fn Lock.sync(self) { @state.sync() }

pub spec fn is_synced(held: Lock) -> Bool {
  any io.File.sync(file) returned _ { file.name == held.state.name }
}
