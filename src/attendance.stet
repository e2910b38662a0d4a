// Which workers are running, so that a report can tell when none was. Each has a shared flock on
// checking/ for as long as it runs, and records its start and its stop in the history.
import io
import tasks
import ./history { Started, Stopped }
import ./spool { Place, Spool }
import ./state { Lock }

// Lets reports know that this worker is running. Returns none if the task is canceled first.
pub fn join(folders: Spool) -> io.Lock? {
  lock = state.lock(folders) catch io.Error { reason: :canceled, .. } { return none }
  tasks.uncanceled(forever, () => {
    is_alone = not has_worker(folders, lock)
    history.record(folders, [:worker_started(Started { at: Clock.now(), is_alone })])
    attend(folders, lock)
  })
}

pub fn record_stop(folders: Spool) {
  tasks.uncanceled(forever, () => history.record(folders, [
    :worker_stopped(Stopped { at: Clock.now() }),
  ]))
}

fn attend(folders: Spool, _lock: Lock) -> io.Lock {
  claim never uses files except [files.read, io.Folder.subfolder, io.Folder.lock]

  folders.top.subfolder(Place.checking.folder).lock(0s, shared: true)
}

// The Lock keeps one such look from being taken for a worker by another.
pub fn has_worker(folders: Spool, _lock: Lock) -> Bool {
  claim never uses files except [files.read, io.Folder.subfolder, io.Folder.lock]

  checking = folders.top.subfolder(Place.checking.folder)
  _sole = checking.lock(0s) catch io.Error { reason: :busy, .. } { return true }
  false
}
