// The `retry` command.
import ./comment { Id }
import ./history
import ./moves
import ./spool { Spool }
import ./state
import ./tries

pub data NotSetAside { id: Text }

// Sends set-aside comments back to be checked: those with these IDs, or all if there are none. They
// move in one turn, or a reply could be set aside again before its parent had come back. Returns
// how many moved.
pub fn run(folders: Spool, chosen: [Id]) -> Size {
  lock = state.lock(folders)
  if chosen.first_where(id => not folders.has(:set_aside, id)) is some(id) {
    fail NotSetAside { id }
  }

  ids = if chosen.is_empty() { folders.ids(:set_aside) } else { chosen.map(id => Text(id)) }
  history.record(folders, ids.map(id => history.put_back(id, "it was set aside, and then retried")))

  // One that was set aside during a rest still has its record.
  for id in ids { tries.forget(folders, id) }
  moves.move_all(folders, lock, ids, :set_aside, :catch_up)
}
