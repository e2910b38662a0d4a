// Keeps a comment from being checked for ever, if its file changes during every check.
import ./changes { Changes }
import ./spool { Spool }

const max_edits = 3

// For each comment, by ID, how many times this worker's checker has passed it, only for the worker
// to find that its file had changed meanwhile. Each worker has its own counts, in memory.
pub type Edits { counts: Map<Text, Int> = Map() }

pub fn Edits.new() -> Edits { Edits {} }

// Counts one more. Returns whether the comment may be checked again, or else forgets it.
pub fn Edits.allow_another(edit self, id: Str) -> Bool {
  @counts.increment(id)
  if @counts[id] < max_edits { return true }
  _ = @counts.swap_remove(id)
  false
}

// A count ends with any worker's verdict, so a comment that's retried starts again.
pub fn Edits.forget_settled(edit self, folders: Spool, changed: Changes) {
  for id in changed.ids {
    if not @counts.has(id) { continue }
    is_unsettled = folders.has(:catch_up, id) or folders.has(:checking, id)
    if changed.set_aside.has(id) or not is_unsettled { _ = @counts.swap_remove(id) }
  }
}
