// One worker's picture of the waiting comments. It's only a cache of the folders, and is brought up
// to date under the lock at the start of each turn.
import ./backlog { Backlog, Lane, Ticket }
import ./history
import ./settings { Settings }
import ./spool { Lock, Spool }

pub type Standing =
  | ready(Ticket)
  | unfit(Lane, reason: Text)  // It has to be set aside.
  | not_waiting

pub fn examine(folders: Spool, id: Str, rules: Settings) -> Standing {
  lane = Lane.all.first_where(lane => folders.has(lane.place, id)) else return :not_waiting
  match folders.read(lane.place, id, rules.max_bytes) {
    :found(found) =>
      :ready(Ticket { id, article: found.comment.article, arrived: found.arrived, lane })
    :missing => :not_waiting
    :unreadable(reason) => :unfit(lane, reason)
  }
}

pub type Survey { pub ready: Backlog }

pub fn Survey.new() -> Survey { Survey { ready: Backlog.new() } }

// The IDs that aren't where this has them.
pub fn Survey.differences(self, folders: Spool) -> Set<Text> {
  var listed = Set<Text>(), changed = Set<Text>()
  for lane in Lane.all {
    for id in folders.ids(lane.place) {
      if @ready.tickets.get(id)?.lane != lane { changed.add(id) }
      listed.add(id)
    }
  }

  for id, _ in @ready.tickets {
    if not listed.has(id) { changed.add(id) }
  }

  changed
}

// Looks at these comments again, and sets aside those that can't be checked.
pub fn Survey.update(edit self, folders: Spool, lock: Lock, changed: Set<Text>, rules: Settings) {
  var unfit = List<(Text, Lane)>(), entries = List<history.Entry>()
  for id in changed {
    @ready.remove(id)
    match examine(folders, id, rules) {
      :ready(ticket) => @ready.put(ticket)
      :unfit(lane, reason) => {
        Log.line("{id} is set aside: {reason}")
        unfit.push((id, lane))
        entries.push(history.set_aside(id, reason))
      }
      :not_waiting => {}
    }
  }

  folders.record(entries)
  for (id, lane) in unfit { _ = folders.move(lock, id, lane.place, :set_aside) }
}
