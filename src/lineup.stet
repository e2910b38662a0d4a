// The waiting comments that have no parent to wait for. Those that are resting are kept apart, in
// the order that they wake, so that a turn costs no more however many there are.
import sorted { SortedSet }
import ./backlog { Backlog, Lane, Ticket }
import ./pause { Clocks }
import ./tries { Tries }

// `until` is an uptime.
data Resting { ticket: Ticket, until: Duration }

pub type Lineup {
  pub ready: Backlog = Backlog.new(),
  resting: Map<Text, Resting> = Map(),
  wakings: SortedSet<(Duration, Text)> = SortedSet.new(),
}

pub fn Lineup.new() -> Lineup { Lineup {} }

// Replaces any ticket with the same ID.
pub fn Lineup.put(edit self, take ticket: Ticket, record: Tries?, now: Clocks) {
  @remove(ticket.id)
  left = record?.rest.left(now) else 0s
  if left == 0s { return @ready.put(ticket) }

  until = now.uptime + left
  _ = @wakings.add((until, ticket.id))
  @resting[ticket.id] = Resting { ticket, until }
}

pub fn Lineup.remove(edit self, id: Str) {
  @ready.remove(id)
  if @resting.swap_remove(id) is some(rest) { _ = @wakings.remove((rest.until, rest.ticket.id)) }
}

pub fn Lineup.lane_of(self, id: Str) -> Lane? {
  @ready.tickets.get(id)?.lane else @resting.get(id)?.ticket.lane
}

pub fn Lineup.ids(self) -> List<Text> { @ready.tickets.keys() + @resting.keys() }

pub fn Lineup.is_empty(self) -> Bool { @ready.tickets.is_empty() and @resting.is_empty() }

// The uptime at which the next rest ends, or none if no comment is resting.
pub fn Lineup.next_waking(self) -> Duration? { @wakings.first()?.0 }

// Makes ready the comments whose rests are over.
pub fn Lineup.wake(edit self, uptime: Duration) {
  while @next_waking() is some(until) and until <= uptime {
    (_, id) = @wakings.pop_first() else panic("it was just seen")
    rest = @resting.swap_remove(id) else panic("every waking is a resting comment's")
    @ready.put(rest.ticket)
  }
}

// Whether a comment with this record may be checked now.
pub fn Lineup.may_go(self, record: Tries?, now: Clocks) -> Bool {
  (record?.rest.left(now) else 0s) == 0s
}
