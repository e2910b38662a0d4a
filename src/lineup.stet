// The waiting comments that have no parent to wait for. Those that are resting are kept apart, in
// the order that they wake, so that a turn costs no more however many there are.
import sorted { SortedSet }
import ./backlog { Backlog, Lane, Ticket }
import ./outage { Health }
import ./pause { Clocks }
import ./tries { Tries }

// `until` is an uptime.
data Resting { ticket: Ticket, record: Tries, until: Duration }

pub type Lineup {
  health: Health = Health {},
  // The comments that are ready, by the round in which they last had 75 in this outage, or else 0.
  // A turn only picks from the earliest.
  rounds: Map<Size, Backlog> = Map(),
  resting: Map<Text, Resting> = Map(),
  wakings: SortedSet<(Duration, Text)> = SortedSet.new(),
}

pub fn Lineup.new() -> Lineup { Lineup {} }

// Takes in any change to the outage, and any `resume`. Rests and rounds are judged by these, so a
// turn has to call this before it adds, wakes or picks a comment.
pub fn Lineup.follow(edit self, take latest: Health) {
  if latest.outage?.number != @health.outage?.number {
    for round in @rounds.keys().filter(round => round > 0) {
      for _, ticket in replace(edit @rounds[round], Backlog.new()).tickets { @add_ready(ticket, 0) }
    }
  }

  @rounds.retain((round, ready) => round == 0 or not ready.tickets.is_empty())
  has_resumed = latest.resumes != @health.resumes
  @health = latest
  if has_resumed { @wake(forever) }
}

fn Lineup.add_ready(edit self, take ticket: Ticket, round: Size) {
  @rounds.get_or_insert_by(round, () => Backlog.new()).put(ticket)
}

// Replaces any ticket with the same ID.
pub fn Lineup.put(edit self, take ticket: Ticket, record: Tries?, now: Clocks) {
  @remove(ticket.id)
  rested = record else return @add_ready(ticket, 0)
  left = rested.rest_left(@health, now)
  if left == 0s { return @add_ready(ticket, rested.round_in(@health)) }

  until = now.uptime + left
  _ = @wakings.add((until, ticket.id))
  @resting[ticket.id] = Resting { ticket, record: rested, until }
}

pub fn Lineup.remove(edit self, id: Str) {
  for round in @rounds.keys() { @rounds[round].remove(id) }
  if @resting.swap_remove(id) is some(rest) { _ = @wakings.remove((rest.until, rest.ticket.id)) }
}

pub fn Lineup.lane_of(self, id: Str) -> Lane? {
  for _, ready in @rounds {
    if ready.tickets.get(id) is some(ticket) { return ticket.lane }
  }

  @resting.get(id)?.ticket.lane
}

pub fn Lineup.ids(self) -> List<Text> {
  var ids = @resting.keys()
  for _, ready in @rounds { ids.append(ready.tickets.keys()) }
  ids
}

pub fn Lineup.is_empty(self) -> Bool { @first_round() is none and @resting.is_empty() }

// The uptime at which the next rest ends, or none if no comment is resting.
pub fn Lineup.next_waking(self) -> Duration? { @wakings.first()?.0 }

// Makes ready the comments whose rests are over.
pub fn Lineup.wake(edit self, uptime: Duration) {
  while @next_waking() is some(until) and until <= uptime {
    (_, id) = @wakings.pop_first() else panic("it was just seen")
    rest = @resting.swap_remove(id) else panic("every waking is a resting comment's")
    @add_ready(rest.ticket, rest.record.round_in(@health))
  }
}

// Returns none if no comment is ready.
fn Lineup.first_round(self) -> Size? {
  @rounds.keys().filter(round => not @rounds[round].tickets.is_empty()).min()
}

// The comments that a turn may pick from.
pub fn Lineup.front(edit self) -> edit Backlog {
  @rounds.get_or_insert_by(@first_round() else 0, () => Backlog.new())
}

// When the first of the other comments that are ready arrived.
pub fn Lineup.behind_front(self) -> Moment? {
  first = try @first_round()
  @rounds
    .filter_map((round, ready) => if round == first { none } else { ready.first_arrival() })
    .min()
}

// Whether a comment with this record may be checked now.
pub fn Lineup.may_go(self, record: Tries?, now: Clocks) -> Bool {
  rested = record else return true
  is_behind = @first_round() is some(first) and rested.round_in(@health) > first
  rested.rest_left(@health, now) == 0s and not is_behind
}
