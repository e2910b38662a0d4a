// One worker's picture of the waiting comments. It's only a cache of the folders, and is brought up
// to date under the lock at the start of each turn.
import ./backlog { Lane, Ticket }
import ./changes { Changes }
import ./comment
import ./history
import ./lineup { Lineup }
import ./moves
import ./outage
import ./pause { Clocks }
import ./settings { Settings }
import ./spool { Found, Place, Spool }
import ./state { Lock }
import ./tries { Tries }

type Standing =
  | in_line(Ticket)            // It's ready, unless it's resting.
  | held(parent: Text)         // It's a reply, and its parent isn't released yet.
  | unfit(Lane, reason: Text)  // It has to be set aside.
  | duplicate(Lane)            // Another comment has its ID.
  | arriving                   // It's incomplete, and its sender may still be writing.
  | not_waiting

// Senders take no lock, so a name may appear in the inbox at any moment. Only later folders count.
fn is_repeat(folders: Spool, id: Str, lane: Lane) -> Bool {
  Place.all[Int(lane.place) + 1..].any(place => folders.has(place, id))
}

data Finding {
  standing: Standing,
  // When it arrived, if it's a new comment, whatever its standing. A repeat or a file that can't be
  // read as a comment isn't one, and one in catch-up was counted while it was in the inbox.
  arrival: Moment? = none,
}

fn examine(folders: Spool, id: Str, rules: Settings) -> Finding {
  lane = Lane.all.first_where(lane => folders.is_waiting(lane.place, id))
    else return Finding { standing: :not_waiting }
  if is_repeat(folders, id, lane) { return Finding { standing: :duplicate(lane) } }

  var contents = folders.read(lane.place, id, rules.max_bytes)
  if contents is :unreadable(_) and lane == :inbox {
    if folders.is_arriving(id) { return Finding { standing: :arriving } }

    // The sender may have finished since the first read.
    contents = folders.read(lane.place, id, rules.max_bytes)
  }

  match contents {
    :found(found) => Finding {
      standing: standing_of(folders, id, lane, found),
      arrival: if lane == :inbox { found.arrived } else { none },
    }
    :missing => Finding { standing: :not_waiting }
    :unreadable(reason) => Finding { standing: :unfit(lane, reason) }
  }
}

fn standing_of(folders: Spool, id: Str, lane: Lane, found: Found) -> Standing {
  is_urgent = lane == :inbox and comment.is_marked_urgent(found.bytes)
  ticket = Ticket { id, article: found.comment.article, arrived: found.arrived, lane, is_urgent }
  parent = found.comment.parent else return :in_line(ticket)
  if parent == id { return :unfit(lane, "it's a reply to itself") }
  if folders.has(:released, parent) { return :in_line(ticket) }
  if folders.has(:rejected, parent) { return :unfit(lane, "its parent {parent} was rejected") }
  if folders.has(:set_aside, parent) { return :unfit(lane, "its parent {parent} was set aside") }
  :held(parent)
}

// Only a comment in catch-up can have rested.
pub fn tries_of(folders: Spool, ticket: Ticket) -> Tries? {
  if ticket.lane == :catch_up { tries.read_record(folders, ticket.id) } else { none }
}

pub type Survey {
  pub line: Lineup,
  // When the latest new comment arrived, of those that this worker has seen since its last turn.
  // The gauge needs that to tell lasting overload from one spike.
  latest_arrival: Moment? = none,
  // These are examined again at every turn.
  pub readonly arriving: Set<Text> = Set(),
  // The IDs of the replies that each comment has held up. They're examined again when it moves on.
  replies: Map<Text, Set<Text>> = Map(),
}

// Reads the backlog without the lock, so that a worker who joins a swamped spool holds nobody up.
// Start the Feed first, and the first update will put right whatever moves meanwhile.
pub fn Survey.of(folders: Spool) -> Survey {
  rules = folders.settings()
  var survey = Survey { line: Lineup() }
  survey.line.follow(outage.read_health(folders))
  for id in Lane.all.flat_map(lane => folders.ids(lane.place)) {
    finding = examine(folders, id, rules)
    survey.note_arrival(finding)
    if take finding.standing is :in_line(ticket) {
      survey.line.put(ticket, tries_of(folders, ticket), Clocks.now())
    }
  }

  survey
}

fn Survey.note_arrival(edit self, finding: Finding) {
  arrived = finding.arrival else return
  @latest_arrival = max(@latest_arrival else arrived, arrived)
}

// Returns none if no new comment has been seen since the last call.
pub fn Survey.take_latest_arrival(edit self) -> Moment? { @latest_arrival.take() }

// The IDs that aren't where this has them, along with every waiting comment that isn't in line.
fn Survey.differences(self, folders: Spool) -> Set<Text> {
  var listed = Set<Text>(), changed = Set<Text>()
  for lane in Lane.all {
    for id in folders.ids(lane.place) {
      if @line.lane_of(id) != lane { changed.add(id) }
      listed.add(id)
    }
  }

  for id in @line.ids() {
    if not listed.has(id) { changed.add(id) }
  }

  changed
}

// The first comment with an ID keeps it. Repeats come in by the inbox, so that's the one that has
// got further.
spec fn was_seen_beyond(id: Str, place: Place) -> Bool {
  any Spool.has(_, other, name) returned true { name == id and Int(other) > Int(place) }
}

// Looks again at the comments that have changed, and sets aside those that can't be checked, with
// their replies.
pub fn Survey.update(edit self, folders: Spool, lock: Lock, changed: Changes, rules: Settings) {
  claim before moves.set_aside_duplicate(_, _, id, from) { was_seen_beyond(id, from) }

  var ids = copy changed.ids
  if changed.is_incomplete { ids.add_all(@differences(folders)) }
  ids.add_all(replace(edit @arriving, Set()))
  while not ids.is_empty() { ids = @review(folders, lock, ids, rules) }
}

// After lost events, a listing can't tell a ticket's comment from a repeat that has taken its
// place, and to look each one up would hold the lock for long. So a ticket is looked up when it's
// picked. Returns whether it was a repeat.
pub fn set_aside_if_repeat(folders: Spool, lock: Lock, ticket: Ticket) -> Bool {
  claim before moves.set_aside_duplicate(_, _, id, from) { was_seen_beyond(id, from) }

  if not is_repeat(folders, ticket.id, ticket.lane) { return false }
  set_aside_repeat(folders, lock, ticket.id, ticket.lane)
  true
}

fn set_aside_repeat(folders: Spool, lock: Lock, id: Str, lane: Lane) {
  folder = moves.set_aside_duplicate(folders, lock, id, lane.place)
  Log.line("{id} is set aside in {folder}, since its ID is taken")
}

// Returns the IDs that have to be looked at as a result.
fn Survey.review(
  edit self,
  folders: Spool,
  lock: Lock,
  ids: Set<Text>,
  rules: Settings,
) -> Set<Text> {
  var unfit = Map<Lane, List<Text>>(), entries = List<history.Entry>(), affected = Set<Text>()
  for id in ids {
    @line.remove(id)
    finding = examine(folders, id, rules)
    @note_arrival(finding)
    match take finding.standing {
      :in_line(ticket) => @line.put(ticket, tries_of(folders, ticket), Clocks.now())
      :held(parent) => @replies.get_or_insert(parent, Set()).add(id)
      :unfit(lane, reason) => {
        Log.line("{id} is set aside: {reason}")
        unfit.get_or_insert(lane, []).push(id)
        entries.push(history.set_aside(id, reason))
        affected.add(id)
      }
      :duplicate(lane) => {
        set_aside_repeat(folders, lock, id, lane)
        affected.add(id)
      }
      :arriving => @arriving.add(id)
      :not_waiting => if @replies.swap_remove(id) is some(replies) { affected.add_all(replies) }
    }
  }

  history.record(folders, entries)
  for lane, ids_in_lane in unfit {
    _ = moves.move_all(folders, lock, ids_in_lane, lane.place, :set_aside)
  }

  affected
}
