// The mode, and where every comment is.
import unicode
import ./outage { Health }
import ./pause { Clocks }
import ./schedule { Schedule }
import ./spool { Place, Spool }
import ./state
import ./tries { Tries }

pub data Status {
  shared: Schedule,
  ids: Map<Place, List<Text>>,
  duplicates: List<Text>,  // their paths below the spool
  hidden: Size,            // files in the inbox that haven't been given their names yet
  health: Health,
  records: Map<Text, Tries> = Map(),  // of the comments in catch-up that have rested
  resting: Size = 0,
}

// Counts each comment once, even while workers move them.
pub fn Status.of(folders: Spool) -> Status {
  var status = Status.of_unfinished(folders)

  // There may be many, so these are read without the lock.
  status.records = tries.records_among(folders, status.ids[:catch_up])
  status.resting = tries.count_resting(status.records, status.health, Clocks.now())

  // These two keep growing, so they're listed without the lock. A comment that has reached one
  // since then is already counted, unless what was counted is a duplicate of it.
  var counted = Set<Text>()
  for _, ids in status.ids { counted.extend(ids) }
  for place in [Place.released, Place.rejected] {
    status.ids[place] =
      folders.ids(place).filter(id => not counted.has(id) or folders.has(:inbox, id))
  }

  status
}

fn Status.of_unfinished(folders: Spool) -> Status {
  lock = state.lock(folders)
  unfinished = [Place.inbox, Place.catch_up, Place.checking, Place.set_aside]
  ids = Map.of(unfinished, place => (place, folders.ids(place)))
  Status {
    shared: lock.schedule(),
    ids,
    duplicates: folders.duplicates(),
    hidden: folders.hidden_count(),
    health: outage.read_health(folders),
  }
}

pub fn Status.text(self) -> Text {
  waits = @shared.waits_ms.map(wait => seconds(wait))
  var rows: List<List<Text>> = [
    ["mode", "{@shared.gauge.mode}"],
    ["latest waits", if waits.is_empty() { "none" } else { waits.join(" ") }],
  ]

  for place in Place.all { rows.push([place.folder, "{@ids[place].size}"]) }
  rows.push(["duplicates", "{@duplicates.size}"])
  if @hidden > 0 { rows.push(["being delivered", "{@hidden}"]) }
  if @resting > 0 { rows.push(["resting", "{@resting}"]) }
  if @health.outage is not none { rows.push(["checker", "down"]) }
  unicode.format_table(rows, [])
}

// Tenths only matter in a short wait.
pub fn seconds(time: Duration) -> Text {
  if time < 10s { "{time.seconds()}.{time.ms() % 1000 / 100}s" } else { "{time.seconds()}s" }
}
