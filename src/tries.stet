// What workers share about a comment that has rested. Its record is a file in tries/.
import io
import json { Json }
import ./outage { Health }
import ./pause { Clocks, Pause }
import ./settings { Settings }
import ./spool { Spool }
import ./state { Lock }

const tries_folder = "tries"

// The outage in which a comment had 75, and the round of its trials.
pub data Down { outage: Size, round: Size }

pub data Tries {
  used: Size,
  rest: Pause,         // its latest, which may be over
  resumes: Size,       // how many there had been when that began
  down: Down? = none,  // if that rest followed a 75
}

pub Tries is Json { is_saved = true }

// Counts a failed check, and begins the next rest.
pub fn Tries.after_failure(earlier: Tries?, health: Health, now: Clocks, rules: Settings) -> Tries {
  Tries {
    used: used_after_failure(earlier),
    rest: Pause.after(earlier?.rest, now, rules),
    resumes: health.resumes,
  }
}

// Begins the next rest, after a check that had 75. `health` has counted that already.
pub fn Tries.after_down(earlier: Tries?, health: Health, now: Clocks, rules: Settings) -> Tries {
  claim result.used == (earlier?.used else 0)

  down = health.outage.map(outage => Down { outage: outage.number, round: outage.round })
  Tries {
    used: earlier?.used else 0,
    rest: Pause.after(earlier?.rest, now, rules),
    resumes: health.resumes,
    down,
  }
}

pub fn Tries.rest_left(self, health: Health, now: Clocks) -> Duration {
  if @resumes == health.resumes { @rest.left(now) } else { 0s }
}

// The round in which it last had 75 in the present outage, or else 0.
pub fn Tries.round_in(self, health: Health) -> Size {
  if @down is some(down) and down.outage == health.outage?.number { down.round } else { 0 }
}

pub fn used_after_failure(earlier: Tries?) -> Size { (earlier?.used else 0) + 1 }

pub fn count_resting(records: Map<Text, Tries>, health: Health, now: Clocks) -> Size {
  records.count((_, record) => record.rest_left(health, now) > 0s)
}

// Returns none if the comment hasn't rested. A damaged record only gives it a fresh start.
pub fn read_record(folders: Spool, id: Str) -> Tries? {
  saved = folders.top.read("{tries_folder}/{id}") catch io.Error { reason: :missing, .. } {
    return none
  }

  json.decode_saved<Tries>(saved) catch _ { none }
}

// The records of those of these comments that have rested.
pub fn records_among(folders: Spool, ids: [Text]) -> Map<Text, Tries> {
  var records = Map<Text, Tries>()
  if not folders.top.exists(tries_folder) { return records }
  rested = Set.of(folders.top.list_names(tries_folder))
  for id in ids {
    if rested.has(id) and read_record(folders, id) is some(record) { records[id] = record }
  }

  records
}

// The record is on the disk when this returns.
pub fn save(folders: Spool, _lock: Lock, id: Str, latest: Tries) {
  claim never uses files except [io.Folder.make_folders, io.Folder.save]
  claim before io.Folder.make_folders(_, path) { path == "tries" }
  claim before io.Folder.save(_, path) { path == "tries/{id}" }

  folders.top.make_folders(tries_folder)
  folders.top.save("{tries_folder}/{id}", "{json.encode(latest)}\n")
}

pub fn forget(folders: Spool, id: Str) {
  claim never uses files except [files.read, io.Folder.remove]
  claim before io.Folder.remove(_, path) { path == "tries/{id}" }

  path = "{tries_folder}/{id}"
  if folders.top.exists(path) { folders.top.remove(path) }
}
