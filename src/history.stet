// What the folders can't show: how long each comment waited, why one was moved, and when workers
// ran. An entry is written before its move, so a crash can leave one for a move that didn't happen,
// and never the reverse. The folders have the last word.
import io
import json { Json }
import time
import ./gauge { Mode }
import ./reasons { Cause }
import ./spool { Spool }

const file_name = "history.jsonl"

pub data Checked {
  at: Moment,
  id: Text,
  article: Text,
  arrived: Moment? = none,  // Earlier versions didn't record this.
  waited_ms: time.Milliseconds,
  cause: Cause,
}

pub data Moved { at: Moment, id: Text, reason: Text }
pub data ModeChanged { at: Moment, mode: Mode }
pub data Started { at: Moment, is_alone: Bool }
pub data Stopped { at: Moment }
pub data OutageEnded { at: Moment, began: Moment }

pub type Entry =
  | checked(Checked)
  | set_aside(Moved)
  | put_back(Moved)  // into catch-up, to be checked again
  | rested(Moved)    // into catch-up, to be checked after a pause
  | mode_changed(ModeChanged)
  | worker_started(Started)
  | worker_stopped(Stopped)    // One that fails or is killed leaves none.
  | outage_ended(OutageEnded)  // Until then, it's in outage.json.

pub Entry is Json {
  is_saved = true
  tag = :member("event")
}

pub fn set_aside(id: Str, reason: Str) -> Entry {
  :set_aside(Moved { at: Clock.now(), id, reason })
}

pub fn put_back(id: Str, reason: Str) -> Entry { :put_back(Moved { at: Clock.now(), id, reason }) }

pub fn rested(id: Str, reason: Str) -> Entry { :rested(Moved { at: Clock.now(), id, reason }) }

// The entries are on the disk when this returns, unless they went with a history that was removed
// or emptied meanwhile. They aren't written again, since its copy may have them.
pub fn record(folders: Spool, entries: [Entry]) {
  claim never uses files except [io.Folder.append_lines]
  claim before io.Folder.append_lines(_, name) { name == "history.jsonl" }

  if entries.is_empty() { return }
  lines = entries.map(entry => "{json.encode(entry)}\n").join("")
  folders.top.append_lines(file_name, lines) catch io.Error { reason: :changed, .. } {}
}

// Stops early if the history is emptied meanwhile.
pub fn each_line(folders: Spool, visit: fn([u8])) {
  file = folders.top.open(file_name) catch io.Error { reason: :missing, .. } { return }
  file.each_line(line => visit(line)) catch io.Error { reason: :busy, .. } {}
}
