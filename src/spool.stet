// The spool's folders. A comment is one file, and the folder that it's in says what has become of
// it. A rename is atomic, so it's in exactly one of them whenever a worker is killed.
import io
import json
import ./comment { Comment, Id }
import ./settings { Settings }

// These are in the order that a comment goes through them.
pub table Place | folder: Str {
  inbox         | "inbox"
  catch_up      | "catch-up"
  checking      | "checking"
  released      | "released"
  rejected      | "rejected"
  set_aside     | "set-aside"
}

pub fn Place.file(self, id: Str) -> Text { "{@folder}/{id}" }

const settings_file = "settings.json"

// Other programs fill the inbox, so every file is reached through `top`, which follows no link.
pub type Spool { top: io.Folder }

pub data NotASpool {}
pub data BadSettings { cause: json.Error }
pub data IdTaken { id: Text }

// Makes a spool, or gives an existing one new settings.
pub fn create(path: Path, chosen: Settings) {
  top = io.Folder.open_or_create(path)
  for place in Place.all { top.make_folders(place.folder) }

  // This comes last, since it's what marks the folder as a spool.
  top.save(settings_file, "{json.encode(chosen)}\n")
}

pub fn Spool.open(path: Path) -> Spool {
  top = io.Folder.open_to_edit(path)
  if not top.exists(settings_file) { fail NotASpool {} }
  Spool { top }
}

pub fn Spool.settings(self) -> Settings {
  json.decode_saved<Settings>(@top.read(settings_file)) catch json.Error(cause) {
    fail BadSettings { cause }
  }
}

pub fn Spool.has(self, place: Place, id: Str) -> Bool { @top.exists(place.file(id)) }

// Puts a comment in the inbox. It's on the disk when this returns.
pub fn Spool.deliver(self, id: Id, new: Comment) {
  if Place.all.any(place => @has(place, id)) { fail IdTaken { id } }
  @top.save_new(
    Place.inbox.file(id),
    "{json.encode(new)}\n",
  ) catch io.Error { reason: :exists, .. } {
    fail IdTaken { id }
  }
}
