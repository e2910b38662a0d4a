// Moves comments between the spool's folders, and never replaces one. A rename is atomic, so a
// comment is in exactly one folder whenever a worker is killed. Moves into and out of checking/ go
// through claims.stet.
import file_details
import io
import system { FileTime }
import ./safety
import ./spool { Place, Spool, duplicates_folder }
import ./state { Lock }
import ./tries

// Returns how many were there to move, once the moves are on the disk.
pub fn move_all(folders: Spool, lock: Lock, ids: [Text], from: Place, to: Place) -> Size {
  var moved = 0
  for id in ids {
    if move_unsynced(folders, lock, id, from, to) { moved += 1 }
  }

  if moved > 0 { sync(folders, from.folder, to.folder) }
  moved
}

// Returns false if someone has taken the comment away. Otherwise, the caller has to `sync`.
pub fn move_unsynced(folders: Spool, _lock: Lock, id: Str, from: Place, to: Place) -> Bool {
  if from == :inbox { prepare_to_leave_inbox(folders, id) }
  rename(folders, id, from.folder, to.folder)
}

// The new name is saved before the old one is given up.
pub fn sync(folders: Spool, from: Str, to: Str) {
  folders.top.sync(to)
  folders.top.sync(from)
}

fn prepare_to_leave_inbox(folders: Spool, id: Str) {
  // This comes before the move, or a crash could let the sender's date out of the inbox.
  if file_details.metadata_in(folders.top, Place.inbox.file(id)) is some(details) {
    keep_arrival(folders, :inbox, id, details.changed.moment())
  }

  // It's new, so any record is left from a comment that has ended.
  tries.forget(folders, id)
}

// Makes a comment's arrival its file's modification time, which a move leaves alone. Linux only
// lets the file's owner do that. A comment has to be checked anyway, so no failure stops its move.
pub fn keep_arrival(folders: Spool, place: Place, id: Str, arrived: Moment) {
  claim never uses files except [file_details.set_metadata]
  claim before file_details.set_metadata<io.Folder>(_, path, mode, _, _, user, group) {
    path == "{place.folder}/{id}" and mode is none and user is none and group is none
  }

  file_details.set_metadata(folders.top, place.file(id), modified: FileTime.of(arrived)) catch e {
    if e.reason is not :denied | :missing { Log.line("{id} may not keep its arrival: {e}") }
  }
}

fn rename(folders: Spool, id: Str, from: Str, to: Str) -> Bool {
  // The comment keeps its ID, stays in this spool, and replaces nothing.
  claim never uses files except [files.read, io.Folder.rename_new]
  claim before io.Folder.rename_new(folder, old_path, new_path, _, into) {
    folder.name == folders.top.name
      and into is none
      and old_path == "{from}/{id}"
      and new_path == "{to}/{id}"
  }

  folders.top.rename_new("{from}/{id}", "{to}/{id}", durable: false) catch e {
    if e.reason is :missing and not folders.top.exists("{from}/{id}") { return false }
    fail e
  }

  true
}

// The first repeat of an ID goes to duplicates/1, the second to duplicates/2, and so on, passing
// over any name that something else has. Returns that folder.
pub fn set_aside_duplicate(folders: Spool, _lock: Lock, id: Str, from: Place) -> Text {
  claim never uses files except [files.read, io.Folder.make_folders, io.Folder.sync, rename]
  claim before io.Folder.make_folders(_, path) { safety.is_for_duplicates(path) }
  claim before rename(_, _, source, target) {
    source == from.folder and safety.is_for_duplicates(target)
  }

  // The claim on releases relies on this.
  claim before io.Folder.rename_new(_, _, to, _, _) {
    every name: Text { to != "released/{name}" }
  }

  var repeat = 1
  while not has_room(folders, "{duplicates_folder}/{repeat}", id) { repeat += 1 }
  folder = "{duplicates_folder}/{repeat}"
  folders.top.make_folders(folder)
  if rename(folders, id, from.folder, folder) { sync(folders, from.folder, folder) }
  folder
}

fn has_room(folders: Spool, folder: Str, id: Str) -> Bool {
  details = folders.top.stat(folder) else return true
  details.kind == :folder and not folders.top.exists("{folder}/{id}")
}
