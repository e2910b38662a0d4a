// Who holds a comment. Every move into or out of checking/ is made here.
//
// A comment in checking/ has a *claim file*, which is an empty file of the same name in claims/.
// Its worker has an flock on both, and the kernel releases those however the worker ends. So for a
// file in checking/:
// - If its claim file is locked, it's being checked, even if the checker has replaced it.
// - If only the file itself is locked, its sender still holds it.
// - If it has no claim file, it may be a checker's temporary file, as long as any check is running.
// - Otherwise it was left by a worker that has died.
import io
import ./held_log { Hold }
import ./history
import ./moves
import ./spool { Place, Spool }
import ./state { Lock }
import ./tries { Tries }

const claims_folder = "claims"

// A worker's two flocks on the comment that it's checking.
pub type Claim { file: io.File, _claim_file: io.File, _log: Hold }

pub spec fn is_synced(held: Claim) -> Bool {
  any io.File.sync(file) returned _ { file.name == held.file.name }
}

// Moves a comment to checking/. Returns false if someone has taken it away.
pub fn move_in(folders: Spool, lock: Lock, id: Str, from: Place) -> Bool {
  // This comes first, so that the comment has its claim file whenever its worker dies.
  _ = open_claim_file(folders, id)
  if not moves.move_unsynced(folders, lock, id, from, :checking) {
    remove_claim_file(folders, id)
    return false
  }

  moves.sync(folders, from.folder, Place.checking.folder)
  true
}

// Locks a comment that has been moved in. Returns none if someone else holds it.
pub fn hold(folders: Spool, _lock: Lock, id: Str) -> Claim? {
  claim if succeeds and result is some(held) {
    (any io.Folder.open(_, path) returned file {
      path == "checking/{id}" and file.name == held.file.name
    })
      and any io.File.lock(file, _, is_shared) returned _ {
        file.name == held.file.name and not is_shared
      }
  }

  file = folders.top.open(Place.checking.file(id))
  file.lock(0s) catch io.Error { reason: :busy, .. } { return none }
  claim_file = open_claim_file(folders, id)
  claim_file.lock()  // Only `is_being_checked` can be in the way, for a moment.
  Claim { file, _claim_file: claim_file, _log: Hold() }
}

// A comment counts as being in checking/ for all of its check, even while its checker has removed
// the file to write a new one.
pub fn is_in_checking(folders: Spool, id: Str) -> Bool {
  folders.top.exists(Place.checking.file(id)) or is_being_checked(folders, id)
}

// Whether a worker holds this comment in checking/, or its sender does.
pub fn is_held(folders: Spool, _lock: Lock, id: Str) -> Bool {
  if is_being_checked(folders, id) { return true }
  file = try_open(folders, Place.checking.file(id)) else return false
  file.lock(0s) catch io.Error { reason: :busy, .. } { return true }
  false
}

// Its lock is shared, so that one such look isn't taken for a claim by another.
fn is_being_checked(folders: Spool, id: Str) -> Bool {
  claim_file = try_open(folders, "{claims_folder}/{id}") else return false
  claim_file.lock(0s, shared: true) catch io.Error { reason: :busy, .. } { return true }
  false
}

// Puts back the comments of workers that have died. Returns whether any other is still held.
pub fn recover_abandoned(folders: Spool, lock: Lock) -> Bool {
  claimed = claim_file_names(folders)
  is_checker_running = claimed.any(id => is_being_checked(folders, id))
  var is_any_held = is_checker_running
  for id in folders.ids(:checking) {
    // It may be that checker's temporary file.
    if is_checker_running and not claimed.has(id) { continue }
    if is_held(folders, lock, id) {
      is_any_held = true
    } else {
      put_back(folders, lock, id, "whoever held it has gone")
    }
  }

  is_any_held
}

// Files a comment by its verdict. Its sender may not have synced it.
pub fn settle(folders: Spool, held: Claim, id: Str, to: Place) {
  // The claim on releases in main.stet relies on this.
  claim before io.Folder.rename_new(_, _, path, _, _) {
    every name: Text {
      if path == "released/{name}" { to == :released and name == id }
    }
  }

  held.file.sync()
  sync_replacement(folders, id, held.file)
  lock = state.lock(folders)
  if not move_out(folders, lock, id, to) {
    fail folders.top.error(Place.checking.file(id), :missing)
  }

  tries.forget(folders, id)
}

// Sends a comment to catch-up, to be checked after a pause. Its record comes first, so that no
// worker finds it there without one.
pub fn rest(folders: Spool, lock: Lock, held: Claim, id: Str, latest: Tries) {
  held.file.sync()
  tries.save(folders, lock, id, latest)
  move_to_catch_up(folders, lock, id)
}

// Sends a comment to catch-up, to be checked with no pause, and records why.
pub fn put_back(folders: Spool, lock: Lock, id: Str, reason: Str) {
  Log.line("{id} is put back: {reason}")
  history.record(folders, [history.put_back(id, reason)])
  move_to_catch_up(folders, lock, id)
}

// A comment never returns to the inbox, since a sender may have used its name there again.
fn move_to_catch_up(folders: Spool, lock: Lock, id: Str) {
  // The claim on releases in main.stet relies on this.
  claim before io.Folder.rename_new(_, _, path, _, _) {
    every name: Text { path != "released/{name}" }
  }

  sync_replacement(folders, id)

  // On some disks, a power cut during a move leaves both names.
  if folders.has(:catch_up, id) { _ = moves.set_aside_duplicate(folders, lock, id, :catch_up) }
  _ = move_out(folders, lock, id, :catch_up)
}

// Returns false if someone has taken the comment away.
fn move_out(folders: Spool, lock: Lock, id: Str, to: Place) -> Bool {
  has_moved = moves.move_unsynced(folders, lock, id, :checking, to)

  // This comes before the slow sync, so that a kill seldom leaves the claim file behind.
  remove_claim_file(folders, id)
  if has_moved { moves.sync(folders, Place.checking.folder, to.folder) }
  has_moved
}

// Syncs whatever a checker has put in place of a comment's file, unless that's the one `synced`.
fn sync_replacement(folders: Spool, id: Str, synced: read io.File? = none) {
  file = try_open(folders, Place.checking.file(id)) else return
  if synced is some(original) and original.stat().is_same_file(file.stat()) { return }
  file.sync()
}

// Makes it if it's missing.
fn open_claim_file(folders: Spool, id: Str) -> io.File {
  claim never uses files except [io.Folder.make_folders, io.Folder.open_to_write]
  claim before io.Folder.make_folders(_, path) { path == "claims" }
  claim before io.Folder.open_to_write(_, path) { path == "claims/{id}" }

  folders.top.make_folders(claims_folder, durable: false)
  folders.top.open_to_write("{claims_folder}/{id}", durable: false)
}

fn remove_claim_file(folders: Spool, id: Str) {
  claim never uses files except [files.read, io.Folder.remove]
  claim before io.Folder.remove(_, path) { path == "claims/{id}" }

  folders.top.remove("{claims_folder}/{id}", durable: false)
}

fn claim_file_names(folders: Spool) -> List<Text> {
  if folders.top.exists(claims_folder) { folders.top.list_names(claims_folder) } else { [] }
}

// Returns none if there's no regular file there that may be read.
fn try_open(folders: Spool, path: Str) -> io.File? {
  folders.top.open(path) catch io.Error {
    reason: :missing | :link | :is_folder | :not_file | :denied,
    ..,
  } {
    none
  }
}
