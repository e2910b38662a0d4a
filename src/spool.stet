// The spool's folders. A comment is one file, and the folder that it's in says what has become of
// it. A rename is atomic, so it's in exactly one of them whenever a worker is killed.
import file_details
import io
import json
import system { FileTime }
import ./comment { Comment, Id }
import ./held_log { Hold }
import ./safety
import ./settings { Settings }
import ./state { Lock }
import ./tries { Tries }

// These are in the order that a comment goes through them.
pub table Place | folder: Str {
  inbox         | "inbox"
  catch_up      | "catch-up"
  checking      | "checking"
  released      | "released"
  rejected      | "rejected"
  set_aside     | "set-aside"
}

pub fn Place.file(self, id: Str) -> Text { "{@folder}/{id}" }

const settings_file = "settings.json"
const duplicates_folder = "duplicates"
const claims_folder = "claims"

// How long a sender may pause, if Linux won't say whether it has the file open.
const writer_pause = 2s

// Other programs fill the inbox, so every file is reached through `top`, which follows no link.
pub type Spool { pub readonly top: io.Folder }

pub data NotASpool {}
pub data BadSettings { cause: json.Error }
pub data IdTaken { id: Text }

// Makes a spool, or gives an existing one new settings.
pub fn create(path: Path, chosen: Settings) {
  claim never uses files except [
    io.Folder.open_or_create,
    io.Folder.make_folders,
    io.Folder.save_new,
    io.Folder.save,
  ]
  claim before io.Folder.save_new(_, name) { name == "state" }
  claim before io.Folder.save(_, name) { name == "settings.json" }

  top = io.Folder.open_or_create(path)
  for place in Place.all { top.make_folders(place.folder) }
  state.create(top)

  // This comes last, since it's what marks the folder as a spool.
  top.save(settings_file, "{json.encode(chosen)}\n")
}

pub fn Spool.open(path: Path) -> Spool {
  claim never uses files except [files.read, io.Folder.open_to_edit]

  top = io.Folder.open_to_edit(path)
  if not top.exists(settings_file) { fail NotASpool {} }
  Spool { top }
}

pub fn Spool.settings(self) -> Settings {
  json.decode_saved<Settings>(@top.read(settings_file)) catch json.Error(cause) {
    fail BadSettings { cause }
  }
}

// A comment counts as being in checking/ for all of its check, even while its checker has removed
// the file to write a new one.
pub fn Spool.has(self, place: Place, id: Str) -> Bool {
  // The claim on releases relies on this.
  claim if succeeds and result and place == :released {
    any io.Folder.exists(_, path) returned true { path == "released/{id}" }
  }

  @top.exists(place.file(id)) or (place == :checking and @is_being_checked(id))
}

// Like `has`, but a folder in the inbox is left alone. Linux only moves one for someone who may
// write in it.
pub fn Spool.is_waiting(self, place: Place, id: Str) -> Bool {
  details = @top.stat(place.file(id)) else return false
  place != :inbox or details.kind != :folder
}

// Puts a comment in the inbox. It's on the disk when this returns.
pub fn Spool.deliver(self, id: Id, new: Comment, is_urgent: Bool = false) {
  claim never uses files except [files.read, io.File.lock, io.Folder.save_new]
  claim before io.Folder.save_new(_, path) { path == "inbox/{id}" and not id.starts_with(".") }
  claim if succeeds { io.Folder.save_new(durable: true) returned _ }

  if Place.all.any(place => @has(place, id)) { fail IdTaken { id } }
  @top.save_new(Place.inbox.file(id), new.file(is_urgent)) catch io.Error { reason: :exists, .. } {
    fail IdTaken { id }
  }
}

// The IDs in a folder, sorted.
pub fn Spool.ids(self, place: Place) -> List<Text> {
  @top.list_names(place.folder).filter(name => not comment.is_hidden(name))
}

pub fn Spool.hidden_count(self) -> Size {
  @top.list_names(Place.inbox.folder).count(comment.is_hidden)
}

// Their paths below the spool. Only the folders in duplicates/ are ours.
pub fn Spool.duplicates(self) -> List<Text> {
  if not @top.exists(duplicates_folder) { return [] }
  @top.list(duplicates_folder).filter(entry => entry.stat.kind == :folder).flat_map(repeat => {
    folder = "{duplicates_folder}/{repeat.name}"
    @top.list_names(folder).map(id => "{folder}/{id}")
  })
}

pub data Found { bytes: List<u8>, comment: Comment, arrived: Moment }
pub type Contents = found(Found) | missing | unreadable(reason: Text)

// Only fails if something is wrong with the disk, and not with this one file.
pub fn Spool.read(self, place: Place, id: Str, max_bytes: Size) -> Contents {
  // A sender has no say in the date of a comment in the inbox, which is the kernel's own stamp.
  // Anywhere else, it's no later than that.
  claim if succeeds and result is :found(found) {
    any file_details.metadata_of<io.File>(_) returned details {
      found.arrived <= details.changed.moment()
        and if place == :inbox { found.arrived == details.changed.moment() }
    }
  }

  // The bytes are all that was read from that comment's file.
  claim if succeeds and result is :found(found) {
    any io.Folder.open(_, path) returned opened {
      path == "{place.folder}/{id}" and any io.File.read_all(file, _) returned bytes {
        file.name == opened.name and bytes == found.bytes
      }
    }
  }

  {
    file = @top.open(place.file(id))
    bytes = file.read_all(max_bytes)
    details = file_details.metadata_of(file)

    // A sender can set `modified` to any time. The kernel sets `changed`, but does so again at each
    // move, so past the inbox the arrival is what `keep_arrival` put in `modified`.
    stamp = details.changed.moment()
    arrived = if place == :inbox { stamp } else { min(details.modified.moment(), stamp) }
    Contents.found(Found { comment: json.decode<Comment>(bytes), bytes, arrived })
  } catch e {
    match e {
      json.Error(cause) => :unreadable("it isn't a comment: {cause}")
      io.Error(cause) => match cause.reason {
        :missing => :missing
        :too_large => :unreadable("it's larger than {max_bytes} bytes")
        :link | :is_folder | :not_file => :unreadable("it isn't a regular file")
        :denied => :unreadable("the worker may not read it")
        :changed => :unreadable("it kept changing while it was read")
        else => fail cause
      }
    }
  }
}

// Whether a sender may still be writing this file in the inbox.
pub fn Spool.is_arriving(self, id: Str) -> Bool {
  path = Place.inbox.file(id)
  details = @top.stat(path) else return false
  details.kind == :file
    and (details.modified.moment().is_within_last(writer_pause, Clock.now())
      or @top.is_open_for_writing(path) == true)
}

// Returns false if someone has taken the comment away.
pub fn Spool.move(self, lock: Lock, id: Str, from: Place, to: Place) -> Bool {
  @move_all(lock, [id], from, to) == 1
}

// Never replaces a file. Returns how many were there to move, once the moves are on the disk.
pub fn Spool.move_all(self, _lock: Lock, ids: [Text], from: Place, to: Place) -> Size {
  var moved = 0
  for id in ids {
    // This comes before the move, or a crash could let the sender's date out of the inbox.
    if from == :inbox and file_details.metadata_in(@top, from.file(id)) is some(details) {
      @keep_arrival(from, id, details.changed.moment())
    }

    // It's new, so any record is left from a comment that has ended.
    if from == :inbox { tries.forget(self, id) }

    // Whenever its worker dies, a comment in checking/ has its marker.
    if to == :checking { _ = @open_marker(id) }
    has_moved = @rename(id, from.folder, to.folder)
    if has_moved { moved += 1 }
    if from == :checking or (to == :checking and not has_moved) { @remove_marker(id) }
  }

  if moved > 0 { @sync_move(from.folder, to.folder) }
  moved
}

// Makes a comment's arrival its file's modification time, which a move leaves alone. Linux only
// lets the file's owner do that. A comment has to be checked anyway, so no failure stops its move.
pub fn Spool.keep_arrival(self, place: Place, id: Str, arrived: Moment) {
  claim never uses files except [file_details.set_metadata]
  claim before file_details.set_metadata<io.Folder>(_, path, mode, _, _, user, group) {
    path == "{place.folder}/{id}" and mode is none and user is none and group is none
  }

  file_details.set_metadata(@top, place.file(id), modified: FileTime.of(arrived)) catch e {
    if e.reason is not :denied | :missing { Log.line("{id} may not keep its arrival: {e}") }
  }
}

// The new name is saved before the old one is given up.
fn Spool.sync_move(self, from: Str, to: Str) {
  @top.sync(to)
  @top.sync(from)
}

fn Spool.rename(self, id: Str, from: Str, to: Str) -> Bool {
  // The comment keeps its ID, stays in this spool, and replaces nothing.
  claim never uses files except [files.read, io.Folder.rename_new]
  claim before io.Folder.rename_new(folder, old_path, new_path, _, into) {
    folder.name == @top.name
      and into is none
      and old_path == "{from}/{id}"
      and new_path == "{to}/{id}"
  }

  @top.rename_new("{from}/{id}", "{to}/{id}", durable: false) catch e {
    if e.reason is :missing and not @top.exists("{from}/{id}") { return false }
    fail e
  }

  true
}

// The first repeat of an ID goes to duplicates/1, the second to duplicates/2, and so on, passing
// over any name that something else has. Returns that folder.
pub fn Spool.set_aside_duplicate(self, _lock: Lock, id: Str, from: Place) -> Text {
  claim never uses files except [files.read, io.Folder.make_folders, io.Folder.sync, Spool.rename]
  claim before io.Folder.make_folders(_, path) { safety.is_for_duplicates(path) }
  claim before Spool.rename(_, _, source, target) {
    source == from.folder and safety.is_for_duplicates(target)
  }

  // The claim on releases relies on this.
  claim before io.Folder.rename_new(_, _, to, _, _) {
    every name: Text { to != "released/{name}" }
  }

  var repeat = 1
  while not @has_room("{duplicates_folder}/{repeat}", id) { repeat += 1 }
  folder = "{duplicates_folder}/{repeat}"
  @top.make_folders(folder)
  if @rename(id, from.folder, folder) { @sync_move(from.folder, folder) }
  folder
}

fn Spool.has_room(self, folder: Str, id: Str) -> Bool {
  details = @top.stat(folder) else return true
  details.kind == :folder and not @top.exists("{folder}/{id}")
}

// An flock on a comment's file, and one on its marker, which lasts even if the checker replaces
// that file. A comment with neither was left by a worker that has died.
pub type Claim { file: io.File, _marker: io.File, _log: Hold }

pub spec fn is_synced(held: Claim) -> Bool {
  any io.File.sync(file) returned _ { file.name == held.file.name }
}

// Returns none if someone else holds it.
pub fn Spool.claim(self, _lock: Lock, id: Str) -> Claim? {
  claim if succeeds and result is some(held) {
    (any io.Folder.open(_, path) returned file {
      path == "checking/{id}" and file.name == held.file.name
    })
      and any io.File.lock(file, _, is_shared) returned _ {
        file.name == held.file.name and not is_shared
      }
  }

  file = @top.open(Place.checking.file(id))
  file.lock(0s) catch io.Error { reason: :busy, .. } { return none }
  marker = @open_marker(id)
  marker.lock()  // Only `is_being_checked` can be in the way, for a moment.
  Claim { file, _marker: marker, _log: Hold() }
}

// An empty file in claims/, which tells a comment in checking/ from a file that a checker has made.
fn Spool.open_marker(self, id: Str) -> io.File {
  claim never uses files except [io.Folder.make_folders, io.Folder.open_to_write]
  claim before io.Folder.make_folders(_, path) { path == "claims" }
  claim before io.Folder.open_to_write(_, path) { path == "claims/{id}" }

  @top.make_folders(claims_folder, durable: false)
  @top.open_to_write("{claims_folder}/{id}", durable: false)
}

fn Spool.remove_marker(self, id: Str) {
  claim never uses files except [files.read, io.Folder.remove]
  claim before io.Folder.remove(_, path) { path == "claims/{id}" }

  @top.remove("{claims_folder}/{id}", durable: false)
}

pub fn Spool.marked_ids(self) -> List<Text> {
  if @top.exists(claims_folder) { @top.list_names(claims_folder) } else { [] }
}

// Its lock is shared, so that one such look isn't taken for a claim by another.
pub fn Spool.is_being_checked(self, id: Str) -> Bool {
  marker = @try_open("{claims_folder}/{id}") else return false
  marker.lock(0s, shared: true) catch io.Error { reason: :busy, .. } { return true }
  false
}

// Whether a worker holds this comment in checking/, or its sender does.
pub fn Spool.is_claimed(self, _lock: Lock, id: Str) -> Bool {
  if @is_being_checked(id) { return true }
  file = @try_open(Place.checking.file(id)) else return false
  file.lock(0s) catch io.Error { reason: :busy, .. } { return true }
  false
}

// Returns none if there's no regular file there that may be read.
fn Spool.try_open(self, path: Str) -> io.File? {
  @top.open(path) catch io.Error {
    reason: :missing | :link | :is_folder | :not_file | :denied,
    ..,
  } {
    none
  }
}

// Syncs whatever a checker has put in place of a comment's file, unless that's the one `synced`.
fn Spool.sync_replacement(self, id: Str, synced: read io.File? = none) {
  file = @try_open(Place.checking.file(id)) else return
  if synced is some(original) and original.stat().is_same_file(file.stat()) { return }
  file.sync()
}

// When a comment was released, or none if it hasn't been. A rename sets a file's `changed`.
pub fn Spool.released_at(self, id: Str) -> Moment? {
  file_details.metadata_in(@top, Place.released.file(id))?.changed.moment()
}

pub type Release = released | parent_gone | changed

// Moves nothing unless the comment's parent is released, and it's still what the checker passed.
pub fn Spool.release(self, held: Claim, id: Str, passed: Found) -> Release {
  claim before Spool.settle {
    last Spool.read(_, :checking, id, _) returned :found(latest) and latest.bytes == passed.bytes
  }

  if passed.comment.parent is some(parent) {
    if not @has(:released, parent) { return :parent_gone }

    // The parent's worker may have died before its sync. A power cut mustn't keep only the reply.
    @top.sync(Place.released.folder)
  }

  // A sender that opened the file in the inbox can still write to it.
  match @read(:checking, id, passed.bytes.size) {
    :found(latest) if latest.bytes == passed.bytes => @settle(held, id, :released)
    :found(_) | :unreadable(_) => return :changed
    :missing => fail @top.error(Place.checking.file(id), :missing)
  }

  :released
}

// Sends a claimed comment to rest in catch-up. Its record comes first, so that no worker finds it
// there without one.
pub fn Spool.rest(self, lock: Lock, held: Claim, id: Str, latest: Tries) {
  held.file.sync()
  tries.save(self, lock, id, latest)
  @move_back(lock, id)
}

// It goes to catch-up, since a sender may have used its name in the inbox again.
pub fn Spool.move_back(self, lock: Lock, id: Str) {
  @sync_replacement(id)

  // On some disks, a power cut during a move leaves both names.
  if @has(:catch_up, id) { _ = @set_aside_duplicate(lock, id, :catch_up) }
  _ = @move(lock, id, :checking, :catch_up)
}

// Files a claimed comment by its verdict. Its sender may not have synced it.
pub fn Spool.settle(self, held: Claim, id: Str, to: Place) {
  held.file.sync()
  @sync_replacement(id, held.file)
  lock = state.lock(self)
  if not @move(lock, id, :checking, to) { fail @top.error(Place.checking.file(id), :missing) }
  tries.forget(self, id)
}
