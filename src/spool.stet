// The spool's folders. A comment is one file, and the folder that it's in says what has become of
// it. This module finds and reads comments, and moves.stet moves them.
import file_details
import io
import json
import ./claims
import ./comment { Comment, Id }
import ./settings { Settings }
import ./state

// These are in the order that a comment goes through them.
pub table Place | folder: Str {
  inbox         | "inbox"
  catch_up      | "catch-up"
  checking      | "checking"
  released      | "released"
  rejected      | "rejected"
  set_aside     | "set-aside"
}

pub fn Place.file(self, id: Str) -> Text { "{@folder}/{id}" }

const settings_file = "settings.json"
pub const duplicates_folder = "duplicates"

// How long a sender may pause, if Linux won't say whether it has the file open.
const writer_pause = 2s

// Other programs fill the inbox, so every file is reached through `top`, which follows no link.
pub type Spool { pub readonly top: io.Folder }

pub data NotASpool {}
pub data BadSettings { cause: json.Error }
pub data IdTaken { id: Text }

// Makes a spool, or gives an existing one new settings.
pub fn create(path: Path, chosen: Settings) {
  claim never uses files except [
    io.Folder.open_or_create,
    io.Folder.make_folders,
    io.Folder.save_new,
    io.Folder.save,
  ]
  claim before io.Folder.save_new(_, name) { name == "state" }
  claim before io.Folder.save(_, name) { name == "settings.json" }

  top = io.Folder.open_or_create(path)
  for place in Place.all { top.make_folders(place.folder) }
  state.create(top)

  // This comes last, since it's what marks the folder as a spool.
  top.save(settings_file, "{json.encode(chosen)}\n")
}

pub fn Spool.open(path: Path) -> Spool {
  claim never uses files except [files.read, io.Folder.open_to_edit]

  top = io.Folder.open_to_edit(path)
  if not top.exists(settings_file) { fail NotASpool {} }
  Spool { top }
}

pub fn Spool.settings(self) -> Settings {
  json.decode_saved<Settings>(@top.read(settings_file)) catch json.Error(cause) {
    fail BadSettings { cause }
  }
}

pub fn Spool.has(self, place: Place, id: Str) -> Bool {
  // The claim on releases relies on this.
  claim if succeeds and result and place == :released {
    any io.Folder.exists(_, path) returned true { path == "released/{id}" }
  }

  if place == :checking { claims.is_in_checking(self, id) } else { @top.exists(place.file(id)) }
}

// Like `has`, but a folder in the inbox is left alone. Linux only moves one for someone who may
// write in it.
pub fn Spool.is_waiting(self, place: Place, id: Str) -> Bool {
  details = @top.stat(place.file(id)) else return false
  place != :inbox or details.kind != :folder
}

// Puts a comment in the inbox. It's on the disk when this returns.
pub fn Spool.deliver(self, id: Id, new: Comment, is_urgent: Bool = false) {
  claim never uses files except [files.read, io.File.lock, io.Folder.save_new]
  claim before io.Folder.save_new(_, path) { path == "inbox/{id}" and not id.starts_with(".") }
  claim if succeeds { io.Folder.save_new(durable: true) returned _ }

  if Place.all.any(place => @has(place, id)) { fail IdTaken { id } }
  @top.save_new(Place.inbox.file(id), new.file(is_urgent)) catch io.Error { reason: :exists, .. } {
    fail IdTaken { id }
  }
}

// The IDs in a folder, sorted.
pub fn Spool.ids(self, place: Place) -> List<Text> {
  @top.list_names(place.folder).filter(name => not comment.is_hidden(name))
}

pub fn Spool.hidden_count(self) -> Size {
  @top.list_names(Place.inbox.folder).count(comment.is_hidden)
}

// Their paths below the spool. Only the folders in duplicates/ are ours.
pub fn Spool.duplicates(self) -> List<Text> {
  if not @top.exists(duplicates_folder) { return [] }
  @top.list(duplicates_folder).filter(entry => entry.stat.kind == :folder).flat_map(repeat => {
    folder = "{duplicates_folder}/{repeat.name}"
    @top.list_names(folder).map(id => "{folder}/{id}")
  })
}

pub data Found { bytes: List<u8>, comment: Comment, arrived: Moment }
pub type Contents = found(Found) | missing | unreadable(reason: Text)

// Only fails if something is wrong with the disk, and not with this one file.
pub fn Spool.read(self, place: Place, id: Str, max_bytes: Size) -> Contents {
  // A sender has no say in the date of a comment in the inbox, which is the kernel's own stamp.
  // Anywhere else, it's no later than that.
  claim if succeeds and result is :found(found) {
    any file_details.metadata_of<io.File>(_) returned details {
      found.arrived <= details.changed.moment()
        and if place == :inbox { found.arrived == details.changed.moment() }
    }
  }

  // The bytes are all that was read from that comment's file.
  claim if succeeds and result is :found(found) {
    any io.Folder.open(_, path) returned opened {
      path == "{place.folder}/{id}" and any io.File.read_all(file, _) returned bytes {
        file.name == opened.name and bytes == found.bytes
      }
    }
  }

  {
    file = @top.open(place.file(id))
    bytes = file.read_all(max_bytes)
    details = file_details.metadata_of(file)

    // A sender can set `modified` to any time. The kernel sets `changed`, but does so again at each
    // move, so past the inbox the arrival is what `moves.keep_arrival` put in `modified`.
    stamp = details.changed.moment()
    arrived = if place == :inbox { stamp } else { min(details.modified.moment(), stamp) }
    Contents.found(Found { comment: json.decode<Comment>(bytes), bytes, arrived })
  } catch e {
    match e {
      json.Error(cause) => :unreadable("it isn't a comment: {cause}")
      io.Error(cause) => match cause.reason {
        :missing => :missing
        :too_large => :unreadable("it's larger than {max_bytes} bytes")
        :link | :is_folder | :not_file => :unreadable("it isn't a regular file")
        :denied => :unreadable("the worker may not read it")
        :changed => :unreadable("it kept changing while it was read")
        else => fail cause
      }
    }
  }
}

// Whether a sender may still be writing this file in the inbox.
pub fn Spool.is_arriving(self, id: Str) -> Bool {
  path = Place.inbox.file(id)
  details = @top.stat(path) else return false
  details.kind == :file
    and (details.modified.moment().is_within_last(writer_pause, Clock.now())
      or @top.is_open_for_writing(path) == true)
}

// When a comment was released, or none if it hasn't been. A rename sets a file's `changed`.
pub fn Spool.released_at(self, id: Str) -> Moment? {
  file_details.metadata_in(@top, Place.released.file(id))?.changed.moment()
}
