// Follows the spool's folders with inotify. Listing them at every turn would cost the most just
// when the spool is swamped.
import io
import system
import tasks
import unix { Watch, Watcher }
import ./comment
import ./spool { Place }
import ./state { Lock }

// Whatever happens to a comment, it enters or leaves one of these.
const watched: [Place] = [:inbox, :catch_up, :checking, :released]

pub data Changes {
  ids: Set<Text> = Set(),
  set_aside: Set<Text> = Set(),  // those that have been in set-aside/, even if they've left again
  is_incomplete: Bool = false,   // Anything else may have changed too.
}

pub type Feed {
  top: Path,
  watcher: Watcher,
  folder_watches: List<Int> = [],
  set_aside_watch: Int? = none,
  unseen: Changes,
}

// One of the spool's folders was removed or moved.
pub data FolderGone {}

pub fn Feed.start(top: Path) -> Feed {
  watcher = match Watch.open() {
    :ok(opened) => opened
    :failed(reason) => fail io.error(top, reason)
  }

  var feed = Feed { top, watcher, unseen: Changes { is_incomplete: true } }
  for place in watched { feed.folder_watches.push(feed.watch("{top}/{place.folder}")) }
  feed.set_aside_watch = feed.watch("{top}/{Place.set_aside.folder}")
  feed
}

// Returns when something has changed, after `time`, or when the task is canceled.
pub fn Feed.wait(edit self, time: Duration) { _ = tasks.limit_waits(time, () => @read()) }

// Returns every change since the last call, up to the taking of the lock.
//
// A read can't tell that there's nothing more to come. But the kernel keeps events in order, so
// this causes one of its own, on a watch that's new, and reads as far as that.
pub fn Feed.collect(edit self, _lock: Lock) -> Changes {
  state_file = state.path(@top)
  state_watch = @watch(state_file)
  touch(state_file)

  // If the kernel's queue is full, it drops that event too, and says that some were lost.
  while not @read().any(event => event.id == state_watch or event.kind == :events_lost) {}

  if Watch.remove(@watcher, state_watch) is :failed(reason) { fail io.error(state_file, reason) }
  replace(edit @unseen, Changes {})
}

// Changes nothing, but inotify reports it.
fn touch(path: Path) {
  claim never uses files except [io.open_to_write, io.File.close]
  claim before io.open_to_write(create: may_create) { not may_create }

  io.open_to_write(path, create: false, durable: false).close()
}

fn Feed.watch(self, path: Path) -> Int {
  match Watch.add(@watcher, path) {
    :ok(id) => id
    :failed(reason) => fail io.error(path, reason)
  }
}

// Waits for events, notes what they say, and returns them.
fn Feed.read(edit self) -> List<unix.Change> {
  events = match Watch.read(@watcher) {
    :ok(events) => events
    :timed_out | :canceled => return []
    :failed(reason) => fail io.error(@top, reason)
    :malformed => fail io.error(@top, :other)
  }

  for event in events {
    if event.kind == :events_lost { @unseen.is_incomplete = true }
    if event.kind == :watch_ended and @folder_watches.has(event.id) { fail FolderGone {} }
    name = system.decode_file_name(event.name)
    if name.is_empty() or comment.is_hidden(name) { continue }
    @unseen.ids.add(name)
    if event.id == @set_aside_watch { @unseen.set_aside.add(name) }
  }

  events
}
