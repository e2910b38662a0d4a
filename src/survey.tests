import io
import json
import system { FakeDisk }
import unix { FakeProcess, Process }
import ./comment { Comment }
import ./held_log { HeldLog, Holds }

with Fs, Disk, FileInfo, FileControl = FakeDisk.new(),
  Process = FakeProcess.new(),
  Holds = HeldLog()

type Name = a | b | c | d

// What senders and other workers do between one worker's turns.
type Step =
  | arrives(Name, parent: Name?)
  | goes_stale(Name)
  | moves_on(Name, verdict: Place)
  | turn(has_lost_events: Bool)

type Steps = List<Step> where it.size <= 40

fn parent_of(folders: Spool, place: Place, id: Str) -> Text? {
  :found(found) = folders.read(place, id, 100) else panic("{id} is a comment")
  found.comment.parent
}

fn move(folders: Spool, id: Str, from: Place, to: Place) -> Bool {
  moves.move_all(folders, state.lock(folders), [id], from, to) == 1
}

// Moves the first comment with this ID as a worker or `retry` would, if one could.
fn move_on(folders: Spool, id: Str, verdict: Place) {
  from = Place.all.last_where(place => folders.has(place, id)) else return
  to: Place = match from {
    :inbox | :catch_up => :checking
    :checking => if verdict is :inbox | :checking { :catch_up } else { verdict }
    :set_aside => :catch_up
    :released | :rejected => return
  }

  if not folders.has(to, id) { _ = move(folders, id, from, to) }
}

// What the folders say is ready. Anything else that's waiting has to have a parent to wait for.
fn ready_in(folders: Spool) -> Map<Text, Lane> {
  var ready = Map<Text, Lane>()
  for lane in Lane.all {
    for id in folders.ids(lane.place) {
      expect Place.all.count(place => folders.has(place, id)) == 1
      if parent_of(folders, lane.place, id) is some(parent) and not folders.has(:released, parent) {
        expect parent != id
        expect not folders.has(:rejected, parent) and not folders.has(:set_aside, parent)
      } else {
        ready[id] = lane
      }
    }
  }

  ready
}

fn play(steps: [Step]) {
  spool.create("s", Settings {})
  folders = Spool.open("s")
  var waiting = Survey.of(folders), ids = Set<Text>(), delivered = 0
  for step in steps + [Step.turn(false)] {
    match step {
      :arrives(name, parent) => if not folders.has(:inbox, name.name) {
        new = Comment { article: "x", parent: parent.map(other => copy other.name) }
        io.save_new("s/inbox/{name.name}", json.encode(new))
        delivered += 1
        ids.add(name.name)
      }
      :goes_stale(name) => if not folders.has(:catch_up, name.name) {
        if move(folders, name.name, :inbox, :catch_up) { ids.add(name.name) }
      }
      :moves_on(name, verdict) => {
        move_on(folders, name.name, verdict)
        ids.add(name.name)
      }
      :turn(has_lost_events) => {
        seen = if has_lost_events { Changes { is_incomplete: true } } else { Changes { ids } }
        waiting.update(folders, state.lock(folders), seen, Settings {})
        ids.clear()
        if has_lost_events {
          // A worker does this for each ticket when it picks it, and then hears of any move.
          repeats = waiting.line.front().tickets
            .values()
            .filter(ticket => set_aside_if_repeat(folders, state.lock(folders), ticket))
          moved = Changes { ids: Set.of(repeats.map(ticket => copy ticket.id)) }
          waiting.update(folders, state.lock(folders), moved, Settings {})
        }

        known =
          Map.of(waiting.line.front().tickets.values(), ticket => (copy ticket.id, ticket.lane))
        expect known == ready_in(folders)
        expect Place.all.sum(place => folders.ids(place).size) + folders.duplicates().size
          == delivered
      }
    }
  }
}

test "after each update, a survey agrees with the folders" (steps: Steps) { play(steps) }

test "it catches up with any two moves, whether or not their events were lost" {
  name = each(Name.a, Name.b)
  play([
    :arrives(:a, none),
    :arrives(:b, each(none, some(Name.a))),
    :turn(false),
    each(Step.goes_stale(name), Step.moves_on(name, :checking)),
    :moves_on(each(Name.a, Name.b), each(Place.all)),
    :turn(each(false, true)),
  ])
}

test "a repeat that takes a known comment's place while events are lost is set aside" {
  play([
    :arrives(:b, none),
    :turn(false),
    :moves_on(:b, :checking),
    :moves_on(:b, each(Place.all)),
    :arrives(:b, none),
    :turn(true),
  ])
}
