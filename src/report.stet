// Who waited, and why.
import json
import unicode
import ./absences { Absences }
import ./attendance
import ./backlog { Lane }
import ./history { Checked, Entry, ModeChanged }
import ./reasons { Awaited, Cause, Evidence, Wait, Why }
import ./schedule
import ./spells { Spells }
import ./spool { Found, Place, Spool }
import ./state
import ./status { Status, seconds }

// The latest that the history says of each comment.
type Past {
  now: Moment,
  absences: Absences = Absences(),
  checked: Map<Text, Checked> = Map(),
  set_aside: Map<Text, Text> = Map(),  // the reasons, by ID
  put_back: Map<Text, Text> = Map(),
  mode_changes: List<ModeChanged> = [],
  outages: Map<Moment, Moment?> = Map(),  // when each began, and when it ended
  down: Spells = Spells(),
  damaged_lines: Int = 0,
}

fn Past.of(folders: Spool, current: Status) -> Past {
  has_worker = attendance.has_worker(folders, state.lock(folders))
  var past = Past { now: Clock.now() }
  history.each_line(folders, line => {
    entry = json.decode_saved<Entry>(line) catch _ {
      past.damaged_lines += 1
      return
    }

    past.absences.note(entry)
    match take entry {
      :checked(checked) => past.checked[checked.id] = checked
      :set_aside(moved) => past.set_aside[moved.id] = moved.reason
      :put_back(moved) => past.put_back[moved.id] = moved.reason
      :mode_changed(change) => past.mode_changes.push(change)
      :outage_ended(ended) => past.outages[ended.began] = ended.at
      :rested(_) | :worker_started(_) | :worker_stopped(_) => {}
    }
  })

  if not has_worker { past.absences.add_until(past.now) }
  if current.health.outage is some(lasting) { past.outages[lasting.began] = none }
  for began, ended in past.outages { past.down.add(began, ended else past.now) }
  past
}

// One comment. A part is none if its file can't be read, or its history has been removed.
data Row { id: Text, place: Place, article: Text? = none, waited: Duration? = none, why: Why }

const no_history = "the history doesn't say"

fn Past.evidence(self, id: Str, cause: Cause, arrived: Moment?, waited: Duration) -> Evidence {
  Evidence {
    cause,
    put_back: @put_back.get(id),
    is_mostly_unattended: arrived is some(start) and @absences.fill_most_of(start, waited),
    is_mostly_in_outages: arrived is some(start) and @down.fill_most_of(start, waited),
  }
}

fn Past.checked_row(self, id: Str, place: Place) -> Row {
  checked = @checked.get(id) else return Row { id, place, why: :other(no_history) }
  Row {
    id,
    place,
    article: checked.article,
    waited: checked.waited_ms,
    why: @evidence(id, checked.cause, checked.arrived, checked.waited_ms).why(),
  }
}

// Workers don't stop for a report, so the comment may have moved on since it was listed.
fn find(folders: Spool, id: Str, listed: Place, max_bytes: Size) -> Found? {
  for place in Place.all[Int(listed)..] {
    match folders.read(place, id, max_bytes) {
      :found(found) => return found
      :unreadable(_) => return none
      :missing => {}
    }
  }

  none
}

fn Past.why_waiting(
  self,
  folders: Spool,
  id: Str,
  lane: Lane,
  found: Found?,
  current: Status,
) -> Why {
  file = found else return :other("it's incomplete, or isn't a comment")
  wait = Wait {
    record: current.records.get(id),
    // That's only worked out when a comment is claimed.
    is_mostly_for_parent: false,
    lane,
    mode: current.shared.gauge.mode,
  }

  evidence = @evidence(id, wait.cause(), file.arrived, schedule.wait_since(file.arrived, @now))
  Evidence { ..evidence, awaited: awaited_parent(folders, file) }.why()
}

// Returns none unless it's a reply whose parent isn't released.
fn awaited_parent(folders: Spool, file: Found) -> Awaited? {
  id = try file.comment.parent
  if folders.has(:released, id) { return none }
  Awaited { id, has_arrived: Place.all.any(place => folders.has(place, id)) }
}

fn Past.row(self, folders: Spool, id: Str, place: Place, current: Status, max_bytes: Size) -> Row {
  if place is :released | :rejected { return @checked_row(id, place) }

  found = find(folders, id, place, max_bytes)
  article = found?.comment.article
  if place == :set_aside {
    return Row { id, place, article, why: :other(@set_aside.get(id) else no_history) }
  }

  lane = Lane.all.first_where(lane => lane.place == place)
    else return Row { id, place, article, why: :other("it's being checked") }
  waited = found.map(file => schedule.wait_since(file.arrived, @now))
  Row { id, place, article, waited, why: @why_waiting(folders, id, lane, found, current) }
}

// `top` is the most rows that a table may have.
pub fn text(folders: Spool, top: Size) -> Text {
  rules = folders.settings()
  current = Status.of(folders)

  // This is read second, so it covers every comment that was listed.
  past = Past.of(folders, current)
  rows = Place.all.flat_map(
    place => current.ids[place].map(id => past.row(folders, id, place, current, rules.max_bytes))
  )
  late = rows
    .filter(row => row.waited is some(wait) and wait > rules.target)
    .sorted_by(row => -(row.waited else 0s))
  set_aside = rows
      .filter(row => row.place == :set_aside)
      .map(row => cells(row.id, row.article else "?", row.why.in_full()))
    + current.duplicates.map(path => cells(path, "?", "its ID was taken"))

  var out = current.text()
  out += section(
    "Articles",
    ["ARTICLE", "CHECKED", "WAITING", "SET ASIDE", "MEDIAN WAIT", "LONGEST"],
    by_article(rows),
    top,
  )
  out += section(
    "Why comments waited over {rules.target}",
    ["COMMENTS", "WHY"],
    by_reason(late),
    top,
  )
  out += section(
    "Who waited over {rules.target}",
    ["ID", "ARTICLE", "WAITED", "NOW IN", "WHY"],
    late.map(late_cells),
    top,
  )
  out += section("Set aside", ["ID", "ARTICLE", "WHY"], set_aside, top)
  out += section("Changes of mode", ["AT", "TO"], past.mode_changes.reversed().map(mode_cells), top)
  out += section("Outages", ["FROM", "TO"], past.outages.map(outage_cells).reversed(), top)
  if past.damaged_lines > 0 {
    out += "\nLeft out {past.damaged_lines.with_noun("damaged line", "damaged lines")} of the history.\n"
  }

  out
}

fn cells(id: Str, article: Str, why: Str) -> List<Text> { [id, article, why] }

fn late_cells(row: Row) -> List<Text> {
  [row.id, row.article else "?", wait_cell(row.waited), row.place.folder, row.why.in_full()]
}

fn mode_cells(change: ModeChanged) -> List<Text> { [time_cell(change.at), "{change.mode}"] }

fn outage_cells(began: Moment, ended: Moment?) -> List<Text> {
  [time_cell(began), ended.map(time_cell) else "-"]
}

fn time_cell(time: Moment) -> Text { "{time.round_down(1ms)}" }

fn wait_cell(wait: Duration?) -> Text { wait.map(seconds) else "-" }

// The busiest article comes first.
fn by_article(rows: [Row]) -> List<List<Text>> {
  groups = rows
    .group_by(row => row.article else "?")
    .entry_list()
    .sorted_by(group => (-group.value.size, group.key[..]))
  groups.map(group => article_cells(group.key, group.value))
}

fn article_cells(article: Str, rows: [Row]) -> List<Text> {
  waits = rows.filter_map(row => row.waited).sorted()
  [
    article,
    "{rows.count(row => row.place is :released | :rejected)}",
    "{rows.count(row => row.place is :inbox | :catch_up | :checking)}",
    "{rows.count(row => row.place == :set_aside)}",
    wait_cell(waits.get(waits.size / 2)),
    wait_cell(waits.last()),
  ]
}

fn by_reason(rows: [Row]) -> List<List<Text>> {
  var counts = Map<Text, Int>()
  for row in rows { counts.increment(row.why.in_general()) }
  counts.entry_list().sorted_by(count => -count.value).map(count => ["{count.value}", count.key])
}

// Returns nothing if there are no rows.
fn section(title: Str, heading: List<Text>, rows: [List<Text>], top: Size) -> Text {
  if rows.is_empty() { return "" }
  more = if rows.size > top { "and {rows.size - top} more\n" } else { "" }
  "\n{title}\n{unicode.format_table([heading] + rows.first_items(top), [])}{more}"
}
