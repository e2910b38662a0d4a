// A simulated machine with a spool named s, and a checker that does what a comment's text says.
import file_details
import io
import json
import system { FileTime }
import tasks
import server/scenarios {
  CommandResult, HostProcess, main_host, read_file, run_command, start_command, wait, write_file,
}
import ./comment { Comment }
import ./main
import ./spool { Place }

// Prints the comment's ID, and takes $SECONDS over it, or one. If the text is "edit", it adds a
// space to the comment's file, unless that has $EDITS of them. If there's a file exit/ID, or
// else exit/all, it exits with the code in that.
fn checker() -> u8 {
  input = io.read_stdin() catch _ { return 1 }
  given = json.decode<Comment>(input) catch e { panic("the checker was given junk: {e}") }
  id = Env.get("COMMENT_ID") else panic("the checker wasn't given an ID")
  io.write_stdout("{id} ") catch _ { return 1 }
  spaces = input.count(byte => byte == ' ')
  if given.text == "edit" and Env.get("EDITS")?.to_int() != spaces {
    io.open_to_write("s/checking/{id}").write_at(input.size, " ") catch e { panic("{e}") }
  }

  _ = tasks.sleep(
    if given.text == "hang" { 24h } else { 1s * (Env.get("SECONDS")?.to_int() else 1) }
  )
  for name in ["{id}", "all"] {
    code = io.read_text("exit/{name}") catch e {
      if e.reason is :missing { continue }
      return 1
    }

    return u8(code.to_int() else panic("that isn't an exit code"))
  }

  match given.text {
    "spam" => 10
    "crash" => 1
    else => 0
  }
}

pub fn with_spool(options: Str, scene: fn()) {
  scenarios.run(main.main, autostart: false, other_programs: _ => checker(), () => {
    expect run_command("init s {options}") == CommandResult {}
    scene()
  })
}

// The ID's first letter is the article.
pub fn contents(id: Str, text: Str = "", parent: Str? = none) -> Text {
  json.encode(Comment { article: id.first_bytes(1), parent: parent.map(name => copy name), text })
}

pub fn arrive(id: Str, text: Str = "", parent: Str? = none) {
  write_file("s/inbox/{id}", contents(id, text, parent))
  wait(10ms)
}

pub fn arrive_urgent(id: Str, text: Str = "", parent: Str? = none) {
  write_file("s/inbox/{id}", contents(id, text, parent).trim_suffix("}") + `,"urgent":true}`)
  wait(10ms)
}

pub fn arrive_dated(id: Str, from_now: Duration, text: Str = "", parent: Str? = none) {
  arrive(id, text, parent)
  main_host().run_function(() => {
    date = FileTime.of(Clock.now() + from_now)
    file_details.set_times("s/inbox/{id}", date, date)
  })

  wait(10ms)
}

pub fn answer(id: Str, code: Int) { write_file("exit/{id}", "{code}") }

pub fn swamp() { write_file("s/state", `{"gauge":{"mode":"swamped"}}`) }

pub fn work_until_idle() -> CommandResult { run_command("work s --check checker --until-idle") }

// With checks this slow, the milliseconds that the simulated disk takes don't show in any wait.
pub const slow_worker = "SECONDS=20 work s --check checker"

pub fn start_worker() -> HostProcess { start_command("work s --check checker") }

pub fn stop(worker: HostProcess) {
  worker.signal(:term)
  expect worker.wait_for_exit(5s) == 0
}

// Returns the IDs that a worker checked in that time.
pub fn work_for(time: Duration) -> Text {
  worker = start_worker()
  wait(time)
  stop(worker)
  worker.stdout()
}

// How many checks these workers have begun between them.
pub fn check_count(workers: [HostProcess]) -> Int {
  workers.sum(worker => worker.stdout().words().count())
}

pub fn ids_in(place: Place) -> Text {
  prefix = "s/{place.folder}/"
  paths = main_host().edit_disk(disk => disk.files.keys())
  paths.filter_map(path => copy path.strip_prefix(prefix)).sorted().join(" ")
}

pub fn history_has(text: Str) -> Bool { (read_file("s/history.jsonl") else "").contains(text) }

pub data ReportedWait { waited: Text, why: Text }

// What a report says of this comment under "Who waited".
pub fn reported(id: Str) -> ReportedWait {
  rows = run_command("report s").stdout.cut_text("Who waited").1 else panic("nobody waited")
  row = rows.lines().first_where(line => line.starts_with("{id} ")) else panic("{id} didn't wait")
  cells = row.split_text("  ").map(cell => Text(cell.trim())).filter(cell => cell != "")
  [_, _, waited, _, why] = cells else panic("a row has five columns")
  ReportedWait { waited, why }
}
