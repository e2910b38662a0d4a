// These kill workers, cut the power and fail the disk at each of a worker's steps.
import io
import tasks
import server/scenarios { main_host, power_loss, read_file, run_command, wait, write_file }
import ./newsroom {
  answer, arrive, contents, history_has, ids_in, swamp, with_spool, work_until_idle,
}
import ./spool { Place }

// Every ID that's in a folder, once for each folder that has it. A submit that fails may leave a
// hidden draft, which isn't a comment.
fn everywhere() -> Text {
  Place.all.map(ids_in)
    .join(" ")
    .words()
    .filter(name => not name.starts_with("."))
    .sorted()
    .join(" ")
}

// On the simulated disk, a power cut between a move's two syncs leaves both names. The next worker
// sets one aside as a duplicate.
fn somewhere() -> Text {
  var ids = everywhere().words().list()
  ids.dedup()
  ids.join(" ")
}

fn submit(id: Str, text: Str = "", options: Str = "") {
  expect run_command("submit s {id} --article x {options}", input: text).exit_code == 0
}

fn submit_thread() {
  submit("reply", options: "--parent first")
  submit("first")
  submit("spam", "spam")
  submit("to-spam", options: "--parent spam")
}

fn expect_thread_is_safe() {
  expect somewhere() == "first reply spam to-spam"
  expect ids_in(:released) is "" | "first" | "first reply"
}

// A checker that's killed sets its comment aside, so the operator has to ask for another try.
fn carry_on() {
  expect work_until_idle().exit_code == 0
  expect run_command("retry s").exit_code == 0
  expect work_until_idle().exit_code == 0
}

fn expect_thread_is_finished() {
  carry_on()
  expect everywhere() == "first reply spam to-spam"
  expect ids_in(:released) == "first reply" and ids_in(:rejected) == "spam"
  expect run_command("report s").stdout.contains("its parent spam was rejected")
}

test "whatever fails, no comment is lost and no reply comes before its parent" with scenarios {
  set_time_limit(300s)
  with_spool("", () => {
    submit_thread()
    _ = simulate(work_until_idle)
    expect_thread_is_safe()
    power_loss()
    expect_thread_is_safe()
    expect_thread_is_finished()
  })
}

test "the same holds with two workers at once" with scenarios {
  set_time_limit(300s)
  with_spool("", () => {
    submit_thread()
    _ = simulate(() => tasks.map_index(2, _ => work_until_idle()))
    expect_thread_is_safe()
    power_loss()
    expect_thread_is_safe()
    expect_thread_is_finished()
  })
}

test "whatever fails under overload, no comment is lost on its way to catch-up" with scenarios {
  set_time_limit(300s)
  with_spool("--fresh 1s", () => {
    for id in ["a", "b", "c"] { submit(id) }
    wait(5s)
    swamp()
    _ = simulate(() => tasks.all(work_until_idle, () => run_command("submit s d --article x")))
    power_loss()
    expect somewhere().starts_with("a b c")
    carry_on()
    expect ids_in(:released) is "a b c" | "a b c d" and everywhere() == ids_in(:released)
  })
}

test "a verdict outlasts a power cut" with scenarios {
  with_spool("", () => {
    submit_thread()
    expect work_until_idle().exit_code == 0
    power_loss()
    expect ids_in(:released) == "first reply" and ids_in(:rejected) == "spam"
  })
}

test "so do a checked comment's bytes, though its sender didn't sync them" with scenarios {
  (text, place) = each(("ok", Place.released), ("spam", Place.rejected), ("crash", Place.set_aside))
  with_spool("--tries 1", () => {
    main_host().run_function(() => {
      io.create_new("s/inbox/a", replacing: none).add(contents("a", text))
      io.sync("s/inbox")
    })

    expect work_until_idle().stdout == "a "
    power_loss()
    expect read_file("s/{place.file("a")}") == contents("a", text)
  })
}

// A submit syncs the inbox, and so gives up the old name of a move that the worker left unsynced.
test "a power cut loses nothing after a worker is killed and another comment comes" with scenarios {
  with_spool("", () => {
    submit("a")
    _ = simulate(only: [:crash], work_until_idle)
    submit("b")
    power_loss()
    expect somewhere() == "a b"
  })
}

test "whatever fails, nothing is set aside without its reason" with scenarios {
  with_spool("", () => {
    submit("a", "crash")
    submit("b", options: "--parent a")
    _ = simulate(work_until_idle)
    power_loss()
    for id in ids_in(:set_aside).words() {
      expect (read_file("s/history.jsonl") else "").lines()
        .any(line => line.contains("set_aside") and line.contains("\"id\":\"{id}\""))
    }
  })
}

test "whatever fails while the checker is down, no comment is lost or held for ever"
    with scenarios {
  set_time_limit(300s)
  with_spool("--tries 1", () => {
    submit_thread()
    answer("all", 75)
    _ = simulate(() => {
      _ = tasks.map_index(2, _ => work_until_idle())
      wait(3s)
      work_until_idle()
    })

    power_loss()
    expect somewhere() == "first reply spam to-spam"

    // A checker that's killed, hangs or can't do its own I/O doesn't answer 75, and uses the one
    // try.
    for id in ids_in(:set_aside).words() {
      top = if id.ends_with("spam") { "spam" } else { "first" }
      expect ["was killed", "took too long", "exited with 1"].any(
        how => history_has("\"id\":\"{top}\",\"reason\":\"the checker {how}")
      )
    }

    expect run_command("retry s").exit_code == 0
    answer("all", 0)
    wait(1m)
    expect work_until_idle().exit_code == 0
    expect everywhere() == "first reply spam to-spam" and ids_in(:released) == everywhere()
  })
}

test "whatever fails, a comment that has gone to rest has used its try" with scenarios {
  with_spool("--tries 2 --pause 1m", () => {
    submit("a", "crash")
    answer("b", 75)
    submit("b")
    _ = simulate(work_until_idle)
    power_loss()
    if ids_in(:catch_up).starts_with("a") and not history_has("put_back") {
      expect read_file("s/tries/a")?.contains(`"used":1`) == true
    }
  })
}
