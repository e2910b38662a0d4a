// What a report says of waits while no worker was running.
import server/scenarios { HostProcess, remove_file, run_command, start_command, wait, write_file }
import ./newsroom { arrive, contents, stop, swamp, with_spool, work_until_idle }

const no_worker = "no worker was running"
const queue = "earlier comments came first"

// The last column of this comment's row in "Who waited".
fn why(id: Str) -> Text {
  rows = run_command("report s").stdout.cut_text("Who waited").1 else panic("nobody waited")
  row = rows.lines().first_where(line => line.starts_with("{id} ")) else panic("{id} didn't wait")
  copy (row.split_text("  ").last() else panic("a row has columns")).trim()
}

test "a wait for the first worker isn't blamed on other comments" with scenarios {
  with_spool("--target 1s", () => {
    arrive("a")
    wait(3s)
    expect why("a") == no_worker
    expect work_until_idle().stdout == "a "
    expect why("a") == no_worker
  })
}

// It stays in one check for as long as a comment hangs.
fn start_patient_worker() -> HostProcess { start_command("work s --check checker --timeout 1h") }

test "workers come and go, and just a wait that's mostly without one is put down to that"
    with scenarios {
  periods = [30s, 10s, 50s, 40s].map(length => (length, each(0..=2)))
  with_spool("--interval 1h", () => {
    for id in ["h1", "h2"] { arrive(id, "hang") }
    wait(10m)
    arrive("a")

    var workers = List<HostProcess>()
    for (length, crew) in periods {
      while workers.size < crew { workers.push(start_patient_worker()) }
      while workers.size > crew { stop(workers.remove(0)) }
      wait(length)
    }

    unattended = periods.sum(((length, crew)) => if crew == 0 { length.seconds() } else { 0 })
    expected = if unattended > 65 { no_worker } else { queue }
    expect why("a") == expected

    // The answer is the same after its check, whatever happens later.
    for worker in workers { stop(worker) }
    for path in ["inbox/h1", "inbox/h2", "catch-up/h1", "catch-up/h2"] { remove_file("s/{path}") }
    expect work_until_idle().stdout == "a "
    wait(10m)
    expect why("a") == expected
  })
}

test "that replaces the reasons about turns and catch-up, and no others" with scenarios {
  with_spool("--fresh 1h", () => {
    swamp()
    arrive("turn")
    write_file("s/catch-up/behind", contents("behind"))
    write_file("s/set-aside/retried", contents("retried"))
    expect run_command("retry s").exit_code == 0
    arrive("reply", parent: "turn")
    wait(1m)
    expect why("reply") == "its parent turn isn't released"
    for _ in 0..2 {
      expect why("turn") == no_worker and why("behind") == no_worker
      expect why("retried") == "it was set aside, and then retried"
      expect work_until_idle().exit_code == 0
    }

    expect why("reply") == "its parent had to be released first"
  })
}

test "a worker that's killed counts until its last entry in the history" with scenarios {
  (dead_for, expected) = each((5s, queue), (25s, no_worker))
  with_spool("--interval 1h", () => {
    for id in ["a", "b", "c"] { arrive(id) }
    worker = start_command("SECONDS=20 work s --check checker")
    wait(22s)
    worker.signal(:kill)
    wait(dead_for - 2s)
    expect why("c") == expected
    expect work_until_idle().stdout == "b c " and why("c") == expected
  })
}

test "a worker in a long check is running, even if the history is rotated" with scenarios {
  with_spool("--interval 1h", () => {
    arrive("h", "hang")
    worker = start_patient_worker()
    arrive("a")
    wait(1s)
    remove_file("s/history.jsonl")
    wait(1m)
    expect why("a") == queue
    stop(worker)
    expect why("a") == queue

    // With no entry left, nothing says that a worker ever ran.
    remove_file("s/history.jsonl")
    expect why("a") == no_worker
  })
}

test "a check that an earlier version recorded keeps its reason" with scenarios {
  with_spool("", () => {
    write_file("s/released/a", contents("a"))
    write_file(
      "s/history.jsonl",
      `{"event":"checked","at":"2026-01-01T00:00:00.000Z","id":"a","article":"a",`
        + `"waited_ms":9000,"cause":"queue"}`,
    )
    expect why("a") == queue
  })
}
