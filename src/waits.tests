// What a report says of waits while no worker was running, or the checker failed or was down.
import server/scenarios { HostProcess, remove_file, run_command, start_command, wait, write_file }
import ./newsroom {
  answer, arrive, contents, reported, stop, swamp, with_spool, work_for, work_until_idle,
}

const no_worker = "no worker was running"
const queue = "earlier comments came first"
const failed = "an earlier check failed"
const down = "the checker was down"

test "a wait for the first worker isn't blamed on other comments" with scenarios {
  with_spool("--target 1s", () => {
    arrive("a")
    wait(3s)
    expect reported("a").why == no_worker
    expect work_until_idle().stdout == "a "
    expect reported("a").why == no_worker
  })
}

// It stays in one check for as long as a comment hangs.
fn start_patient_worker() -> HostProcess { start_command("work s --check checker --timeout 1h") }

test "workers come and go, and just a wait that's mostly without one is put down to that"
    with scenarios {
  periods = [30s, 10s, 50s, 40s].map(length => (length, each(0..=2)))
  with_spool("--interval 1h", () => {
    for id in ["h1", "h2"] { arrive(id, "hang") }
    wait(10m)
    arrive("a")

    var workers = List<HostProcess>()
    for (length, crew) in periods {
      while workers.size < crew { workers.push(start_patient_worker()) }
      while workers.size > crew { stop(workers.remove(0)) }
      wait(length)
    }

    unattended = periods.sum(((length, crew)) => if crew == 0 { length.seconds() } else { 0 })
    expected = if unattended > 65 { no_worker } else { queue }
    expect reported("a").why == expected

    // The answer is the same after its check, whatever happens later.
    for worker in workers { stop(worker) }
    for path in ["inbox/h1", "inbox/h2", "catch-up/h1", "catch-up/h2"] { remove_file("s/{path}") }
    expect work_until_idle().stdout == "a "
    wait(10m)
    expect reported("a").why == expected
  })
}

test "that replaces the reasons about turns and catch-up, and no others" with scenarios {
  with_spool("--fresh 1h", () => {
    swamp()
    arrive("turn")
    write_file("s/catch-up/behind", contents("behind"))
    write_file("s/set-aside/retried", contents("retried"))
    expect run_command("retry s").exit_code == 0
    arrive("reply", parent: "turn")
    wait(1m)
    expect reported("reply").why == "its parent turn isn't released"
    for _ in 0..2 {
      expect reported("turn").why == no_worker and reported("behind").why == no_worker
      expect reported("retried").why == "it was set aside, and then retried"
      expect work_until_idle().exit_code == 0
    }

    expect reported("reply").why == "its parent had to be released first"
  })
}

test "a worker that's killed counts until its last entry in the history" with scenarios {
  (dead_for, expected) = each((5s, queue), (25s, no_worker))
  with_spool("--interval 1h", () => {
    for id in ["a", "b", "c"] { arrive(id) }
    worker = start_command("SECONDS=20 work s --check checker")
    wait(22s)
    worker.signal(:kill)
    wait(dead_for - 2s)
    expect reported("c").why == expected
    expect work_until_idle().stdout == "b c " and reported("c").why == expected
  })
}

test "a worker in a long check is running, even if the history is rotated" with scenarios {
  with_spool("--interval 1h", () => {
    arrive("h", "hang")
    worker = start_patient_worker()
    arrive("a")
    wait(1s)
    remove_file("s/history.jsonl")
    wait(1m)
    expect reported("a").why == queue
    stop(worker)
    expect reported("a").why == queue

    // With no entry left, nothing says that a worker ever ran.
    remove_file("s/history.jsonl")
    expect reported("a").why == no_worker
  })
}

test "a check that an earlier version recorded keeps its reason" with scenarios {
  with_spool("", () => {
    write_file("s/released/a", contents("a"))
    write_file(
      "s/history.jsonl",
      `{"event":"checked","at":"2026-01-01T00:00:00.000Z","id":"a","article":"a",`
        + `"waited_ms":9000,"cause":"queue"}`,
    )
    expect reported("a").why == queue
  })
}

test "a comment that has rested goes by its latest rest, until it's set aside" with scenarios {
  (first, latest) = (each(1, 75), each(1, 75))
  with_spool("--tries 3 --pause 1h --max-pause 1h", () => {
    arrive("a")
    for code in [first, latest] {
      answer("a", code)
      expect work_for(10s) == "a " and reported("a").why == if code == 75 { down } else { failed }
      expect run_command("resume s").exit_code == 0
    }

    // Neither an interruption nor a long time with no worker changes that.
    expect work_for(500ms) == "a "
    wait(1h)
    expected = if latest == 75 { down } else { failed }
    expect reported("a").why == expected

    is_set_aside = each(false, true)
    if is_set_aside {
      answer("a", 1)
      expect run_command("init s --tries 1").exit_code == 0 and work_until_idle().stdout == "a "
      expect run_command("retry s").exit_code == 0
    }

    answer("a", 0)
    expect work_until_idle().stdout == "a "
    expect reported("a").why
      == if is_set_aside { "it was set aside, and then retried" } else { expected }
  })
}

test "just a wait that outages mostly cover is put down to them" with scenarios {
  (busy_for, expected) = each((35s, down), (45s, queue))
  with_spool("--pause 1h --max-pause 1h --interval 1h", () => {
    answer("d", 75)
    for id in ["d", "h"] {
      arrive(id, if id == "h" { "hang" } else { "" })
    }

    arrive("a")
    arrive("reply", parent: "a")
    worker = start_patient_worker()
    for _ in 0..2 {
      wait(21s)
      expect run_command("resume s").exit_code == 0
      if worker.stdout() == "d d " { remove_file("s/catch-up/d") }
    }

    wait(busy_for)
    expect reported("a").why == expected and reported("reply").why == "its parent a isn't released"

    // The answer is the same after its check.
    stop(worker)
    remove_file("s/catch-up/h")
    expect work_until_idle().stdout == "a reply "
    wait(10m)
    expect reported("a").why == expected
      and reported("reply").why == "its parent had to be released first"
  })
}

test "an outage replaces the reasons about turns and catch-up, unless no worker was running"
    with scenarios {
  with_spool("--pause 1h --max-pause 1h --interval 1h --fresh 1h", () => {
    swamp()
    answer("d", 75)
    arrive("d")
    expect work_until_idle().exit_code == 4
    arrive("turn")
    write_file("s/catch-up/behind", contents("behind"))
    expect work_for(1m) == "" and reported("turn").why == down and reported("behind").why == down
    wait(2m)
    expect reported("turn").why == no_worker
      and reported("behind").why == no_worker
      and reported("d").why == down
  })
}
