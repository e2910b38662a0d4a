// A checker that exits with 75 is down, and all the workers wait for it together.
import exec
import unix
import server/scenarios {
  CommandResult, HostProcess, power_loss, read_file, remove_file, run_command, start_command, wait,
  write_file,
}
import ./newsroom {
  answer, arrive, check_count, contents, history_has, ids_in, start_worker, swamp, with_spool,
  work_for, work_until_idle,
}

import ./spool { Place }

fn is_down() -> Bool { (read_file("s/outage.json") else "").contains(`"outage":`) }

// The comment "a" has had 75.
fn begin_outage() {
  arrive("a")
  answer("a", 75)
  expect work_until_idle().exit_code == 4
  remove_file("exit/a")
}

test "each pause is followed by one trial, however many workers there are" with scenarios {
  with_spool("--pause 10s --max-pause 50s", () => {
    begin_outage()
    answer("all", 75)
    for n in 1..=9 { arrive("b{n}") }
    workers = List.filled_by(each(1, 3), _ => start_worker())
    wait(300ms)

    // A check takes a second.
    for done, pause in [10s, 20s, 40s, 50s, 50s] {
      wait(pause - 1s)
      expect check_count(workers) == done
      wait(1s)
      expect check_count(workers) == done + 1
      wait(1s)
    }

    remove_file("exit/all")
    wait(70s)
    expect ids_in(:released).words().count() == 10 and not is_down()
  })
}

test "however long it's down, nothing is set aside and no try is used" with scenarios {
  with_spool("--tries 2 --max-pause 3s", () => {
    answer("all", 75)
    arrive("a")
    arrive("r", parent: "a")
    worker = start_worker()
    wait(2m)
    expect check_count([worker]) > 25 and ids_in(:set_aside) == "" and ids_in(:inbox) == "r"
    answer("all", 1)
    wait(20s)
    expect history_has("exited with 1 (2 tries)")
  })
}

test "any other result of a trial ends the outage, and has its usual effect" with scenarios {
  (text, place) = each(
    ("", Place.released),
    ("spam", Place.rejected),
    ("crash", Place.set_aside),
    ("hang", Place.set_aside),
    ("edit", Place.set_aside),
  )

  with_spool("--tries 1", () => {
    begin_outage()
    remove_file("s/catch-up/a")
    arrive("b", text)
    wait(2s)
    expect work_until_idle().exit_code == 0 and ids_in(place) == "b" and not is_down()
  })
}

test "the others wait for a trial, and another is due if it's cut short" with scenarios {
  with_spool("", () => {
    begin_outage()
    remove_file("s/catch-up/a")
    for id in ["b", "c"] { arrive(id, "hang") }
    first = start_worker()
    wait(3s)
    others = [start_worker(), start_worker()]
    wait(20s)
    expect first.stdout() == "b " and check_count(others) == 0

    first.signal(each(unix.SignalKind.term, unix.SignalKind.kill))
    wait(1.5s)
    expect check_count(others) == 1
    wait(20s)
    expect check_count(others) == 1 and is_down()
  })
}

test "a trial whose checker can't be started leaves another due" with scenarios {
  with_spool("", () => {
    begin_outage()
    wait(2s)
    Exec.register("broken", exec.Script { runnable: false })
    expect run_command("work s --check broken").exit_code == 1 and is_down()
    expect work_until_idle().stdout == "a " and not is_down()
  })
}

test "a check that was already running neither ends nor lengthens the outage" with scenarios {
  (code, place) =
    each((0, Place.released), (10, Place.rejected), (1, Place.set_aside), (75, Place.catch_up))

  with_spool("--tries 1 --pause 30s", () => {
    arrive("slow")
    answer("slow", code)
    slow = start_command("SECONDS=20 work s --check checker")
    wait(1s)
    arrive("a")
    answer("a", 75)
    quick = start_worker()
    wait(2s)
    arrive("b")
    wait(28s)
    expect ids_in(place).words().has("slow") and check_count([slow, quick]) == 2
    wait(1.5s)
    expect check_count([slow, quick]) == 3
  })
}

test "an outage outlasts a power cut, and setting the date doesn't lengthen it" with scenarios {
  with_spool("--pause 1m", () => {
    begin_outage()
    if each(true, false) { power_loss() } else { scenarios.move_clock(-1h) }
    remove_file("s/catch-up/a")
    arrive("b")
    expect work_for(55s) == "" and work_for(10s) == "b "
  })
}

test "the mode changes and stale comments move meanwhile" with scenarios {
  with_spool("--pause 1h --max-pause 1h --target 1s --interval 5s --fresh 5s", () => {
    begin_outage()
    worker = start_worker()
    for n in 1..=9 {
      arrive("b{n}")
      wait(1s)
    }

    wait(10s)
    expect worker.stdout() == "" and history_has(`"mode":"swamped"`) and ids_in(:inbox) == ""
  })
}

test "waiting costs no article its turn, and changes nothing that catch-up is owed" with scenarios {
  with_spool("--pause {each(5..=8)}s --share 30 --interval 1h --fresh 1h", () => {
    swamp()
    begin_outage()
    remove_file("s/catch-up/a")
    write_file("s/catch-up/z", contents("z"))
    for id in ["a1", "b1", "c1", "d1"] { arrive(id) }
    expect work_for(20s) == "b1 c1 d1 z a1 "
  })
}

test "--until-idle exits with 4 if the outage keeps it from a waiting comment" with scenarios {
  with_spool("--pause 1m", () => {
    begin_outage()
    expect work_until_idle().exit_code == 4

    // A reply whose parent hasn't arrived would wait anyway.
    remove_file("s/catch-up/a")
    arrive("r", parent: "gone")
    expect work_until_idle().exit_code == 0

    arrive("b", "hang")
    expect work_until_idle().exit_code == 4 and history_has("worker_stopped")

    // It waits for another worker's trial as it does for any check, unless more are waiting.
    first = start_worker()
    wait(1m)
    second = start_command("work s --check checker --until-idle")
    expect second.wait_for_exit(5s) is none
    arrive("c")
    expect second.wait_for_exit(1s) == 4 and second.stdout() == "" and first.stdout() == "b "
  })
}

test "a trial only takes a comment that has had 75 if no other is ready" with scenarios {
  with_spool("--pause 5s --max-pause 5s --share 99", () => {
    answer("all", 75)
    for id in ["a", "b", "c"] { arrive(id) }
    worker = start_worker()
    wait(20s)
    arrive("d")
    wait(30s)
    expect worker.stdout() == "a b c a d b c a b "
  })
}

test "a comment that trials pass over may be late, but earns catch-up nothing" with scenarios {
  with_spool("--pause 3s --max-pause 3s --share 7 --target 20s --interval 10s", () => {
    answer("all", 75)
    arrive("a")
    wait(1m)
    _ = start_worker()
    for n in 1..=5 {
      arrive("b{n}")
      wait(4s)
    }

    expect (read_file("s/state") else "").contains(`"owed":0`)

    // Its rest ends as the first trial begins, and no other comment is late.
    expect history_has(`"mode":"swamped"`)
  })
}

test "a comment that always gets 75, or fails, never stops the others" with scenarios {
  (bad, code) = (each("a1", "a2", "a3"), each(75, 1))
  (down_for, max_pause, crew) = (each(0s, 5s, 40s), each("2s", "8s"), each(1, 3))
  with_spool("--max-pause {max_pause} --interval 1h", () => {
    if each(false, true) { swamp() }
    answer(bad, code)
    answer("all", 75)
    for id in ["a1", "a2", "a3", "b1"] { arrive(id) }
    for _ in 0..crew { _ = start_worker() }
    wait(down_for)
    remove_file("exit/all")
    expect scenarios.becomes_true(1m, () => ids_in(:released).words().count() == 3)
  })
}

test "resume ends the outage and wakes its comment" with scenarios {
  with_spool("--tries 1 --pause 1h --max-pause 1h", () => {
    for id in ["c1", "g2"] { arrive(id) }
    arrive("r1", parent: "c1")
    answer("c1", 75)
    expect work_until_idle() is CommandResult { exit_code: 4, stdout: "c1 ", .. }
    remove_file("exit/c1")
    expect work_until_idle() is CommandResult { exit_code: 4, stdout: "", .. }
    expect run_command("resume s") == CommandResult { stdout: "woke 1 comment\n" }
    expect work_until_idle() is CommandResult { exit_code: 0, stdout: "c1 g2 r1 ", .. }
  })
}

test "a running worker follows resume, and the tries are kept" with scenarios {
  with_spool("--tries 2 --pause 1h --max-pause 1h", () => {
    for id in ["a", "b"] { arrive(id, "crash") }
    arrive("c")
    answer("c", 75)
    worker = start_worker()
    wait(10s)
    answer("c", 1)
    expect run_command("resume s").stdout == "woke 3 comments\n"
    wait(10s)
    expect worker.stdout() == "a b c a b c " and ids_in(:set_aside) == "a b"

    // A later rest is a rest like any other.
    expect run_command("resume s").stdout == "woke 1 comment\n"
  })
}

test "a trial from before resume has no say in the next outage" with scenarios {
  with_spool("--pause 1m --max-pause 1h", () => {
    begin_outage()
    arrive("slow")
    answer("slow", each(0, 75))
    wait(1m)
    slow = start_command("SECONDS=20 work s --check checker")
    wait(1s)
    expect run_command("resume s").exit_code == 0
    answer("a", 75)
    expect work_until_idle().stdout == "a "

    arrive("b")
    wait(59s)
    expect slow.stdout() == "slow " and is_down()
    wait(2s)
    expect slow.stdout() == "slow b "
  })
}

test "whatever fails, resume ends all or nothing" with scenarios {
  with_spool("--pause 1h --max-pause 1h", () => {
    arrive("b", "crash")
    begin_outage()
    expect ids_in(:catch_up) == "a b" and history_has("exited with 1")
    result = simulate(() => run_command("resume s"))
    power_loss()
    printed = run_command("status s").stdout
    expect printed.ends_with("duplicates    0\n")
      or (printed.ends_with("resting       2\nchecker       down\n") and result.exit_code != 0)
  })
}
