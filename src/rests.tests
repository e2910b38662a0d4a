// A comment whose check fails rests, and is tried again.
import tasks
import server/scenarios {
  main_host, power_loss, read_file, remove_file, run_command, start_command, wait, write_file,
}
import ./newsroom {
  answer, arrive, check_count, contents, history_has, ids_in, start_worker, swamp, with_spool,
  work_for, work_until_idle,
}

test "other comments go on while one rests, and its replies wait" with scenarios {
  with_spool("--tries 3 --pause 10s", () => {
    arrive("c1", "crash")
    for id in ["c2", "c3"] { arrive(id) }
    arrive("r1", parent: "c1")
    arrive("r2", parent: "c2")
    answer("c2", 1)
    worker = start_command("work s --check checker --until-idle")
    wait(5s)
    expect ids_in(:catch_up) == "c1 c2" and ids_in(:inbox) == "r1 r2"
    answer("c2", 0)

    expect worker.wait_for_exit(1m) == 0 and worker.stdout() == "c1 c2 c3 c1 c2 r2 c1 "
    expect worker.stderr().contains("the checker exited with 1 (3 tries)")
    expect ids_in(:released) == "c2 c3 r2" and ids_in(:set_aside) == "c1 r1"
    expect not main_host().edit_disk(disk => disk.files.keys()).any(path => path.contains("tries/"))
  })
}

test "pauses double up to the limit, whichever worker makes each try" with scenarios {
  crew = each(1, 3)
  with_spool("--pause 10s --max-pause 50s", () => {
    arrive("a", "crash")
    workers = List.filled_by(crew, _ => start_worker())
    wait(500ms)

    // A check takes a second.
    for done, pause in [10s, 20s, 40s, 50s] {
      wait(pause)
      expect check_count(workers) == done + 1
      wait(1s)
      expect check_count(workers) == done + 2
    }

    wait(1s)
    expect ids_in(:set_aside) == "a" and history_has("exited with 1 (5 tries)")
  })
}

test "the reason only gives the tries if there was more than one" with scenarios {
  (tries, suffix) = each((1, ""), (2, " (2 tries)"), (100, " (100 tries)"))
  (text, reason) = each(("crash", "exited with 1"), ("hang", "took too long"))
  with_spool("--tries {tries} --max-pause 1ms", () => {
    arrive("a", text)
    expect run_command("work s --check checker --until-idle --timeout 2s").stdout
      == "a ".repeat(tries)
    expect run_command("report s").stdout.ends_with("the checker {reason}{suffix}\n")
  })
}

test "an older spool gets five tries" with scenarios {
  with_spool("--tries 1", () => {
    write_file("s/settings.json", `{"target_ms":5000,"share":20}`)
    arrive("a", "crash")
    expect work_until_idle().stdout == "a a a a a "
  })
}

test "tries and rests outlast a worker and a power cut" with scenarios {
  with_spool("--tries 2 --pause 1m", () => {
    write_file("s/catch-up/a", contents("a", "crash"))
    expect work_for(10s) == "a "
    if each(false, true) { power_loss() }
    expect work_for(45s) == ""
    expect work_for(10s) == "a " and history_has("(2 tries)")
  })
}

test "setting the date back doesn't lengthen a rest" with scenarios {
  with_spool("--tries 2 --pause 1m", () => {
    arrive("a", "crash")
    expect work_for(10s) == "a "
    scenarios.move_clock(-1h)
    expect work_for(45s) == "" and work_for(10s) == "a "
  })
}

test "a check that's interrupted, or passes changed bytes, uses no try" with scenarios {
  with_spool("--tries 2", () => {
    arrive("a", "edit")
    for _ in 0..3 { expect work_for(500ms) == "a " }
    expect work_for(1.5s) == "a a " and history_has("it changed during its check")
    answer("a", 1)
    expect work_until_idle().stdout == "a a "
  })
}

test "retry, or a new comment with the same ID, starts afresh" with scenarios {
  with_spool("--tries 2 --pause 1m", () => {
    arrive("a", "crash")
    expect work_for(10s) == "a "
    if each(true, false) {
      // It's set aside in the middle of its rest.
      expect run_command("init s --max-bytes 5").exit_code == 0 and work_for(1s) == ""
      expect run_command("init s --tries 2 --pause 1m").exit_code == 0
      expect run_command("retry s").stdout == "moved 1 comment to catch-up\n"
    } else {
      remove_file("s/catch-up/a")
      arrive("a", "crash")
      expect work_for(500ms) == "a "
    }

    expect work_for(10s) == "a " and work_for(1m) == "a " and ids_in(:set_aside) == "a"
  })
}

test "after its rest, a comment goes by its original arrival" with scenarios {
  with_spool("--pause 2.5s --share 1", () => {
    for id in ["a", "b", "c", "d", "e", "f"] { arrive(id) }
    answer("a", 1)
    worker = start_worker()
    wait(2s)
    answer("a", 0)
    wait(10s)
    expect worker.stdout() == "a b c d a e f "
  })
}

test "a resting comment isn't late, and earns catch-up nothing" with scenarios {
  with_spool("--pause 1h --max-pause 1h --interval 10s --share 30", () => {
    swamp()
    arrive("a", "crash")
    _ = start_worker()
    wait(2s)
    for id in ["b", "c"] { arrive(id) }
    wait(20s)
    expect ids_in(:released) == "b c" and history_has(`"mode":"calm"`)
    expect (read_file("s/state") else "").contains(`"owed":0`)
  })
}

test "workers at once share a comment's tries" with scenarios {
  with_spool("--tries 3 --pause 100ms", () => {
    for id in ["a", "b"] { arrive(id, "crash") }
    results = simulate(only: [], () => tasks.map_index(3, _ => work_until_idle()))
    checked = results.map(result => copy result.stdout).join("")
    expect checked.words().list().sorted().join("") == "aaabbb" and ids_in(:set_aside) == "a b"
  })
}

test "a damaged record gives its comment a fresh start" with scenarios {
  with_spool("--tries 2", () => {
    write_file("s/catch-up/a", contents("a", "crash"))
    write_file("s/tries/a", "junk")
    expect work_until_idle().stdout == "a a "
  })
}
