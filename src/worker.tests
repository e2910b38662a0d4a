import exec
import io
import sim
import server/scenarios {
  main_host, read_file, remove_file, run_command, start_command, wait, write_file,
}
import ./newsroom {
  arrive, contents, history_has, ids_in, start_worker, with_spool, work_until_idle,
}
import ./spool { Place }

test "comments are checked in arrival order, and filed by the verdict" with scenarios {
  with_spool("--tries 1", () => {
    arrive("c")
    arrive("a", "spam")
    arrive("d", "crash")
    arrive("e", "hang")
    arrive("b")
    result = work_until_idle()
    expect result.exit_code == 0 and result.stdout == "c a d e b "
    expect ids_in(:released) == "b c" and ids_in(:rejected) == "a" and ids_in(:set_aside) == "d e"
    expect read_file("s/released/c") == contents("c")
    expect history_has("the checker exited with 1") and history_has("the checker took too long")
  })
}

test "a file that isn't a comment is set aside, and holds nothing up" with scenarios {
  with_spool("--max-bytes 50", () => {
    write_file(
      "s/inbox/a",
      each(
        "",
        "[]",
        `{"article":""}`,
        `{"article":"a","parent":"../x"}`,
        contents("a", "x".repeat(50)),
      ),
    )
    arrive("b")
    expect work_until_idle().stdout == "b "
    expect ids_in(:set_aside) == "a" and ids_in(:released) == "b"
  })
}

test "workers share the comments, and none is checked twice" with scenarios {
  with_spool("", () => {
    for n in 0..6 { arrive("a{n}") }
    results = simulate(only: [], () => tasks.map_index(3, _ => work_until_idle()))
    checked = results.map(result => copy result.stdout).join("")
    expect checked.words().list().sorted().join(" ") == "a0 a1 a2 a3 a4 a5"
    expect ids_in(:released) == "a0 a1 a2 a3 a4 a5"
  })
}

test "a worker that's stopped puts its comment back" with scenarios {
  with_spool("", () => {
    arrive("a", "hang")
    worker = start_worker()
    wait(5s)
    worker.signal(:term)
    expect worker.wait_for_exit(5s) == 0
    expect ids_in(:catch_up) == "a" and history_has("its worker was stopped")
  })
}

test "a comment stays with its worker while that lives, and no longer" with scenarios {
  with_spool("", () => {
    arrive("a", "hang")
    first = start_worker()
    wait(1s)
    second = start_worker()
    wait(10s)
    expect first.stdout() == "a " and second.stdout() == ""
    first.signal(:kill)
    wait(2s)
    expect second.stdout() == "a " and history_has("whoever held it has gone")
  })
}

test "a checker that can't be run stops the worker, and costs no comment" with scenarios {
  with_spool("", () => {
    arrive("a")
    arrive("b")
    Exec.register("broken", exec.Script { runnable: false })
    result = run_command("work s --check broken")
    expect result.exit_code == 1 and result.stderr.contains("can't run the checker")
    expect ids_in(:set_aside) == "" and work_until_idle().stdout == "a b "
  })
}

test "a damaged state file is replaced" with scenarios {
  with_spool("", () => {
    write_file("s/state", "\0".repeat(500))
    expect work_until_idle().stderr.count("damaged") == 1
    expect work_until_idle().stderr == ""
  })
}

test "a reply waits for its parent, even one that comes later" with scenarios {
  with_spool("", () => {
    arrive("a3", parent: "a2")
    arrive("a2", parent: "a1")
    arrive("b1")
    expect work_until_idle().stdout == "b1 " and ids_in(:inbox) == "a2 a3"

    worker = start_worker()
    wait(10s)
    arrive("a1")
    wait(10s)
    expect worker.stdout() == "a1 a2 a3 " and history_has(`"cause":"parent"`)
  })
}

test "a reply waits while another worker checks its parent" with scenarios {
  with_spool("", () => {
    arrive("a1", "hang")
    arrive("a2", parent: "a1")
    workers = [start_worker(), start_worker()]
    wait(30s)
    expect workers[0].stdout() + workers[1].stdout() == "a1 " and ids_in(:inbox) == "a2"
  })
}

test "a thread is set aside below a comment that won't be released" with scenarios {
  with_spool("", () => {
    write_file(
      "s/inbox/a1",
      each(contents("a1", "spam"), contents("a1", "crash"), contents("a1", parent: "a1"), "junk"),
    )
    arrive("a3", parent: "a2")
    arrive("a2", parent: "a1")
    wait(10s)
    expect work_until_idle().exit_code == 0
    expect ids_in(:set_aside).ends_with("a2 a3") and ids_in(:released) == ""
    expect history_has("its parent a2 was set aside")
  })
}

test "replies to each other wait, and hold nothing up" with scenarios {
  with_spool("", () => {
    arrive("a1", parent: "a2")
    arrive("a2", parent: "a1")
    arrive("b1")
    expect work_until_idle().stdout == "b1 " and ids_in(:inbox) == "a1 a2"
  })
}

test "a reply isn't released if its parent is withdrawn during its check" with scenarios {
  with_spool("", () => {
    write_file("s/released/a1", "")
    arrive("a2", parent: "a1")
    worker = start_worker()
    wait(500ms)
    remove_file("s/released/a1")
    wait(10s)
    expect worker.stdout() == "a2 " and ids_in(:catch_up) == "a2"
  })
}

test "a file that's still being written is left alone" with scenarios {
  with_spool("", () => {
    worker = start_worker()
    write_file("s/inbox/.hidden", contents("a"))
    write_file("s/inbox/a", `{"arti`)
    wait(1500ms)
    write_file("s/inbox/a", contents("a"))
    wait(5s)
    expect worker.stdout() == "a " and ids_in(:inbox) == ".hidden"
  })
}

test "an idle worker takes a new comment at once" with scenarios {
  with_spool("", () => {
    worker = start_worker()
    wait(10.1s)
    arrive("a")
    wait(300ms)
    expect worker.stdout() == "a "
  })
}

test "a new worker holds nobody up while it reads the backlog, and misses nothing" with scenarios {
  with_spool("", () => {
    for n in 1..=4 { arrive("a{n}") }
    (joined, _) = sim.pause_at_file_operation(each(5..=30), 1m, work_until_idle, _ => {
      expect work_until_idle().stdout == "a1 a2 a3 a4 "
      arrive("b")
    })

    expect joined.stdout == "b "
  })
}

test "--until-idle waits for another worker's check, and acts on its verdict" with scenarios {
  verdict = each(Place.released, Place.rejected, Place.set_aside)
  with_spool("", () => {
    arrive("a1", "hang")
    arrive("a2", parent: "a1")
    first = start_worker()
    wait(1s)
    second = start_command("work s --check checker --until-idle")
    wait(5s)

    // This files the parent as its worker would, had it then been stopped.
    main_host().run_function(() => io.rename_new("s/checking/a1", "s/{verdict.folder}/a1"))
    remove_file("s/claims/a1")
    expect second.wait_for_exit(10s) == 0 and first.stdout() == "a1 "
    expect ids_in(if verdict == :released { :released } else { :set_aside }).ends_with("a2")
  })
}

test "a running worker sees a parent that's restored to released/" with scenarios {
  with_spool("", () => {
    arrive("a2", parent: "a1")
    _ = start_worker()
    wait(5s)
    write_file("s/released/a1", "")
    wait(5s)
    expect ids_in(:released) == "a1 a2"
  })
}

test "a running worker follows new settings" with scenarios {
  with_spool("", () => {
    _ = start_worker()
    wait(5s)
    expect run_command("init s --max-bytes 5").exit_code == 0
    arrive("a")
    wait(5s)
    expect ids_in(:set_aside) == "a"
  })
}
