// Senders that don't behave as the README asks.
import file_details
import io
import sim
import server/scenarios {
  CommandResult, HostProcess, main_host, read_file, remove_file, run_command, wait, write_file,
}
import ./newsroom {
  arrive, arrive_dated, contents, history_has, ids_in, start_worker, swamp, with_spool,
  work_until_idle,
}

const far_ahead = [1h, 24h * 365 * 200]

test "a comment that's dated in the future keeps its place in arrival order" with scenarios {
  with_spool("", () => {
    arrive("c")
    arrive_dated("b", each(far_ahead))
    arrive("a")
    expect work_until_idle().stdout == "c b a "
  })
}

test "under overload, it doesn't pass for the newest, and it goes stale" with scenarios {
  with_spool("--fresh 1m --share 1", () => {
    swamp()
    arrive_dated("b1", each(far_ahead))
    wait(2m)
    arrive_dated("a1", each(far_ahead))
    arrive("a2")
    expect work_until_idle().stdout == "a2 a1 b1 " and history_has(`"cause":"catch_up"`)
  })
}

test "it doesn't make one spike look like lasting overload" with scenarios {
  with_spool("--target 1s --interval 3s", () => {
    for n in 1..=8 { arrive("a{n}") }
    arrive_dated("b", each(far_ahead))
    expect work_until_idle().stdout == "a1 a2 a3 a4 a5 a6 a7 a8 b "
    expect not history_has("mode_changed")
  })
}

const long_ago = [-1m, -24h * 365 * 50]

test "a comment that's dated in the past doesn't jump the queue" with scenarios {
  with_spool("", () => {
    arrive("b")
    arrive_dated("a", each(long_ago))
    expect work_until_idle().stdout == "b a "
  })
}

test "under overload, it's as fresh as any other that has just come" with scenarios {
  with_spool("", () => {
    swamp()
    arrive("a1")
    arrive_dated("a2", each(long_ago))
    expect work_until_idle().stdout == "a2 a1 " and not history_has(`"cause":"catch_up"`)
  })
}

test "one spike of files that kept their old dates doesn't change the mode" with scenarios {
  with_spool("--target 1s --interval 3s", () => {
    for n in 1..=8 { arrive_dated("a{n}", 1m * (n - 10)) }
    expect work_until_idle().stdout == "a1 a2 a3 a4 a5 a6 a7 a8 "
    expect not history_has("mode_changed")
  })
}

// Its sender opened the file while it was in the inbox, and writes to it after it has been read.
fn rewrite_during_check(id: Str, later: Str) -> HostProcess {
  arrive(id, "fine")
  main_host().run_function(() => {
    file = io.open_to_write("s/inbox/{id}")
    worker = start_worker()
    wait(500ms)
    file.write_at(0, later)
    wait(10s)
    worker
  })
}

test "a comment that's rewritten during its check is checked again" with scenarios {
  with_spool("", () => {
    worker = rewrite_during_check("a", contents("a", "spam"))
    expect ids_in(:released) == "" and ids_in(:rejected) == "a" and worker.stdout() == "a a "
    expect history_has("it changed during its check")
  })
}

test "one that becomes a reply during its check waits for its parent" with scenarios {
  with_spool("", () => {
    _ = rewrite_during_check("a2", contents("a2", "fine", parent: "a1"))
    expect ids_in(:released) == "" and ids_in(:catch_up) == "a2"
  })
}

test "one that becomes too large during its check is set aside" with scenarios {
  with_spool("--max-bytes 50", () => {
    _ = rewrite_during_check("a", contents("a", "fine") + " ".repeat(50))
    expect ids_in(:released) == "" and ids_in(:set_aside) == "a"
  })
}

test "a file that the worker may not read is set aside, and holds nothing up" with scenarios {
  with_spool("", () => {
    arrive("a")
    arrive("b")
    main_host().run_function(() => file_details.chmod("s/inbox/a", 0))
    expect work_until_idle() is CommandResult { exit_code: 0, stdout: "b ", .. }
    expect ids_in(:set_aside) == "a" and history_has("the worker may not read it")
  })
}

test "a comment that its sender takes back at any moment holds nothing up" with scenarios {
  with_spool("", () => {
    arrive("a")
    arrive("b")
    operation = each(1..=200)
    (result, _) =
      sim.pause_at_file_operation(operation, 1m, work_until_idle, _ => remove_file("s/inbox/a"))
    expect result.exit_code == 0 and ids_in(:released) is "a b" | "b"
    if operation == 200 { expect ids_in(:released) == "a b" }  // So the claim was reached.
  })
}

// These code points stand for the bytes C3 and A9, but the name with those bytes is spelled "é".
test "a parent that no file could be named is set aside, and holds nothing up" with scenarios {
  with_spool("", () => {
    write_file("s/inbox/a", `{"article":"a","parent":"\udbff\udec3\udbff\udea9"}`)
    arrive("b")
    expect run_command("report s").exit_code == 0
    expect work_until_idle() is CommandResult { exit_code: 0, stdout: "b ", .. }
    expect ids_in(:set_aside) == "a"
  })
}

test "a repeat that comes at any moment doesn't displace a comment that's put back" with scenarios {
  with_spool("", () => {
    write_file("s/checking/a", contents("a", "first"))
    operation = each(1..=250)
    (_, sent) =
      sim.pause_at_file_operation(operation, 1m, work_until_idle, _ => arrive("a", "second"))
    expect work_until_idle().exit_code == 0
    expect read_file("s/released/a") == contents("a", "first")
    if sent is not none {
      expect read_file("s/duplicates/1/a") == contents("a", "second")
    }

    if operation == 250 { expect sent is none }  // So no moment was left out.
  })
}

// Linux only moves a folder for someone who may write in it.
test "a folder that the worker may not move stays in the inbox, and holds nothing up"
    with scenarios {
  with_spool("", () => {
    main_host().run_function(() => {
      io.make_folders("s/inbox/a")
      file_details.chmod("s/inbox/a", 0o555)
    })

    arrive("b")
    expect work_until_idle() is CommandResult { exit_code: 0, stdout: "b ", .. }
    expect main_host().run_function(() => io.list_names("s/inbox")) == ["a"]
  })
}

type Oddity = junk | folder | link

test "whatever else is put in the inbox, under any name, the comments are checked" with scenarios {
  (oddity, mode) = (each(Oddity.all), each(0, 0o555, 0o755))
  path: Path = "s/inbox/{each("new", "a1", "a2", "done")}"
  with_spool("", () => {
    write_file("s/released/done", "")
    write_file("s/catch-up/a1", contents("a1"))
    write_file("s/catch-up/a2", contents("a2", parent: "a1"))
    main_host().run_function(() => {
      match oddity {
        :junk => io.save(path, "junk")
        :folder => io.make_folders(path)
        :link => file_details.make_symlink("nowhere", path)
      }

      if oddity != :link { file_details.chmod(path, mode) }
    })

    arrive("b")
    expect work_until_idle() is CommandResult { exit_code: 0, stdout: "a1 a2 b ", .. }
    expect run_command("report s").exit_code == 0
  })
}
