// Checkers that replace their comment's file. The scene does that for them, during the check.
import file_details
import io
import sim
import server/scenarios {
  CommandResult, HostProcess, main_host, power_loss, read_file, remove_file, run_command,
  start_command, wait, write_file,
}
import ./newsroom {
  answer, arrive, check_count, contents, history_has, ids_in, start_worker, stop, with_spool,
  work_until_idle,
}
import ./spool { Place }

// `sed -i` goes the first way, `mv` from another disk the second, and an editor the third.
type Way = renamed_over | removed_first | moved_away_first

// Replaces the file of the comment "a", and syncs its name but not its bytes. `meanwhile` runs when
// that's half done, which may be while no file has the name.
fn replace_file(way: Way, bytes: Str, meanwhile: fn()) {
  path: Path = "s/checking/a"
  main_host().run_function(() => match way {
    :renamed_over => io.create_new("new", replacing: none).add(bytes)
    :removed_first => io.remove(path)
    :moved_away_first => io.rename(path, "old")
  })

  meanwhile()
  main_host().run_function(() => {
    if way == :renamed_over {
      io.rename("new", path, durable: false)
    } else {
      io.create_new(path, replacing: none).add(bytes)
    }

    io.sync("s/checking")
  })
}

// Returns a worker that has 9 seconds left of its check of "a".
fn begin_check() -> HostProcess {
  arrive("a", "old")
  worker = start_command("SECONDS=10 work s --check checker")
  wait(1s)
  worker
}

test "a replaced comment stays with its worker, and fares as one that was written to"
    with scenarios {
  (way, text, has_repeat) = (each(Way.all), each("old", "new"), each(false, true))
  (code, place) = each((0, Place.released), (10, Place.rejected), (1, Place.set_aside))
  with_spool("--tries 1", () => {
    answer("a", code)
    workers = [begin_check(), start_worker(), start_worker()]
    replace_file(way, contents("a", text), () => {
      if has_repeat { arrive("a", "repeat") }
      wait(2s)
      expect run_command("submit s a --article a").exit_code == 3
    })

    wait(5s)
    expect check_count(workers) == 1 and ids_in(:checking) == "a"
    wait(20s)
    for worker in workers { stop(worker) }
    expect check_count(workers) == if code == 0 and text == "new" { 2 } else { 1 }
    expect Place.all.filter(other => ids_in(other) != "") == [place]
    expect read_file("s/{place.file("a")}") == contents("a", text)
    expect read_file("s/duplicates/1/a") == if has_repeat { contents("a", "repeat") } else { none }
  })
}

test "if its worker dies, another recovers it" with scenarios {
  with_spool("", () => {
    (first, second) = (begin_check(), start_worker())
    replace_file(each(Way.all), contents("a", "new"), () => wait(2s))
    wait(2s)
    expect second.stdout() == ""
    first.signal(:kill)
    wait(3s)
    expect second.stdout() == "a " and read_file("s/released/a") == contents("a", "new")
  })
}

type Ending = passed | changed | rejected | set_aside | rested | stopped | killed

test "however the check ends, the new file outlasts a power cut" with scenarios {
  ending = each(Ending.all)
  bytes = contents("a", if ending == :passed { "old" } else { "new" })
  with_spool("--tries {if ending == :rested { 2 } else { 1 }} --pause 1m", () => {
    if ending == :rejected { answer("a", 10) }
    if ending is :set_aside | :rested { answer("a", 1) }
    worker = begin_check()
    replace_file(each(Way.all), bytes, () => {})
    if ending == :stopped { stop(worker) }
    if ending == :killed {
      worker.signal(:kill)
      _ = start_command("SECONDS=20 work s --check checker")
    }

    wait(10s)
    power_loss()
    expect Place.all.filter_map(place => read_file("s/{place.file("a")}")) == [bytes]
  })
}

test "what takes its place may be something that can't be read" with scenarios {
  (code, place) = each((0, Place.set_aside), (10, Place.rejected), (1, Place.set_aside))
  with_spool("", () => {
    answer("a", code)
    workers = [begin_check(), start_worker()]
    remove_file("s/checking/a")
    main_host().run_function(() => match each(0..3) {
      0 => file_details.make_symlink("nowhere", "s/checking/a")
      1 => file_details.make_pipe("s/checking/a", 0o644)
      else => {
        io.save("s/checking/a", contents("a"))
        file_details.chmod("s/checking/a", 0)
      }
    })

    wait(20s)
    for worker in workers { stop(worker) }
    expect check_count(workers) == 1
    expect main_host().run_function(() => io.list_names("s/{place.folder}")) == ["a"]
  })
}

fn work_until_killed() {
  worker = start_worker()
  wait(1.5s)
  worker.signal(:kill)
}

test "a checker's other files are left alone while it runs, unlike a dead worker's comment"
    with scenarios {
  with_spool("", () => {
    _ = begin_check()
    write_file("s/checking/temporary", each("", contents("a")))

    // This one is killed before each of its file operations in turn.
    arrive("b")
    operation = each(1..=250)
    (_, killed) =
      sim.pause_at_file_operation(operation, 1s, work_until_killed, caller => sim.kill(caller))
    if operation == 250 { expect killed is none }  // So no moment was left out.

    _ = start_worker()
    wait(5s)
    expect ids_in(:released) == "b" and ids_in(:checking) == "a temporary"
  })
}

test "--until-idle waits for a check whose file is being replaced" with scenarios {
  with_spool("", () => {
    _ = begin_check()
    other = start_command("work s --check checker --until-idle")
    replace_file(each(Way.all), contents("a", "old"), () => wait(2s))
    expect other.wait_for_exit(5s) is none and other.wait_for_exit(5s) == 0
  })
}

test "a checker's temporary file may go at any moment of another worker's turn" with scenarios {
  with_spool("", () => {
    write_file("s/checking/temporary", "")
    arrive("b")
    operation = each(1..=300)
    (result, removed) = sim.pause_at_file_operation(
      operation,
      1m,
      work_until_idle,
      _ => remove_file("s/checking/temporary"),
    )

    expect result is CommandResult { exit_code: 0, stdout: "b ", .. }
    if operation == 300 { expect removed is none }  // So no moment was left out.
  })
}
