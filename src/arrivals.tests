// A comment keeps the arrival that it had in the inbox, whatever date its sender put on the file.
import system { FsError }
import unix { FileControl }
import server/scenarios {
  main_host, read_file, remove_file, run_command, start_command, wait, write_file,
}
import ./newsroom {
  arrive, arrive_dated, contents, ids_in, reported, start_worker, swamp, with_spool,
  work_until_idle,
}

const a_year = 24h * 365

fn fail_every_check() {
  expect run_command("work s --check checker --until-idle --timeout 100ms").exit_code == 0
}

test "a backdated comment doesn't jump the queue when it's retried" with scenarios {
  with_spool("--tries 1", () => {
    arrive("first")
    arrive_dated("second", -a_year)
    fail_every_check()
    expect ids_in(:set_aside) == "first second" and run_command("retry s").exit_code == 0
    expect work_until_idle().stdout == "first second "
    expect not run_command("report s").stdout.contains("Who waited")
  })
}

// The ways in which a comment reaches catch-up.
table Route          | text: Str {
  goes_stale         | ""
  check_fails        | ""
  parent_set_aside   | ""
  too_large          | ""
  worker_stopped     | "hang"
  worker_killed      | "hang"
  edited_and_failed  | "edit"
  edited_and_stopped | "edit"
  edited_each_time   | "edit"
}

fn work_until(signal: unix.SignalKind) {
  worker = start_worker()
  wait(500ms)
  worker.signal(signal)
  expect worker.wait_for_exit(5s) is not none
}

// Takes the comment "a" that way, from the inbox.
fn follow(route: Route) {
  match route {
    :goes_stale => {
      swamp()
      arrive("fresh", "hang")
      work_until(:term)
    }
    :check_fails | :edited_and_failed => fail_every_check()
    :parent_set_aside => {
      write_file("s/set-aside/parent", contents("parent"))
      expect work_until_idle().exit_code == 0
    }
    :too_large => {
      expect run_command("init s --max-bytes 5").exit_code == 0
      expect work_until_idle().exit_code == 0 and run_command("init s").exit_code == 0
    }
    :worker_stopped | :edited_and_stopped => work_until(:term)
    :worker_killed => {
      work_until(:kill)
      work_until(:term)
    }
    :edited_each_time => expect work_until_idle().stdout == "a a a "
  }

  expect run_command("retry s").exit_code == 0
}

test "however a comment reaches catch-up, its wait counts from its arrival" with scenarios {
  (route, date) = (each(Route.all), each(-a_year, -1m, 0s, 1h, a_year))
  with_spool("", () => {
    sent = Clock.now()
    arrive_dated("a", date, route.text, if route == :parent_set_aside { "parent" } else { none })
    bytes = read_file("s/inbox/a")
    wait(1m)
    follow(route)
    expect ids_in(:catch_up).words().has("a")
    if route.text != "edit" { expect read_file("s/catch-up/a") == bytes }

    wait(sent + 100.5s - Clock.now())
    expect reported("a").waited == "100s"
  })
}

test "whenever its worker is killed, a backdated comment doesn't get ahead" with scenarios {
  with_spool("--tries 1", () => {
    write_file("s/set-aside/first", contents("first"))
    wait(1s)
    arrive_dated("second", -a_year, "crash")
    _ = simulate(only: [:crash], work_until_idle)
    expect run_command("retry s").exit_code == 0
    expect work_until_idle().stdout == "first second "
  })
}

test "a comment whose date can't be set is still checked" with scenarios {
  with_spool("--tries 1", () => {
    arrive_dated("a", -a_year)
    FileControl.set_times_in.answer_next(
      :failed(each(FsError.denied, FsError.unsupported, FsError.other))
    )
    fail_every_check()
    expect run_command("retry s").exit_code == 0
    expect work_until_idle().stdout == "a " and ids_in(:released) == "a"
    expect reported("a").waited == "31536000s"  // That's the limit in README.md.
  })
}
