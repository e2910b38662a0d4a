import sim
import server/scenarios { run_command, wait, write_file }
import ./newsroom { answer, arrive, slow_worker, start_worker, with_spool, work_until_idle }

// The sum of the counts that status prints.
fn total(printed: Str) -> Int {
  printed.lines()[2..].sum(line => line.cut_last(' ').1?.to_int() else panic("no count in {line}"))
}

test "status counts what's in each folder" with scenarios {
  with_spool("--tries 1", () => {
    arrive("a")
    arrive("b", "spam")
    arrive("c", "crash")
    arrive("d", parent: "z")
    wait(10s)
    _ = run_command("{slow_worker} --until-idle")
    arrive("a")
    write_file("s/inbox/.new", "")
    expect total(run_command("status s").stdout) == 6

    _ = work_until_idle()
    expect run_command("status s").stdout == """
      mode             calm
      latest waits     10s 30s 50s
      inbox            1
      catch-up         0
      checking         0
      released         1
      rejected         1
      set-aside        1
      duplicates       1
      being delivered  1

      """
  })
}

test "status counts a comment once, whenever it moves" with scenarios {
  with_spool("", () => {
    for id in ["a", "b"] { arrive(id) }
    _ = start_worker()
    (result, _) =
      sim.pause_at_file_operation(each(1..=40), 5s, () => run_command("status s"), _ => wait(3s))
    expect total(result.stdout) == 2
  })
}

expect seconds(0s) == "0.0s" and seconds(9.99s) == "9.9s" and seconds(1h) == "3600s"

test "status ends with the resting comments and the outage, while there are any" with scenarios {
  with_spool("--pause 1m", () => {
    for id in ["a", "b"] { arrive(id, "crash") }
    arrive("c")
    answer("c", 75)
    write_file("s/inbox/.new", "")
    expect work_until_idle().exit_code == 4
    printed = run_command("status s").stdout
    expect printed.contains("catch-up         3\n")
    expect printed.ends_with("being delivered  1\nresting          3\nchecker          down\n")

    wait(1m)
    expect run_command("status s").stdout.ends_with("being delivered  1\nchecker          down\n")
    expect run_command("resume s").stdout == "woke 0 comments\n"
    expect run_command("status s").stdout.ends_with("being delivered  1\n")
  })
}
