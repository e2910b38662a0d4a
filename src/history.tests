// The history may be rotated at any moment, in any way.
import io
import sim
import server/scenarios { CommandResult, main_host, read_file, run_command, write_file }
import ./newsroom { answer, arrive, contents, history_has, ids_in, with_spool, work_until_idle }

type Way = renamed | renamed_and_replaced | renamed_and_removed | removed | emptied

fn rotate(way: Way) {
  main_host().run_function(() => {
    path: Path = "s/history.jsonl"
    match way {
      :renamed | :renamed_and_replaced | :renamed_and_removed => io.rename(path, "old")
      :removed => io.remove(path)
      :emptied => io.open_to_write(path).resize(0)
    }

    if way == :renamed_and_replaced { io.save(path, "") }
    if way == :renamed_and_removed { io.remove("old") }
  })
}

// Runs a command, and rotates the history before each of its file operations in turn.
fn run_while_rotating(command: Str, most_operations: Int) -> CommandResult {
  write_file("s/history.jsonl", `{"event":"worker_stopped","at":"2020-01-01T00:00:00Z"}` + "\n")
  (way, operation) = (each(Way.all), each(1..=most_operations))
  (result, rotated) =
    sim.pause_at_file_operation(operation, 1m, () => run_command(command), _ => rotate(way))
  if operation == most_operations { expect rotated is none }  // So no moment was left out.

  // What's recorded afterwards goes to the new history, and can be read.
  arrive("later")
  expect work_until_idle().exit_code == 0 and history_has(`"id":"later"`)
  expect not run_command("report s").stdout.contains("damaged")
  result
}

test "a worker carries on, whenever and however the history is rotated" with scenarios {
  set_time_limit(120s)
  with_spool("", () => {
    write_file("s/checking/a", contents("a"))
    expect run_while_rotating("work s --check checker --until-idle", 400)
      is CommandResult { exit_code: 0, stdout: "a ", .. }
    expect ids_in(:released) == "a later"
  })
}

test "so does retry" with scenarios {
  with_spool("", () => {
    write_file("s/set-aside/a", contents("a"))
    expect run_while_rotating("retry s", 80)
      == CommandResult { stdout: "moved 1 comment to catch-up\n" }
    expect ids_in(:released) == "a later"
  })
}

test "so does resume" with scenarios {
  with_spool("--pause 1h --max-pause 1h", () => {
    arrive("a")
    answer("a", 75)
    expect work_until_idle().exit_code == 4
    answer("a", 0)
    expect run_while_rotating("resume s", 80) == CommandResult { stdout: "woke 1 comment\n" }
    expect ids_in(:released) == "a later"
  })
}

test "so does a report" with scenarios {
  with_spool("", () => {
    write_file("s/released/a", contents("a"))
    result = run_while_rotating("report s", 80)
    expect result.exit_code == 0 and result.stdout.contains("released      1\n")
  })
}
