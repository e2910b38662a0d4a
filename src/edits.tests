// Checkers that change the file of the comment that they're checking.
import server/scenarios { run_command, start_command, wait }
import ./newsroom { arrive, history_has, ids_in, start_worker, swamp, with_spool }

const reason = "it kept changing during its checks"

// Returns the IDs that were checked. A worker that checked one for ever would fail the test.
fn checked_until_idle() -> Text {
  worker = start_command("work s --check checker --until-idle")
  expect worker.wait_for_exit(30s) == 0
  worker.stdout()
}

test "a comment that keeps changing gets three tries, and three more after retry" with scenarios {
  with_spool("", () => {
    arrive("a", "edit")
    arrive("b")
    expect checked_until_idle().count("a") == 3
    expect ids_in(:set_aside) == "a" and ids_in(:released) == "b"
    expect run_command("report s").stdout.ends_with("a   a        {reason}\n")

    expect run_command("retry s").exit_code == 0
    expect checked_until_idle() == "a a a " and ids_in(:set_aside) == "a"
  })
}

test "however many edits and workers, it's released unchanged or set aside by one worker's third"
    with scenarios {
  (edits, crew) = (each(0..=8), each(1..=3))
  with_spool("", () => {
    arrive("a", "edit")
    workers = List.filled_by(crew, _ => start_command("EDITS={edits} work s --check checker"))
    wait(30s)
    checks = workers.map(worker => worker.stdout().count("a"))
    if ids_in(:released) == "a" {
      expect checks.sum() == edits + 1 and checks.all(count => count <= 3)
    } else {
      expect ids_in(:set_aside) == "a" and history_has(reason)
      expect checks.sum() <= edits and checks.max() == 3 and checks.count(count => count == 3) == 1
    }
  })
}

test "each comment has its own three tries, whatever is checked between them" with scenarios {
  with_spool("--share {each(1, 50, 99)}", () => {
    swamp()
    for id in ["a", "b", "c"] { arrive(id, "edit") }
    expect checked_until_idle().words().list().sorted().join("") == "aaabbbccc"
  })
}

test "a retry gives three tries with a worker that was busy while another set it aside"
    with scenarios {
  earlier = each(1, 2)
  with_spool("--tries 1 --share 1 --interval 1h --fresh 1h", () => {
    swamp()
    arrive("a", "edit")
    busy = start_worker()
    wait(1s * earlier - 300ms)
    arrive("b", "hang")
    wait(5s)

    other = start_worker()
    wait(10s)
    other.signal(:term)
    expect other.stdout() == "a a a " and ids_in(:set_aside) == "a"

    expect run_command("retry s").exit_code == 0
    wait(2m)
    expect busy.stdout() == "{"a ".repeat(earlier)}b a a a " and ids_in(:set_aside) == "a b"
  })
}
