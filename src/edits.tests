// Checkers that change the file of the comment that they're checking.
import server/scenarios { run_command, start_command }
import ./newsroom { arrive, ids_in, with_spool }

const reason = "it kept changing during its checks"

// Returns the IDs that were checked.
fn work_briefly() -> Text {
  worker = start_command("work s --check checker --until-idle")
  expect worker.wait_for_exit(30s) == 0
  worker.stdout()
}

test "a comment that keeps changing gets three tries, and three more after retry" with scenarios {
  with_spool("", () => {
    arrive("a", "edit")
    arrive("b")
    expect work_briefly().count("a") == 3
    expect ids_in(:set_aside) == "a" and ids_in(:released) == "b"
    expect run_command("report s").stdout.ends_with("a   a        {reason}\n")

    expect run_command("retry s").exit_code == 0
    expect work_briefly() == "a a a " and ids_in(:set_aside) == "a"
  })
}
