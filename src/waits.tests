// What a report says of waits while no worker was running.
import server/scenarios { run_command, wait }
import ./newsroom { arrive, with_spool, work_until_idle }

const no_worker = "no worker was running"

// The last column of this comment's row in "Who waited".
fn why(id: Str) -> Text {
  rows = run_command("report s").stdout.cut_text("Who waited").1 else panic("nobody waited")
  row = rows.lines().first_where(line => line.starts_with("{id} ")) else panic("{id} didn't wait")
  copy (row.split_text("  ").last() else panic("a row has columns")).trim()
}

test "a wait for the first worker isn't blamed on other comments" with scenarios {
  with_spool("--target 1s", () => {
    arrive("a")
    wait(3s)
    expect why("a") == no_worker
    expect work_until_idle().stdout == "a "
    expect why("a") == no_worker
  })
}
