// A comment keeps the arrival that it had in the inbox, whatever date its sender put on the file.
import server/scenarios { run_command }
import ./newsroom { arrive, arrive_dated, ids_in, with_spool, work_until_idle }

const a_year = 24h * 365

fn fail_every_check() {
  expect run_command("work s --check checker --until-idle --timeout 100ms").exit_code == 0
}

test "a backdated comment doesn't jump the queue when it's retried" with scenarios {
  with_spool("", () => {
    arrive("first")
    arrive_dated("second", -a_year)
    fail_every_check()
    expect ids_in(:set_aside) == "first second" and run_command("retry s").exit_code == 0
    expect work_until_idle().stdout == "first second "
    expect not run_command("report s").stdout.contains("Who waited")
  })
}
