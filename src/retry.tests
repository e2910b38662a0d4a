import server/scenarios { run_command, wait, write_file }
import ./newsroom {
  arrive, contents, history_has, ids_in, start_worker, with_spool, work_until_idle,
}

test "retry brings back a whole thread, or just the comments that it's given" with scenarios {
  with_spool("", () => {
    arrive("b")
    arrive("a", parent: "b")
    arrive("c")
    expect run_command("work s --check checker --until-idle --timeout 100ms").exit_code == 0
    expect ids_in(:set_aside) == "a b c"

    expect run_command("retry s c z").stderr == "spool: z isn't set aside\n"
    expect run_command("retry s c").stdout == "moved 1 comment to catch-up\n"
    expect work_until_idle().stdout == "c "
    expect run_command("retry s").stdout == "moved 2 comments to catch-up\n"
    expect work_until_idle().stdout == "b a " and ids_in(:released) == "a b c"
  })
}

test "a running worker sees a comment that's retried" with scenarios {
  with_spool("", () => {
    write_file("s/set-aside/a", contents("a"))
    worker = start_worker()
    wait(5s)
    expect run_command("retry s").exit_code == 0
    wait(5s)
    expect worker.stdout() == "a " and history_has("it was set aside, and then retried")
  })
}
