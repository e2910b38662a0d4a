// These tests run the real main on a simulated machine.
import server/scenarios { CommandResult, read_file, run_command, write_file }
import ./newsroom { with_spool }

test "init saves the settings, and a second init keeps the comments" with scenarios {
  with_spool("", () => {
    expect read_file("s/settings.json")
      == `{"target_ms":5000,"interval_ms":30000,"fresh_ms":30000,"share":20,"max_bytes":1048576,`
        + `"tries":5,"pause_ms":2000,"max_pause_ms":60000}`
        + "\n"
    write_file("s/inbox/a", "kept")
    write_file("s/state", "kept")
    expect run_command("init s --share 50 --target 1.5s").exit_code == 0
    expect (read_file("s/settings.json") else "").starts_with(
      `{"target_ms":1500,"interval_ms":30000,"fresh_ms":30000,"share":50,`
    )
    expect read_file("s/inbox/a") == "kept" and read_file("s/state") == "kept"
  })
}

test "settings that make no sense are refused" with scenarios {
  with_spool("", () => {
    option = each("--share 0", "--share 100", "--interval 0s", "--target -1s", "--max-bytes 0")
    expect run_command("init s {option}").exit_code == 2
  })
}

test "tries and pauses have their limits" with scenarios {
  with_spool("--tries 100 --pause 1ms --max-pause 1ms", () => {
    expect (read_file("s/settings.json") else "").contains(`100,"pause_ms":1,"max_pause_ms":1}`)
    (option, value) =
      each(("tries", "0"), ("tries", "101"), ("pause", "0s"), ("max-pause", "999us"))
    result = run_command("init s --{option} {value}")
    expect result.exit_code == 2 and result.stdout == "" and result.stderr.contains(option)
  })
}

test "submit puts a comment in the inbox" with scenarios {
  with_spool("", () => {
    expect run_command("submit s b --article vote --parent a", input: "No!") == CommandResult {}
    expect read_file("s/inbox/b") == `{"article":"vote","parent":"a","text":"No!"}` + "\n"
  })
}

test "with --urgent, the mark is the file's last field" with scenarios {
  with_spool("", () => {
    expect run_command("submit s b --urgent --article vote --parent a") == CommandResult {}
    expect read_file("s/inbox/b")
      == `{"article":"vote","parent":"a","text":"","urgent":true}` + "\n"
  })
}

test "submit refuses an ID that's taken, wherever that comment is" with scenarios {
  with_spool("", () => {
    file = "s/{each(spool.Place.all).file("a")}"
    write_file(file, "first")
    expect run_command("submit s a --article vote")
      == CommandResult { exit_code: 3, stderr: "spool: there's already a comment a\n" }
    expect read_file(file) == "first"
  })
}

test "submit refuses a bad ID, bad text and a folder that isn't a spool" with scenarios {
  with_spool("", () => {
    expect run_command("submit s ../a --article vote").exit_code == 2
    expect run_command("submit s a --article vote --parent .b").exit_code == 2
    expect run_command("submit s a --article vote", input: [0xff]).exit_code == 1
    expect run_command("submit s/inbox a --article vote").stderr.contains("isn't a spool")
  })
}

test "whatever fails, a comment is submitted whole or not at all" with scenarios {
  with_spool("", () => {
    result = simulate(() => run_command("submit s a --article vote", input: "Yes"))
    scenarios.power_loss()
    whole = `{"article":"vote","text":"Yes"}` + "\n"
    expect read_file("s/inbox/a") == whole
      or (read_file("s/inbox/a") is none and result.exit_code != 0)
  })
}
