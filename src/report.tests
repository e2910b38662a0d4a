import server/scenarios { run_command, start_command, wait, write_file }
import ./newsroom { answer, arrive, slow_worker, start_worker, swamp, with_spool, work_until_idle }

// What a report prints after the status.
fn tables(options: Str = "") -> Text {
  result = run_command("report s {options}")
  expect result.exit_code == 0
  copy result.stdout.cut_text("\n\n").1 else ""
}

test "a report says who waited, and why" with scenarios {
  with_spool("--target 30s", () => {
    arrive("a1")
    arrive("a2", "spam")
    arrive("b1")
    arrive("b2", parent: "b1")
    arrive("a3", parent: "a2")
    arrive("a4")
    arrive("c2", parent: "c1")
    arrive("c3", parent: "c2")
    _ = run_command("{slow_worker} --until-idle")
    arrive("a1")
    _ = work_until_idle()
    expect tables() == """
      Articles
      ARTICLE  CHECKED  WAITING  SET ASIDE  MEDIAN WAIT  LONGEST
      a        3        0        1          20s          80s
      b        2        0        0          60s          60s
      c        0        2        0          100s         100s

      Why comments waited over 30s
      COMMENTS  WHY
      2         earlier comments came first
      1         its parent hasn't arrived
      1         its parent isn't released
      1         its parent had to be released first

      Who waited over 30s
      ID  ARTICLE  WAITED  NOW IN    WHY
      c2  c        100s    inbox     its parent c1 hasn't arrived
      c3  c        100s    inbox     its parent c2 isn't released
      a4  a        80s     released  earlier comments came first
      b2  b        60s     released  its parent had to be released first
      b1  b        40s     released  earlier comments came first

      Set aside
      ID               ARTICLE  WHY
      a3               a        its parent a2 was rejected
      duplicates/1/a1  ?        its ID was taken

      """
  })
}

test "a report of overload shows the catch-up work and the change of mode" with scenarios {
  with_spool("--target 18s --interval 38s --fresh 38s", () => {
    _ = start_command(slow_worker)
    for n in 10..40 {
      arrive("a{n}")
      wait(5s)
    }

    (before_time, time) = tables("--top 2").cut_text("2027-")
    expect time?.ends_with("Z  swamped\n") == true
    expect before_time == """
      Articles
      ARTICLE  CHECKED  WAITING  SET ASIDE  MEDIAN WAIT  LONGEST
      a        7        23       0          60s          125s

      Why comments waited over 18s
      COMMENTS  WHY
      15        it was moved to catch-up under overload
      5         articles and newer comments took their turns
      and 1 more

      Who waited over 18s
      ID   ARTICLE  WAITED  NOW IN    WHY
      a15  a        125s    catch-up  it was moved to catch-up under overload
      a16  a        120s    catch-up  it was moved to catch-up under overload
      and 21 more

      Changes of mode
      AT                        TO

      """
  })
}

test "a report says what's missing from the history" with scenarios {
  with_spool("", () => {
    expect tables() == ""
    arrive("a", "crash")
    _ = work_until_idle()
    write_file("s/history.jsonl", `{"event":"set_as`)
    expect tables()
      .ends_with("the history doesn't say\n\nLeft out 1 damaged line of the history.\n")
  })
}

test "a comment can't put control characters on the terminal" with scenarios {
  with_spool("", () => {
    write_file("s/inbox/a", `{"article":"\u001b[2J\n"}`)
    expect not tables().has(0x1b) and tables().lines().size == 3
  })
}

// The rows of "Why comments waited", each with a single space after its count.
fn causes() -> List<Text> {
  rest = tables("--top 100").cut_text("COMMENTS  WHY\n").1 else return []
  rest.cut_text("\n\n").0.lines().map(line => line.words().list().join(" "))
}

test "a chain of replies counts as one cause, and each still names its parent" with scenarios {
  with_spool("", () => {
    _ = start_worker()
    arrive("a0", "hang")
    for id in ["b", "c", "d"] { arrive(id) }
    for n in 1..=30 { arrive("a{n}", parent: "a{n - 1}") }
    wait(10s)
    expect causes() == ["30 its parent isn't released", "3 earlier comments came first"]
    expect tables().contains("its parent a7 isn't released\n")
  })
}

test "each cause has one row, and the largest is first, whoever the parents are" with scenarios {
  (queued, replies, orphans) = (each(0, 1, 4), each(0, 2, 5), each(0, 3, 6))
  is_chain = each(false, true)
  with_spool("", () => {
    _ = start_worker()
    arrive("r0", "hang")
    for n in 0..queued { arrive("q{n}") }
    for n in 0..replies {
      arrive("r{n + 1}", parent: "r{if is_chain { n } else { n / 2 }}")
    }

    for n in 0..orphans {
      arrive("o{n}", parent: "gone{if is_chain { n } else { n / 2 }}")
    }

    wait(10s)

    counts = [
      (queued, "earlier comments came first"),
      (replies, "its parent isn't released"),
      (orphans, "its parent hasn't arrived"),
    ]
    expect causes()
      == counts.filter(row => row.0 > 0).sorted().reversed().map(row => "{row.0} {row.1}")
  })
}

test "outages come last, with the newest first" with scenarios {
  with_spool("--pause 1h --max-pause 1h", () => {
    swamp()
    answer("a", 75)
    arrive("a")
    var times = List<Text>()
    for _ in 0..2 {
      expect run_command("resume s").exit_code == 0 and work_until_idle().exit_code == 4
      times.push("{Clock.now()}".first_bytes(16))
      wait(1m)
    }

    (earlier, rows) = tables().cut_text("\nOutages\n")
    expect earlier.contains("Changes of mode")
    cells = (rows else "").lines().map(row => row.words().map(cell => copy cell.first_bytes(16)))
    expect cells == [["FROM", "TO"], [times[1], "-"], [times[0], times[1]]]

    // One that lasts is shown whatever has become of the history.
    write_file("s/history.jsonl", "")
    expect tables().ends_with("Z  -\n")
  })
}
