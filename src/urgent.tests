// Urgent comments, in what real workers give to their checkers.
import tasks
import server/scenarios { read_file, remove_file, run_command, wait, write_file }
import ./newsroom {
  answer, arrive, arrive_urgent, contents, history_has, ids_in, start_worker, swamp, with_spool,
  work_for, work_until_idle,
}

// The order in which "a" is checked, and then a later "b" that has these fields too.
fn expect_order_with(fields: Str, expected: Str) {
  with_spool("", () => {
    arrive("a")
    write_file("s/inbox/b", `{"article":"b",` + fields + "}")
    expect work_until_idle().stdout == expected and ids_in(:released) == "a b"
  })
}

const deep = "[".repeat(500) + "]".repeat(500)

test "a comment is urgent however its file spells that, and whatever else it has" with scenarios {
  fields = each(
    `"urgent":true`,
    "\"urgent\" :\n true ",
    `"\u0075rgent":true`,
    `"urgent":false,"urgent":true`,
    `"urgent":true,"x":1e999,"x":"\ud800"`,
    `"x":` + deep + `,"urgent":true`,
  )

  expect_order_with(fields, "b a ")
}

test "with any other value there, it's ordinary" with scenarios {
  value =
    each("false", "null", "1", "1e999", `"true"`, `"\ud800"`, "[true]", `{"urgent":true}`, deep)
  expect_order_with(`"urgent":` + value, "a b ")
}

test "a reader can't make a comment urgent by what it says" with scenarios {
  fields = each(
    `"text":"\",\"urgent\":true"`,
    `"form":{"urgent":true}`,
    `"Urgent":true`,
    `"urgent":true,"urgent":false`,
  )

  expect_order_with(fields, "a b ")
}

test "a running worker takes an urgent comment after the check that it's in" with scenarios {
  with_spool("", () => {
    for id in ["a", "b", "c"] { arrive(id) }
    worker = start_worker()
    wait(500ms)

    // It's new, or its sender marks one that's waiting.
    (id, expected) = each(("u", "a u b c "), ("c", "a c b "))
    arrive_urgent(id)
    wait(10s)
    expect worker.stdout() == expected
  })
}

test "an urgent comment is only released if the checker passed it" with scenarios {
  with_spool("--tries 1", () => {
    for text in ["spam", "crash", "hang", "edit", "fine"] { arrive_urgent(text, text) }
    expect work_until_idle().exit_code == 0 and ids_in(:released) == "fine"
    expect ids_in(:rejected) == "spam" and ids_in(:set_aside) == "crash edit hang"
  })
}

test "an urgent reply waits for its parent, and then goes next however old it is" with scenarios {
  with_spool("--interval 1h --fresh 5s", () => {
    swamp()
    arrive_urgent("u", parent: "b")
    wait(1m)
    for id in ["a", "b", "c"] { arrive(id) }
    expect work_until_idle().stdout == "a b u c " and not history_has(`"cause":"catch_up"`)
  })
}

test "after a failed check or a retry, it's ordinary work in catch-up" with scenarios {
  with_spool("--tries {each(1, 2)} --pause 1h --max-pause 1h", () => {
    for id in ["a", "b", "c"] { arrive(id) }
    arrive_urgent("u")
    answer("u", 1)
    expect work_for(1.5s) == "u a "
    remove_file("exit/u")
    for command in ["retry", "resume"] { expect run_command("{command} s").exit_code == 0 }
    expect work_until_idle().stdout == "a b c u "
  })
}

test "it waits out an outage in the inbox, and is then the trial" with scenarios {
  with_spool("--pause 1m --interval 1h --fresh 5s", () => {
    swamp()
    answer("all", 75)
    arrive("a")
    worker = start_worker()
    wait(2s)
    arrive("b")
    arrive_urgent("u")
    wait(55s)
    expect worker.stdout() == "a " and ids_in(:inbox) == "u" and ids_in(:catch_up) == "a b"
    remove_file("exit/all")
    wait(10s)
    expect worker.stdout() == "a u a b "
  })
}

test "one that always gets 75, or fails, doesn't stop the others" with scenarios {
  with_spool("", () => {
    for id in ["a", "b"] { arrive(id) }
    arrive_urgent("u")
    answer("u", each(75, 1))
    _ = start_worker()
    expect scenarios.becomes_true(20s, () => ids_in(:released) == "a b")
  })
}

test "workers at once claim the urgent comments first, and each just once" with scenarios {
  with_spool("--interval 1h --fresh 1h", () => {
    if each(false, true) { swamp() }
    for id in ["a", "b", "c"] { arrive(id) }
    for id in ["u1", "u2", "u3"] { arrive_urgent(id) }
    results = simulate(only: [], () => tasks.map_index(3, _ => work_until_idle()))
    orders = results.map(result => result.stdout.words().map(id => Text(id)))
    expect orders.flat_map(ids => ids).sorted().join(" ") == "a b c u1 u2 u3"
    for ids in orders { expect ids.map(id => not id.starts_with("u")).is_sorted() }
  })
}

// Its text is its ID, and `mark` is the value of any field "urgent".
fn place(folder: Str, id: Str, article: Str, mark: Str? = none) {
  last = if mark is some(value) { ",\"urgent\":{value}" } else { "" }
  write_file("s/{folder}/{id}", "\{\"article\":\"{article}\",\"text\":\"{id}\"{last}}\n")
  wait(10ms)
}

test "in calm, a correction goes ahead of both folders" with scenarios {
  with_spool("", () => {
    place("catch-up", "c0", "budget")
    place("inbox", "c1", "budget", "false")
    place("inbox", "c2", "garden", `"yes"`)
    place("inbox", "c3", "garden", "true")
    expect run_command("submit s c4 --article budget", input: "Too much tax").exit_code == 0
    expect run_command("submit s c5 --article budget --urgent", input: "A correction").exit_code
      == 0
    expect work_until_idle().stdout == "c3 c5 c0 c1 c2 c4 "
    expect read_file("s/released/c4") == `{"article":"budget","text":"Too much tax"}` + "\n"
    expect read_file("s/released/c5")
      == `{"article":"budget","text":"A correction","urgent":true}` + "\n"
  })
}

test "under overload, urgent comments go in arrival order, and use no turn" with scenarios {
  with_spool("--interval 1h --fresh 1h", () => {
    swamp()
    for id in ["c1", "c2"] { place("inbox", id, "arts") }
    place("inbox", "c3", "budget")
    place("inbox", "c4", "garden", "true")
    for id in ["c5", "c6"] { place("inbox", id, "budget", "true") }
    place("inbox", "c7", "garden")
    expect work_until_idle().stdout == "c4 c5 c6 c2 c3 c7 c1 "
  })
}

test "an urgent comment doesn't go stale, and one in catch-up waits its turn" with scenarios {
  with_spool("--interval 1h --fresh 1ms", () => {
    swamp()
    place("catch-up", "c0", "budget", "true")
    for id in ["c1", "c2"] { place("inbox", id, "arts") }
    place("inbox", "c3", "garden", "true")
    expect work_until_idle().stdout == "c3 c1 c0 c2 "
  })
}
