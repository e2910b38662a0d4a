// What swamps the spool, and what doesn't.
import server/scenarios { wait }
import ./newsroom { arrive, arrive_urgent, history_has, ids_in, start_worker, with_spool }

fn has_swamped() -> Bool { history_has(`"mode":"swamped"`) }

// Behind a backlog and "q", `send` is called with a new ID every 2 seconds.
fn expect_overload(backlog: Int, send: fn(Str)) {
  with_spool("", () => {
    _ = start_worker()
    for n in 100..100 + backlog { arrive("c{n}") }
    arrive("q")
    for n in 1..=24 {
      wait(2s)
      send("c-new-{n}")
      if n == 16 { expect not has_swamped() }
      if n == 21 { expect has_swamped() }
    }

    expect ids_in(:released).ends_with("q")
  })
}

test "overload counts while the new comments are replies that wait" with scenarios {
  expect_overload(100, id => arrive(id, parent: "c199"))
}

test "overload counts while the new comments are urgent, and checked at once" with scenarios {
  expect_overload(60, id => arrive_urgent(id))
}

test "one spike stays calm, though it frees some older replies" with scenarios {
  with_spool("", () => {
    worker = start_worker()
    replies = List.filled_by(8, n => "c-reply-{n}")
    for id in replies { arrive(id, parent: "c10") }
    wait(40s)
    spike = List.filled_by(60, n => "{if n < 50 { "c" } else { "q" }}{n + 10}")
    for id in spike { arrive(id) }
    wait(90s)
    expect not has_swamped()
    expect worker.stdout() == "c10 {replies.join(" ")} {spike[1..].join(" ")} "
  })
}
