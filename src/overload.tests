// What changes the mode, and what doesn't.
import server/scenarios { HostProcess, run_command, wait, write_file }
import ./newsroom {
  arrive, arrive_urgent, contents, history_has, ids_in, start_worker, stop, swamp, with_spool,
  work_until_idle,
}

fn has_swamped() -> Bool { history_has(`"mode":"swamped"`) }

test "two workers switch together under overload, and return to arrival order" with scenarios {
  with_spool("--target 2s --interval 5s --fresh 5s --share 25", () => {
    workers = [start_worker(), start_worker()]
    for n in 10..70 {
      arrive("a{n}")
      wait(200ms)
    }

    expect history_has(`"mode":"swamped"`) and ids_in(:catch_up) != ""
    arrive("q")
    wait(4s)
    expect ids_in(:released).ends_with("q") and ids_in(:catch_up) != ""

    wait(40s)
    expect ids_in(:released).words().count() == 61 and history_has(`"mode":"calm"`)
    expect workers.map(worker => worker.stderr()).join("").lines().sorted()
      == ["the spool is now calm", "the spool is now swamped"]
  })
}

test "calm counts even if no worker is running to see it" with scenarios {
  with_spool("", () => {
    swamp()
    expect work_until_idle().exit_code == 0
    wait(1h)
    for n in 1..=4 { arrive("a{n}") }
    wait(each(0s, 10s))
    expect work_until_idle().stdout == "a1 a2 a3 a4 " and history_has(`"mode":"calm"`)
  })
}

test "a burst changes nothing, even if the date is set forward during it" with scenarios {
  with_spool("--target 1s --interval 10s", () => {
    worker = start_worker()
    for n in 1..=6 { arrive("a{n}") }
    wait(3s)
    scenarios.move_clock(1h)
    arrive("b")
    wait(20s)
    expect worker.stdout() == "a1 a2 a3 a4 a5 a6 b " and not history_has("mode_changed")
  })
}

// Behind a backlog and "q", `send` is called with a new ID every 2 seconds.
fn expect_overload(backlog: Int, send: fn(Str)) {
  with_spool("", () => {
    _ = start_worker()
    for n in 100..100 + backlog { arrive("c{n}") }
    arrive("q")
    for n in 1..=24 {
      wait(2s)
      send("c-new-{n}")
      if n == 16 { expect not has_swamped() }
      if n == 21 { expect has_swamped() }
    }

    expect ids_in(:released).ends_with("q")
  })
}

test "overload counts while the new comments are replies that wait" with scenarios {
  expect_overload(100, id => arrive(id, parent: "c199"))
}

test "overload counts while the new comments are urgent, and checked at once" with scenarios {
  expect_overload(60, id => arrive_urgent(id))
}

test "one spike stays calm, though it frees some older replies" with scenarios {
  with_spool("", () => {
    worker = start_worker()
    replies = List.filled_by(8, n => "c-reply-{n}")
    for id in replies { arrive(id, parent: "c10") }
    wait(40s)
    spike = List.filled_by(60, n => "{if n < 50 { "c" } else { "q" }}{n + 10}")
    for id in spike { arrive(id) }
    wait(90s)
    expect not has_swamped()
    expect worker.stdout() == "c10 {replies.join(" ")} {spike[1..].join(" ")} "
  })
}

table Event            | is_arrival: Bool {
  ordinary             | true
  urgent               | true
  reply_to_waiting     | true
  reply_to_missing     | true
  reply_to_rejected    | true
  sent_between_workers | true
  retry                | false
  end_of_rest          | false
  parent_released      | false
  repeat               | false
  junk                 | false
  workers_replaced     | false
}

fn bring_about(event: Event, id: Str, edit workers: List<HostProcess>) {
  match event {
    :ordinary => arrive(id)
    :urgent => arrive_urgent(id)
    :reply_to_waiting => arrive(id, parent: "c59")
    :reply_to_missing => arrive(id, parent: "missing")
    :reply_to_rejected => arrive(id, parent: "rejected")
    :retry => {
      write_file("s/set-aside/{id}", contents(id))  // It has just been corrected there.
      expect run_command("retry s {id}").exit_code == 0
    }
    :end_of_rest => expect run_command("resume s").exit_code == 0
    :parent_released => write_file("s/released/parent", "")
    :repeat => arrive("rejected")
    :junk => write_file("s/inbox/{id}", "junk")
    :sent_between_workers | :workers_replaced => {
      for worker in workers { stop(worker) }
      if event == :sent_between_workers { arrive(id) }
      workers = List.filled_by(workers.size, _ => start_worker())
    }
  }
}

// `earlier` happens long before any turn, with more than an interval after each. The workers then
// find a backlog that's already late, and that outlasts the scene. `later` has the seconds between
// events, which come half a second out of step with the first turn.
fn expect_rule(crew: Size, earlier: [Event], later: [(Gap, Event)]) {
  with_spool("--target 1s --interval 4s --pause 1h --max-pause 1h", () => {
    var workers = List<HostProcess>()
    write_file("s/rejected/rejected", "")
    arrive("failing", "crash")
    arrive("held", parent: "parent")
    for n, event in earlier {
      bring_about(event, "earlier-{n}", edit workers)
      wait(10s)
    }

    for n in 10..60 { arrive("c{n}") }
    wait(2s)
    began = Clock.now()
    workers = List.filled_by(crew, _ => start_worker())
    var elapsed = 500ms
    for n, (gap, event) in later {
      elapsed += 1s * gap
      wait(began + elapsed - Clock.now())
      expect not has_swamped()
      bring_about(event, "later-{n}", edit workers)
      if event.is_arrival and elapsed > 4s {
        wait(1.5s)
        expect has_swamped()
        return
      }
    }

    wait(6s)
    expect not has_swamped() and ids_in(:inbox).contains("c59")
  })
}

type Gap = Int where 1 <= it <= 3
type Earlier = List<Event> where it.size <= 3
type Later = List<(Gap, Event)> where it.size <= 4

test "just an arrival swamps it, of any kind, over an interval after the first late turn"
    with scenarios {
  expect_rule(each(1, 2), [], [(2, :junk), (each(1, 2), each(Event.all))])
}

test "that holds whatever comes before it" (has_two_workers: Bool, earlier: Earlier, later: Later)
    with scenarios {
  set_time_limit(120s)
  expect_rule(if has_two_workers { 2 } else { 1 }, earlier, later)
}
