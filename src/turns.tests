// Catch-up's share and the articles' turns, in what real workers give to their checkers.
import server/scenarios { checkpoint, power_loss, remove_file, wait, write_file }
import ./newsroom {
  arrive, contents, history_has, ids_in, start_worker, swamp, with_spool, work_until_idle,
}

// The spool is swamped, and stays so. Comments stay fresh unless they're put in catch-up.
fn with_swamped_spool(share: Int, scene: fn()) {
  with_spool("--share {share} --interval 1h --fresh 1h", () => {
    swamp()
    scene()
  })
}

fn fall_behind(id: Str) {
  write_file("s/catch-up/{id}", contents(id))
  wait(10ms)
}

type Crew = one_worker | three_workers | stopped_each_time | killed_each_time | cut_off_each_time

// Has the crew check `count` comments, and returns their IDs in order. Where workers are replaced,
// each checks just one, so the others only know of its turn from the state file.
fn checked_by(crew: Crew, count: Size) -> Text {
  since = checkpoint()
  match crew {
    :one_worker => _ = work_until_idle()
    :three_workers => {
      for _ in 0..3 {
        _ = start_worker()
        wait(300ms)
      }

      wait(1s * count)
    }
    :stopped_each_time | :killed_each_time | :cut_off_each_time => for _ in 0..count {
      worker = start_worker()
      wait(500ms)
      worker.signal(if crew == :stopped_each_time { :term } else { :kill })
      expect worker.wait_for_exit(5s) is not none
      if crew == :cut_off_each_time { power_loss() }

      // Left there, its comment would join catch-up.
      for folder in ["checking", "catch-up"] { remove_file("s/{folder}/{worker.stdout().trim()}") }
    }
  }

  since.output().words().list().first_items(count).join(" ")
}

test "catch-up gets its share, whoever takes the turns" with scenarios {
  (share, expected) = each(
    (25, "f9 f8 f7 c1 f6 f5 f4 c2 f3 f2"),
    (40, "f9 f8 c1 f7 c2 f6 f5 c3 f4 c4"),
    (75, "f9 c1 c2 c3 f8 c4 c5 c6 f7 c7"),
  )

  with_swamped_spool(share, () => {
    for n in 1..=9 { fall_behind("c{n}") }
    for n in 1..=9 { arrive("f{n}") }
    expect checked_by(each(Crew.all), 10) == expected
  })
}

test "catch-up gets its share in calm, even if its comments came last" with scenarios {
  with_spool("--share 25 --target 1h", () => {
    for n in 1..=6 { arrive("f{n}") }
    for n in 1..=2 { fall_behind("c{n}") }
    expect checked_by(each(Crew.all), 8) == "f1 f2 f3 c1 f4 f5 f6 c2"
  })
}

test "articles take turns in both folders, whoever takes the turns" with scenarios {
  with_swamped_spool(50, () => {
    for id in ["y1", "x1", "x2", "x3", "x4", "z1"] { fall_behind(id) }
    for id in ["c1", "b1", "b2", "a1", "a2", "a3"] { arrive(id) }
    expect checked_by(each(Crew.all), 12) == "a3 x1 b2 y1 c1 z1 a2 x2 b1 x3 a1 x4"
  })
}

test "a comment that can't be claimed doesn't use up catch-up's turn" with scenarios {
  with_swamped_spool(50, () => {
    write_file("s/released/p", "")
    for id in ["c1", "c2"] { write_file("s/catch-up/{id}", contents(id, parent: "p")) }
    fall_behind("c3")
    for n in 1..=4 { arrive("f{n}") }
    worker = start_worker()
    wait(500ms)
    remove_file("s/released/p")
    wait(10s)
    expect worker.stdout() == "f4 c3 f3 f2 f1 "
  })
}

test "a worker that's killed before it claims a comment doesn't use up the turn" with scenarios {
  with_swamped_spool(50, () => {
    write_file("s/state", `{"gauge":{"mode":"swamped"},"owed":50}`)
    fall_behind("c1")
    arrive("f1")
    _ = simulate(only: [:crash], work_until_idle)
    is_unclaimed = ids_in(:catch_up) == "c1" and not ["put_back", "rested"].any(history_has)
    if is_unclaimed { expect work_until_idle().stdout == "c1 f1 " }
  })
}
