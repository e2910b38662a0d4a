import ./pause { Clocks, Pause }
import ./tries { Down }

fn record_of_rest(was_down: Bool) -> Tries {
  rest = Pause { began: Clocks { date: Moment.epoch(), uptime: 0s }, length: 1s, earlier: 0 }
  down: Down? = if was_down { Down { outage: 1, round: 1 } } else { none }
  Tries { used: 1, rest, resumes: 0, down }
}

test "whichever reasons are true, the one that ranks first is given" {
  holds = List.filled_by(6, _ => each(false, true))
  was_down = each(false, true)
  (lane, mode, ordinary) = each(
    (Lane.inbox, Mode.calm, "earlier comments came first"),
    (Lane.inbox, Mode.swamped, "articles and newer comments took their turns"),
    (Lane.catch_up, each(Mode.all), "it was moved to catch-up under overload"),
  )

  ranked = [
    "its parent p isn't released",
    if was_down { "the checker was down" } else { "an earlier check failed" },
    "its worker was stopped",
    "its parent had to be released first",
    "no worker was running",
    "the checker was down",
  ]

  record: Tries? = if holds[1] { record_of_rest(was_down) } else { none }
  evidence = Evidence {
    awaited: if holds[0] { Awaited { id: "p", has_arrived: true } } else { none },
    cause: Wait { record, is_mostly_for_parent: holds[3], lane, mode }.cause(),
    put_back: if holds[2] { "its worker was stopped" } else { none },
    is_mostly_unattended: holds[4],
    is_mostly_in_outages: holds[5],
  }

  expect evidence.why().in_full()
    == if holds.find(true) is some(first) { ranked[first] } else { ordinary }
}
