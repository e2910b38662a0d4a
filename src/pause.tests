fn clocks(date: Int, uptime: Int) -> Clocks {
  Clocks { date: Moment.from_seconds(1_800_000_000 + date), uptime: 1s * uptime }
}

fn lengths(count: Size, rules: Settings) -> List<Duration> {
  var pauses = List<Pause>()
  for _ in 0..count { pauses.push(Pause.after(pauses.last(), clocks(0, 0), rules)) }
  pauses.map(pause => pause.length)
}

expect lengths(7, Settings {}) == [2s, 4s, 8s, 16s, 32s, 1m, 1m]
expect lengths(2, Settings { pause: 1h }) == [1m, 1m]
expect lengths(1000, Settings { pause: 1ms, max_pause: 1000h }).last() == 1000h

test "what's left of a pause, as the date is set and the machine restarts" {
  pause = Pause.after(none, clocks(0, 500), Settings { pause: 60s })
  (date, uptime, left) = each(
    (0, 500, 60s),
    (59, 559, 1s),
    (60, 560, 0s),
    (-3600, 510, 50s),  // The date was set back.
    (3600, 510, 0s),    // It was set forward.
    (40, 10, 20s),      // The machine was off for 30s.
    (-3600, 10, 50s),   // It restarted with the wrong date.
    (-3600, 60, 0s),
  )

  expect pause.left(clocks(date, uptime)) == left
}
