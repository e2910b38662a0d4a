const rules = Settings { target: 2s, interval: 10s }

// A reading at this second, when the oldest waiting comment and the latest new one arrived at
// those.
fn reading(at: Int, oldest: Int, latest: Int) -> Reading {
  Reading {
    now: Moment.from_seconds(at),
    uptime: 1s * at,
    oldest: Moment.from_seconds(oldest),
    arrival: Moment.from_seconds(latest),
  }
}

// The queue is always `wait` seconds long, and is read once a second.
fn steady(from: Int, to: Int, wait: Int) -> List<Reading> {
  var readings = List<Reading>()
  for at in from..=to { readings.push(reading(at, at - wait, at)) }
  readings
}

fn mode_after(first: Mode, readings: [Reading]) -> Mode {
  var gauge = Gauge { mode: first }
  for next in readings { gauge = gauge.after(next, rules) }
  gauge.mode
}

test "late comments swamp the spool once they've outlasted the interval" {
  expect mode_after(:calm, steady(100, 110, 3)) == :calm
  expect mode_after(:calm, steady(100, 111, 3)) == :swamped
}

test "a wait that's exactly the target isn't late" {
  expect mode_after(:calm, steady(100, 200, 2)) == :calm
}

test "two bursts don't add up" {
  expect mode_after(:calm, steady(100, 109, 3) + steady(110, 110, 0) + steady(111, 120, 3)) == :calm
}

test "calm has to last too" {
  expect mode_after(:swamped, steady(100, 110, 0)) == :swamped
  expect mode_after(:swamped, steady(100, 111, 0)) == :calm
  expect mode_after(:swamped, steady(100, 109, 0) + steady(110, 110, 3) + steady(111, 120, 0))
    == :swamped
}

test "a spike's queue only counts once more comments come" {
  spike = [reading(103, 100, 101), reading(500, 100, 101)]
  expect mode_after(:calm, spike) == :calm
  expect mode_after(:calm, spike[..] + [reading(501, 100, 501)]) == :swamped
}

test "an arrival has to come more than an interval after the first late reading" {
  expect mode_after(:calm, [reading(100, 0, 100), reading(500, 0, 110)]) == :calm
  expect mode_after(:calm, [reading(100, 0, 100), reading(500, 0, 111)]) == :swamped
}

test "an arrival that was seen earlier counts once the interval is shortened" {
  gauge = Gauge {}.after(reading(100, 0, 100), rules).after(reading(108, 0, 108), rules)
  quiet = Reading { ..reading(109, 0, 0), arrival: none }
  expect gauge.after(quiet, rules).mode == :calm
  expect gauge.after(quiet, Settings { ..rules, interval: 7s }).mode == :swamped
}

test "an arrival is timed by the uptime, whatever the date has been set to" {
  (at, second) = (each(9000, -9000), each(110, 111))
  shifted = Reading { ..reading(at, at - 5, at), uptime: 1s * second }
  quiet = Reading { ..shifted, uptime: 500s, arrival: none }
  expect (mode_after(:calm, [reading(100, 0, 100), shifted, quiet]) == :swamped) == (second == 111)
}

test "a comment that seems to come from the future is no sign of overload" {
  expect mode_after(:calm, [reading(100, 0, 100), reading(500, 0, 501)]) == :calm
}

test "setting the date doesn't make a burst long" {
  expect mode_after(:calm, [
    reading(100, 97, 100),
    Reading { ..reading(9000, 98, 9000), uptime: 101s },
  ]) == :calm
}

test "a restart of the machine starts the interval again" {
  expect mode_after(:calm, steady(9000, 9009, 3) + steady(10, 20, 3)) == :calm
  expect mode_after(:calm, steady(9000, 9009, 3) + steady(10, 21, 3)) == :swamped
}
