import ./history { Started, Stopped }

fn at(second: Int) -> Moment { Moment.from_seconds(1_800_000_000 + second) }

// The date is set back during the second run, so it seems to stop before the first began.
test "a spell is found after the date has been set back" {
  var absences = Absences()
  for (start, stop) in [(1000, 1010), (2000, 10), (50, 60)] {
    absences.note(:worker_started(Started { at: at(start), is_alone: true }))
    absences.note(:worker_stopped(Stopped { at: at(stop) }))
  }

  expect absences.fill_most_of(at(20), 40s) and not absences.fill_most_of(at(45), 15s)
}

test "exactly half of a wait isn't most of it" {
  var absences = Absences()
  absences.add_until(at(10))
  expect absences.fill_most_of(at(0), 19.999s) and not absences.fill_most_of(at(0), 20s)
}
