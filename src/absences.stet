// When no worker was running, as far as the history shows.
import ./history { Entry }
import ./spells { Spells }

pub type Absences { spells: Spells = Spells(), last_seen: Moment = Moment.epoch() }

pub fn Absences.new() -> Absences { Absences {} }

// Takes the entries in the order that they were written.
pub fn Absences.note(edit self, entry: Entry) {
  if entry is :worker_started(started) and started.is_alone { @add_until(started.at) }
  @last_seen = match entry {
    :worker_started(started) => started.at
    :worker_stopped(stopped) => stopped.at
    :checked(checked) => checked.at
    :set_aside(moved) | :rested(moved) => moved.at
    :mode_changed(change) => change.at
    :put_back(_) | :outage_ended(_) => @last_seen  // Other commands write these too.
  }
}

// No worker was running just before `time`, so none is taken to have run since one was last seen.
pub fn Absences.add_until(edit self, time: Moment) { @spells.add(@last_seen, time) }

pub fn Absences.fill_most_of(self, arrived: Moment, waited: Duration) -> Bool {
  @spells.fill_most_of(arrived, waited)
}
