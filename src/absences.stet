// When no worker was running, as far as the history shows.
import ./history { Entry }

// `earlier` is the length of all the spells before this one, so that no question has to add them
// up.
data Spell { from: Moment, to: Moment, earlier: Duration }

pub type Absences { spells: List<Spell> = [], last_seen: Moment = Moment.epoch() }

pub fn Absences.new() -> Absences { Absences {} }

// Takes the entries in the order that they were written.
pub fn Absences.note(edit self, entry: Entry) {
  if entry is :worker_started(started) and started.is_alone { @add_until(started.at) }
  @last_seen = match entry {
    :worker_started(started) => started.at
    :worker_stopped(stopped) => stopped.at
    :checked(checked) => checked.at
    :set_aside(moved) | :rested(moved) => moved.at
    :mode_changed(change) => change.at
    :put_back(_) | :outage_ended(_) => @last_seen  // Other commands write these too.
  }
}

// No worker was running just before `time`, so none is taken to have run since one was last seen.
pub fn Absences.add_until(edit self, time: Moment) {
  if time <= @last_seen { return }

  // The spells have to stay in order, even if the date has been set back.
  while @spells.last() is some(spell) and spell.to > @last_seen { _ = @spells.pop() }
  @spells.push(Spell { from: @last_seen, to: time, earlier: @total_before(@last_seen) })
}

fn Absences.total_before(self, time: Moment) -> Duration {
  begun = @spells.partition_point(spell => spell.from < time)
  spell = @spells[..begun].last() else return 0s
  spell.earlier + (min(spell.to, time) - spell.from)
}

pub fn Absences.fill_most_of(self, arrived: Moment, waited: Duration) -> Bool {
  @total_before(arrived + waited) - @total_before(arrived) > waited / 2
}
