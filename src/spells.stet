// Stretches of time, such as outages, and how much of a wait they cover.

// `earlier` is the length of all the spells before this one, so that no question has to add them
// up.
data Spell { from: Moment, to: Moment, earlier: Duration }

pub type Spells { spells: List<Spell> = [] }

pub fn Spells.new() -> Spells { Spells {} }

// Takes the spells in the order that they happened.
pub fn Spells.add(edit self, from: Moment, to: Moment) {
  if to <= from { return }

  // The spells have to stay in order, even if the date has been set back.
  while @spells.last() is some(spell) and spell.to > from { _ = @spells.pop() }
  @spells.push(Spell { from, to, earlier: @total_before(from) })
}

fn Spells.total_before(self, time: Moment) -> Duration {
  begun = @spells.partition_point(spell => spell.from < time)
  spell = @spells[..begun].last() else return 0s
  spell.earlier + (min(spell.to, time) - spell.from)
}

pub fn Spells.fill_most_of(self, arrived: Moment, waited: Duration) -> Bool {
  @total_before(arrived + waited) - @total_before(arrived) > waited / 2
}
