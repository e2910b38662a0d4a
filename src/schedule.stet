// Which comment goes next. The workers share one Schedule, so they act as one queue.
import json { Json }
import time
import ./backlog { Backlog, Lane, Rank, Ticket, Track, is_in_turn }
import ./gauge { Gauge, Mode, Reading, earlier_of }
import ./pause { Clocks }
import ./settings { Percent, Settings }

// The part of a turn that catch-up has earned and not yet had, in hundredths.
pub type Owed = Int where 0 <= it < 100

const kept_waits = 10

pub data Schedule {
  gauge: Gauge = Gauge {},
  owed: Owed = 0,
  // The article that each lane served last.
  inbox_article: Text = "",
  catch_up_article: Text = "",
  // How long the latest comments had waited when they were claimed, by any worker.
  waits_ms: List<time.Milliseconds> = [],
}

pub Schedule is Json { is_saved = true }

pub data Pick { ticket: Ticket, mode: Mode, waited: Duration }

// What a worker has to do to bring the folders into line with the backlog.
pub data Turn {
  stale: List<Text>,  // the IDs of the comments that move to catch-up
  pick: Pick?,
}

// What the choice of a track depends on: the mode, and the rank of each track's oldest comment.
pub data Choice { mode: Mode, urgent: Rank?, inbox: Rank?, catch_up: Rank? }

fn choose_track(choice: Choice, edit owed: Owed, share: Percent) -> Track? {
  // No worker is idle while a comment is ready, and none picks an empty track.
  claim match result {
    none => choice.urgent is none and choice.inbox is none and choice.catch_up is none
    some(:urgent) => choice.urgent is not none
    some(:inbox) => choice.inbox is not none
    some(:catch_up) => choice.catch_up is not none
  }

  // Under overload, fresh work gets every turn that catch-up hasn't earned.
  claim if choice.mode == :swamped and choice.inbox is not none and old owed + share < 100 {
    result == if choice.urgent is none { Track.inbox } else { Track.urgent }
  }

  has_urgent = choice.urgent is not none
  fresh: Track = if has_urgent { :urgent } else { :inbox }
  behind = choice.catch_up
    else return if has_urgent or choice.inbox is not none { fresh } else { none }
  inbox_is_first =
    has_urgent or (choice.inbox is some(rank) and (choice.mode == :swamped or rank < behind))
  earned = owed + share
  if inbox_is_first and earned < 100 {
    owed = earned
    return fresh
  }

  // An extra turn isn't held against catch-up later.
  owed = max(earned - 100, 0)
  :catch_up
}

spec fn is_stale(ticket: Ticket, mode: Mode, cutoff: Moment) -> Bool {
  mode == :swamped and ticket.lane == :inbox and not ticket.is_urgent and ticket.arrived < cutoff
}

// In catch-up, an urgent comment is ordinary work.
spec fn goes_ahead(ticket: Ticket) -> Bool { ticket.is_urgent and ticket.lane == :inbox }

spec fn aged(ticket: Ticket, mode: Mode, cutoff: Moment) -> Ticket {
  if is_stale(ticket, mode, cutoff) { Ticket { ..ticket, lane: :catch_up } } else { ticket }
}

// The article that this lane served last.
pub fn Schedule.last_article(self, lane: Lane) -> edit Text {
  match lane {
    :inbox => @inbox_article
    :catch_up => @catch_up_article
  }
}

// What a worker knows at its turn, besides the comments that it may pick from.
pub data Outlook {
  now: Clocks,
  may_pick: Bool,  // It's false while an outage keeps checks from starting.
  // When the first of the comments that a trial passes over arrived. They may be late, but aren't
  // owed a turn.
  first_passed_over: Moment?,
  // When the latest new comment arrived, if the worker has seen any since its last turn.
  latest_arrival: Moment?,
}

// How long the comments have waited, whether or not the turn may pick from them.
inline fn Outlook.reading(self, ready: Backlog) -> Reading {
  oldest = earlier_of(ready.first_arrival(), @first_passed_over)
  Reading { now: @now.date, uptime: @now.uptime, oldest }
}

// Takes the next comment out of the backlog, and records what's left in the gauge.
pub fn Schedule.take_turn(
  edit self,
  edit ready: Backlog,
  outlook: Outlook,
  rules: Settings,
) -> Turn {
  spec first_gauge = (old @gauge).after_pause(
    Reading {
      now: outlook.now.date,
      uptime: outlook.now.uptime,
      oldest: earlier_of((old ready).first_arrival(), outlook.first_passed_over),
    },
    rules,
  )
  spec mode = first_gauge.mode
  spec waiting = old ready.tickets
  spec cutoff = outlook.now.date - rules.fresh

  // The pick is a comment that was waiting, and there's one unless none was or none may start.
  claim match result.pick {
    some(pick) => outlook.may_pick
      and waiting.get(pick.ticket.id) is some(ticket)
      and pick.ticket == aged(ticket, mode, cutoff)
      and pick.mode == mode
    none => not outlook.may_pick or every id: Text { not waiting.has(id) }
  }

  // Every other comment goes on waiting.
  claim every id: Text {
    if waiting.get(id) is some(ticket) and result.pick?.ticket.id != id {
      ready.tickets.get(id) == aged(ticket, mode, cutoff)
    } else {
      not ready.tickets.has(id)
    }
  }

  // Just the ordinary ones that have gone stale under overload move to catch-up.
  claim every id: Text {
    result.stale.has(id) == (waiting.get(id) is some(ticket) and is_stale(ticket, mode, cutoff))
  }

  // However long an urgent comment waits, a turn never takes its urgency away by moving it.
  claim every id, ticket in waiting {
    if ticket.is_urgent { not result.stale.has(id) }
  }

  // In either mode, an urgent comment in the inbox is only passed over for an earlier one, or to
  // give catch-up a turn that it has earned.
  claim if result.pick is some(pick) {
    every _, other in waiting {
      if goes_ahead(other) {
        (goes_ahead(pick.ticket) and not other.is_before(pick.ticket))
          or (pick.ticket.lane == :catch_up and old @owed + rules.share >= 100)
      }
    }
  }

  // Otherwise, in calm, no comment is passed over for a later one, except to give catch-up a turn
  // that it has earned.
  claim if mode == :calm and result.pick is some(pick) and not goes_ahead(pick.ticket) {
    every _, other in waiting {
      if other.is_before(pick.ticket) {
        other.lane == :inbox and pick.ticket.lane == :catch_up and old @owed + rules.share >= 100
      }
    }
  }

  // Under overload, it's the turn of the lane's next article. That's served its newest comment in
  // the inbox, or its oldest in catch-up.
  claim if mode == :swamped and result.pick is some(pick) and not goes_ahead(pick.ticket) {
    every _, other in ready.tickets {
      if other.lane == pick.ticket.lane {
        is_in_turn(pick.ticket, other, (old self).last_article(other.lane))
      }
    }
  }

  // Fresh work then gets every turn that catch-up hasn't earned.
  claim if mode == :swamped
      and old @owed + rules.share < 100
      and result.pick?.ticket.lane == :catch_up {
    every _, other in ready.tickets { other.lane == :catch_up }
  }

  // A lane remembers whose turn it was, and an urgent comment uses none.
  claim every lane: Lane {
    @last_article(lane)
      == if mode == :swamped
          and result.pick is some(pick)
          and pick.ticket.lane == lane
          and not goes_ahead(pick.ticket) {
            pick.ticket.article
          } else {
            (old self).last_article(lane)
          }
  }

  // While catch-up has work, it earns its share at every turn, and only pays for those that it
  // gets. Waiting out an outage changes nothing.
  claim if result.pick?.ticket.lane == :catch_up {
    @owed + 100 >= old @owed + rules.share
  } else if outlook.may_pick and any _, other in ready.tickets { other.lane == :catch_up } {
    @owed == old @owed + rules.share
  } else {
    @owed == old @owed
  }

  // The gauge reads the comments that are left.
  claim @gauge == first_gauge.after(
    Reading {
      now: outlook.now.date,
      uptime: outlook.now.uptime,
      oldest: earlier_of(ready.first_arrival(), outlook.first_passed_over),
      arrival: outlook.latest_arrival,
    },
    rules,
  )

  now = outlook.now.date
  @gauge = @gauge.after_pause(outlook.reading(ready), rules)
  stale = if @gauge.mode == :swamped { demote_stale(edit ready, now - rules.fresh) } else { [] }
  next = if outlook.may_pick { @next_ticket(ready, rules.share) } else { none }
  pick =
    next.map(ticket => Pick { ticket, mode: @gauge.mode, waited: wait_since(ticket.arrived, now) })
  if pick is some(picked) {
    ready.remove(picked.ticket.id)
    @waits_ms = @waits_ms.last_items(kept_waits - 1) + [picked.waited]
  }

  @gauge =
    @gauge.after(Reading { ..outlook.reading(ready), arrival: outlook.latest_arrival }, rules)
  Turn { stale, pick }
}

// For a turn whose pick couldn't be claimed. Catch-up keeps what it had earned, and what it earned
// in that turn. The article doesn't get another try, or one with many such comments would hold up
// the rest.
pub fn Schedule.refunded(self, earlier: Schedule) -> Schedule {
  // It changes neither the mode nor how long a streak has lasted, and makes up no credit.
  claim result.gauge == @gauge and (result.owed == @owed or result.owed == earlier.owed)

  Schedule { ..self, owed: max(@owed, earlier.owed), waits_ms: earlier.waits_ms }
}

// A comment seems to come from the future if the date has been set back.
pub fn wait_since(arrived: Moment, now: Moment) -> Duration { max(now - arrived, 0s) }

fn demote_stale(edit ready: Backlog, cutoff: Moment) -> List<Text> {
  spec waiting = old ready.tickets
  claim every id: Text {
    ready.tickets.get(id)
      == if waiting.get(id) is some(ticket) { aged(ticket, :swamped, cutoff) } else { none }
  }

  claim every id: Text {
    result.has(id) == (waiting.get(id) is some(ticket) and is_stale(ticket, :swamped, cutoff))
  }

  var ids = List<Text>()
  while ready.oldest(:inbox) is some(ticket) and ticket.arrived < cutoff {
    invariant every id: Text {
      if ids.has(id) {
        waiting.get(id) is some(was)
          and is_stale(was, :swamped, cutoff)
          and ready.tickets.get(id) == aged(was, :swamped, cutoff)
      } else {
        ready.tickets.get(id) == waiting.get(id)
      }
    }

    ids.push(ticket.id)
    ready.put(Ticket { ..ticket, lane: :catch_up })
  }

  ids
}

fn Schedule.next_ticket(edit self, ready: Backlog, share: Percent) -> Ticket? {
  // These are the parts of `take_turn`'s claims that concern the pick.
  spec is_earned = old @owed + share >= 100
  claim @gauge == old @gauge
  claim match result {
    some(next) => ready.tickets.get(next.id) == next
    none => every id: Text { not ready.tickets.has(id) }
  }

  claim if result is some(next) {
    every _, other in ready.tickets {
      if goes_ahead(other) {
        (goes_ahead(next) and not other.is_before(next)) or (next.lane == :catch_up and is_earned)
      }
    }
  }

  claim if @gauge.mode == :calm and result is some(next) and not goes_ahead(next) {
    every _, other in ready.tickets {
      if other.is_before(next) {
        other.lane == :inbox and next.lane == :catch_up and is_earned
      }
    }
  }

  claim if @gauge.mode == :swamped and result is some(next) and not goes_ahead(next) {
    every _, other in ready.tickets {
      if other.lane == next.lane {
        is_in_turn(next, other, (old self).last_article(other.lane))
      } else {
        next.lane == :inbox or is_earned
      }
    }
  }

  claim every lane: Lane {
    @last_article(lane)
      == if @gauge.mode == :swamped
          and result is some(next)
          and next.lane == lane
          and not goes_ahead(next) {
            next.article
          } else {
            (old self).last_article(lane)
          }
  }

  claim if result?.lane == :catch_up {
    @owed + 100 >= old @owed + share
  } else if any _, other in ready.tickets { other.lane == :catch_up } {
    @owed == old @owed + share
  } else {
    @owed == old @owed
  }

  choice = Choice {
    mode: @gauge.mode,
    urgent: ready.oldest(:urgent)?.rank(),
    inbox: ready.oldest(:inbox)?.rank(),
    catch_up: ready.oldest(:catch_up)?.rank(),
  }

  track = try choose_track(choice, edit @owed, share)
  if choice.mode == :calm or track == :urgent { return ready.oldest(track) }

  edit previous = @last_article(if track == :inbox { :inbox } else { :catch_up })
  ticket = ready.next_in_rotation(track, previous) else panic("the chosen track has a comment")
  previous = ticket.article
  ticket
}
