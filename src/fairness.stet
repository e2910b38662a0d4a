// What holds over any run of turns. The program doesn't call these functions. Each plays a run on
// the real Schedule, and is proved to return true.
import ./backlog { Backlog, Lane, comes_sooner }
import ./schedule { Outlook, Pick, Schedule }
import ./settings { Settings }

// What a turn finds. Anything may have changed since the one before, apart from the schedule.
pub data Situation {
  ready: Backlog,
  outlook: Outlook,
  rules: Settings,
  can_claim: Bool,  // whether the comment that's picked can be claimed
}

// Takes a turn as a worker does. Returns the pick, and the comments that are left.
inline fn play(edit shared: Schedule, given: Situation) -> (Pick?, Backlog) {
  saved = copy shared
  var left = copy given.ready
  turn = shared.take_turn(edit left, given.outlook, given.rules)
  if not given.can_claim { shared = shared.refunded(saved) }
  (turn.pick, left)
}

// Of the comments that are claimed while catch-up has work, it gets its share, rounded down.
pub fn keeps_its_share(first: Schedule, run: [Situation]) -> Bool {
  claim result

  var shared = copy first, hundredths_due = 0, served = 0
  for given in run {
    invariant 100 * served + shared.owed >= hundredths_due and hundredths_due >= 0

    (some(Pick { ticket: picked, .. }), left) = play(edit shared, given) else continue
    if not given.can_claim { continue }
    if picked.lane == :catch_up { served += 1 }
    if picked.lane == :catch_up or left.tickets.any((_, ticket) => ticket.lane == :catch_up) {
      hundredths_due += given.rules.share
    }
  }

  served >= hundredths_due / 100
}

// Under overload, no article is picked twice from a lane while `quiet` waits there for one turn,
// apart from its urgent comments in the inbox.
pub fn buries_no_article(first: Schedule, run: [Situation], lane: Lane, quiet: Text) -> Bool {
  claim result

  var shared = copy first, went_ahead = Set<Text>()
  for given in run {
    invariant every article in went_ahead {
      article != quiet
        and shared.last_article(lane) != quiet
        and not comes_sooner(quiet, shared.last_article(lane), article)
    }

    (some(Pick { ticket: picked, mode, .. }), left) = play(edit shared, given) else continue
    if mode == :calm or picked.lane != lane or (picked.is_urgent and lane == :inbox) { continue }
    is_waiting = left.tickets.any((_, ticket) => ticket.lane == lane and ticket.article == quiet)
    if picked.article == quiet or not is_waiting {
      went_ahead.clear()
    } else if not went_ahead.add(picked.article) {
      return false
    }
  }

  true
}
