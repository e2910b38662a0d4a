const rules = Settings { target: 2s, interval: 10s, fresh: 10s, share: 25 }

// A spool with no files, whose clock only moves when a test says so.
type Desk {
  schedule: Schedule = Schedule {},
  ready: Backlog = Backlog.new(),
  second: Int = 1000,
  arrival: Moment? = none,
}

fn Desk.in_mode(mode: Mode) -> Desk { Desk { schedule: Schedule { gauge: Gauge { mode } } } }

// The ID's first letter is the article, and it's urgent if it ends with !.
fn Desk.add(edit self, id: Str, age: Int = 0, lane: Lane = :inbox) {
  if lane == :inbox { @arrival = Moment.from_seconds(@second - age) }
  @ready.put(Ticket {
    id,
    article: id.first_bytes(1),
    arrived: Moment.from_seconds(@second - age),
    lane,
    is_urgent: id.ends_with("!"),
  })
}

fn Desk.turn(edit self, share: Percent = rules.share) -> Turn {
  outlook = Outlook {
    now: Clocks { date: Moment.from_seconds(@second), uptime: 1s * @second },
    may_pick: true,
    first_passed_over: none,
    latest_arrival: @arrival.take(),
  }

  @schedule.take_turn(edit @ready, outlook, Settings { ..rules, share })
}

fn Desk.serve_all(edit self) -> Text {
  var ids = List<Text>()
  while @turn().pick is some(pick) { ids.push(pick.ticket.id) }
  ids.join(" ")
}

test "in calm, comments go in arrival order, from both folders" {
  var desk = Desk {}
  desk.add("b1", 40)
  desk.add("a1", 30, :catch_up)
  desk.add("b3", 20)
  desk.add("b2", 20)
  desk.add("a2", -9000)
  expect desk.serve_all() == "b1 a1 b2 b3 a2"
  expect desk.schedule.waits_ms == [40s, 30s, 20s, 20s, 0s]
}

test "in calm, ties go by ID, even between the folders" {
  var desk = Desk {}
  desk.add("a1", 5)
  desk.add("a2", 5, :catch_up)
  desk.add("a3", 5)
  expect desk.serve_all() == "a1 a2 a3"
}

test "under overload, articles take turns with their newest comments" {
  var desk = Desk.in_mode(:swamped)
  for n in 1..=4 { desk.add("a{n}", 5 - n) }
  desk.add("b1", 9)
  desk.add("c1", 8)
  desk.add("c2", 7)
  expect desk.serve_all() == "a4 b1 c2 a3 c1 a2 a1"
}

test "under overload, stale comments move to catch-up, which gets every fourth turn" {
  var desk = Desk.in_mode(:swamped)
  for n in 1..=7 { desk.add("f{n}", 11 - n) }
  desk.add("a1", 50)
  desk.add("a2", 40)
  desk.add("b1", 11)
  expect desk.turn().stale == ["a1", "a2", "b1"]
  expect desk.serve_all() == "f6 f5 a1 f4 f3 f2 b1 f1 a2"
}

test "urgent comments go first, in arrival order and then by ID, in both modes" {
  var desk = Desk.in_mode(each(Mode.all))
  desk.add("a1", 9)
  desk.add("c1!", 5)
  desk.add("b2!", 3)
  desk.add("b1!", 3)
  desk.add("a2!", 1)
  expect desk.serve_all() == "c1! b1! b2! a2! a1"
}

test "an urgent comment doesn't use its article's turn, or move the rotation" {
  var desk = Desk.in_mode(:swamped)
  for id in ["a1", "a2", "b1", "c1"] { desk.add(id) }
  expect desk.turn().pick?.ticket.id == "a2"
  urgent = each("a3!", "b3!", "c3!")
  desk.add(urgent)
  expect desk.serve_all() == "{urgent} b1 c1 a1"
}

test "an urgent comment never goes stale, and doesn't keep others from it" {
  var desk = Desk.in_mode(:swamped)
  desk.add("a1!", 60)
  desk.add("a2!", 50)
  desk.add("a3", 40)
  expect desk.turn().stale == ["a3"] and desk.serve_all() == "a2! a3"
}

test "in catch-up, an urgent comment is ordinary work" {
  var desk = Desk.in_mode(each(Mode.all))
  desk.add("a1", 3)
  desk.add("b1", 2, :catch_up)
  desk.add("b2!", 1, :catch_up)
  expect desk.serve_all() == "a1 b1 b2!"
}

test "among urgent comments, catch-up gets its share and no more" {
  var desk = Desk.in_mode(each(Mode.all))
  for n in 1..=3 { desk.add("a{n}", 50, :catch_up) }
  for n in 1..=7 { desk.add("b{n}!") }
  expect desk.serve_all() == "b1! b2! b3! a1 b4! b5! b6! a2 b7! a3"
}

test "a flood of urgent comments swamps the spool, and doesn't hold others back for ever" {
  var desk = Desk {}, served = Set<Text>()
  desk.add("q")
  for second in 0..20 {
    desk.second += 1
    for n in 0..3 { desk.add("a{second}-{n}!") }
    served.add(desk.turn().pick?.ticket.id else panic("comments are waiting"))
  }

  // It's the urgent ones alone that keep it swamped.
  expect served.has("q") and desk.schedule.gauge is Gauge { mode: :swamped, streak: none }
}

test "a storm doesn't bury a quiet article, and calm comes back after it" {
  var desk = Desk {}, modes: List<Mode> = [:calm], served = Set<Text>()
  for second in 0..600 {
    desk.second += 1
    if second < 100 {
      for n in 0..5 { desk.add("a{second}-{n}") }
    }

    if second % 5 == 0 { desk.add("q{second}") }
    for _ in 0..2 {
      pick = desk.turn().pick else continue
      expect served.add(pick.ticket.id)

      // q5 is 10s old when the mode changes, so it goes to catch-up. There it has the second turn,
      // and a turn comes every 2s. The rest are served while they're fresh.
      if pick.ticket.article == "q" {
        expect pick.waited <= if second < 30 { 14s } else { 1s }
      }
    }

    if modes.last() != desk.schedule.gauge.mode { modes.push(desk.schedule.gauge.mode) }
  }

  expect modes == [:calm, :swamped, :calm] and served.size == 500 + 120
}

type Event = arrives(article: Bool) | passes(seconds: u8) | turn

test "every comment is picked once, and catch-up is never passed over four times running" (
  first: Mode,
  events: List<Event>,
) {
  var desk = Desk.in_mode(first), waiting = Set<Text>(), passed_over = 0
  for n, event in events {
    match event {
      :arrives(article) => {
        id = if article { "a{n}" } else { "b{n}" }
        desk.add(id)
        waiting.add(id)
      }
      :passes(seconds) => desk.second += seconds
      :turn => if desk.turn().pick is some(pick) {
        expect waiting.swap_remove(pick.ticket.id)
        if pick.ticket.lane == :catch_up {
          passed_over = 0
        } else if desk.ready.oldest(:catch_up) is not none {
          passed_over += 1
        }

        expect passed_over < 4
      } else {
        expect waiting.is_empty()
      }
    }
  }

  expect Set.of(desk.ready.tickets.keys()) == waiting
}

test "after a pause, the order depends on how long no comment was late" {
  (quiet, waited) = (each(0..=12), each(0, 1, 2, 3, 60))
  var desk = Desk.in_mode(:swamped)
  expect desk.turn().pick is none
  desk.second += quiet + waited
  for n in 1..=3 { desk.add("a{n}", waited) }

  // They're late once they've waited for the target, which is 2s. The interval is 10s.
  has_calm_lasted = quiet + min(waited, 2) > 10
  is_stale = waited > 10
  turn = desk.turn()
  expect (desk.schedule.gauge.mode == :calm) == has_calm_lasted
  expect turn.pick?.ticket.id == if has_calm_lasted or is_stale { "a1" } else { "a3" }
  expect turn.stale.is_empty() == (has_calm_lasted or not is_stale)
}

// The order of checks as README.md gives it, on a plain list.
type Model { waiting: List<Ticket> = [], owed: Int = 0, served: Map<Lane, Text> = Map() }

fn Model.turn(edit self, mode: Mode, now: Moment, share: Int) -> Ticket? {
  for edit ticket in @waiting {
    is_old = now - ticket.arrived > rules.fresh
    if mode == :swamped and is_old and not ticket.is_urgent { ticket.lane = :catch_up }
  }

  @waiting.sort_by(ticket => (ticket.arrived, ticket.id[..]))
  urgent = @waiting.first_where(ticket => ticket.is_urgent and ticket.lane == :inbox)
  var lane = (try (urgent else @waiting.first())).lane
  if mode == :swamped and @waiting.any(ticket => ticket.lane == :inbox) { lane = :inbox }
  if @waiting.any(ticket => ticket.lane == :catch_up) { @owed += share }
  if @owed >= 100 { lane = :catch_up }
  if lane == :catch_up { @owed = max(@owed - 100, 0) }

  in_lane = @waiting.filter(ticket => ticket.lane == lane)
  next = if lane == :inbox and urgent is some(first) {
    first
  } else if mode == :calm {
    in_lane[0]
  } else {
    @rotate(in_lane, lane)
  }

  @waiting.retain(ticket => ticket.id != next.id)
  next
}

fn Model.rotate(edit self, in_lane: [Ticket], lane: Lane) -> Ticket {
  edit previous = @served.get_or_insert(lane, "")
  articles = in_lane.map(ticket => copy ticket.article).sorted()
  previous = articles.first_where(article => article > previous) else articles[0]
  its_own = in_lane.filter(ticket => ticket.article == previous)
  its_own[if lane == :inbox { its_own.size - 1 } else { 0 }]
}

type Topic = a | b | c
type Age = Int where 0 <= it <= 12
data Arrival { topic: Topic, age: Age, lane: Lane, is_urgent: Bool }

// Each round's comments arrive, and then there's a turn in its mode.
test "the order of checks agrees with a plain list" (
  share: Percent,
  allows_urgent: Bool,
  rounds: List<(List<Arrival>, Mode)>,
) {
  var desk = Desk {}, model = Model {}, count = 0
  for (arrivals, mode) in rounds {
    for new in arrivals {
      count += 1
      id = "{new.topic}{count}{if allows_urgent and new.is_urgent { "!" } else { "" }}"
      desk.add(id, new.age, new.lane)
      model.waiting.push(desk.ready.tickets[id])
    }

    desk.second += 1
    desk.schedule.gauge = Gauge { mode }
    expect desk.turn(share).pick?.ticket
      == model.turn(mode, Moment.from_seconds(desk.second), share)
  }
}
