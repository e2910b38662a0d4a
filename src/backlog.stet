// The comments that are ready to be checked, indexed so that a turn costs little however many
// there are.
import sorted { SortedMap }
import ./spool { Place }

// The folders in which a comment waits.
pub table Lane | place: Place {
  inbox        | :inbox
  catch_up     | :catch_up
}

pub data Ticket { id: Text, article: Text, arrived: Moment, lane: Lane, is_urgent: Bool = false }

// The queues that comments wait in. The inbox has two, and its urgent comments are in the first.
pub type Track = urgent | inbox | catch_up

pub fn Ticket.track(self) -> Track {
  match @lane {
    :inbox => if @is_urgent { :urgent } else { :inbox }
    :catch_up => :catch_up
  }
}

// Comments that arrived at the same moment go by their IDs.
pub type Rank = (Moment, Text)

pub fn Ticket.rank(self) -> Rank { (@arrived, @id) }

pub spec fn Ticket.is_before(self, other: Ticket) -> Bool {
  @arrived < other.arrived or (@arrived == other.arrived and @id < other.id)
}

// A SortedSet would do, but has no claims to prove ours from.
type Ranks = SortedMap<Rank, ()>

// The ranks of each article's comments.
type Groups { ranks: SortedMap<Text, Ranks> = SortedMap.new() }
  claim @ranks.is_valid()
  claim every group in @ranks.entries() {
    group.value.is_valid() and group.value.entries().size > 0
  }

spec fn Groups.has(self, article: Text, rank: Rank) -> Bool {
  @ranks.get(article) is some(ranks) and ranks.has(rank)
}

fn Groups.add(edit self, article: Text, rank: Rank) {
  claim every name: Text {
    every other: Rank {
      @has(name, other) == ((old self).has(name, other) or (name == article and other == rank))
    }
  }

  _ = @ranks.get_or_insert(article, SortedMap.new()).put(rank, ())
}

fn Groups.remove(edit self, article: Text, rank: Rank) {
  claim every name: Text {
    every other: Rank {
      @has(name, other) == ((old self).has(name, other) and not (name == article and other == rank))
    }
  }

  edit ranks = @ranks.get(article) else panic("every ticket is in its queue")
  _ = ranks.remove(rank)
  if ranks.is_empty() { _ = @ranks.remove(article) }
}

fn Groups.article_after(self, previous: Text) -> Text? {
  claim if result is some(article) { @ranks.has(article) }
  claim every name: Text {
    if @ranks.has(name) {
      result is some(article) and not comes_sooner(previous, name, article)
    }
  }

  var later = @ranks.iter().greater_than(previous)
  (try (later.next() else @ranks.first())).key
}

// An article's first rank, or its last.
fn Groups.end(self, article: Text, is_last: Bool = false) -> Rank {
  claim @has(article, result)
  claim every other: Rank {
    if @has(article, other) {
      if is_last { other <= result } else { result <= other }
    }
  }

  ranks = @ranks.get(article) else panic("the article has a comment")
  entry = if is_last { ranks.last() } else { ranks.first() }
  (entry else panic("an article with no comments is removed")).key
}

// One track's comments.
type Queue { by_age: Ranks = SortedMap.new(), by_article: Groups = Groups {} }

spec fn Queue.is_by_age(self, track: Track, tickets: Map<Text, Ticket>) -> Bool {
  @by_age.is_valid()
    and (every id, ticket in tickets {
      if ticket.track() == track { @by_age.has((ticket.arrived, id)) }
    })
    and every entry in @by_age.entries() {
      tickets.get(entry.key.1) is some(ticket)
        and ticket.track() == track
        and ticket.arrived == entry.key.0
    }
}

spec fn Queue.is_by_article(self, track: Track, tickets: Map<Text, Ticket>) -> Bool {
  every article: Text {
    every rank: Rank {
      @by_article.has(article, rank)
        == (tickets.get(rank.1) is some(ticket)
          and ticket.track() == track
          and ticket.arrived == rank.0
          and ticket.article == article)
    }
  }
}

pub type Backlog {
  pub readonly tickets: Map<Text, Ticket> = Map(),
  urgent: Queue = Queue {},
  inbox: Queue = Queue {},
  catch_up: Queue = Queue {},
}
  claim every id, ticket in @tickets { ticket.id == id }
  // The indexes have each ticket, and nothing else.
  claim @urgent.is_by_age(:urgent, @tickets)
  claim @inbox.is_by_age(:inbox, @tickets)
  claim @catch_up.is_by_age(:catch_up, @tickets)
  claim @urgent.is_by_article(:urgent, @tickets)
  claim @inbox.is_by_article(:inbox, @tickets)
  claim @catch_up.is_by_article(:catch_up, @tickets)

pub fn Backlog.new() -> Backlog { Backlog {} }

fn Backlog.queue(self, track: Track) -> edit Queue {
  match track {
    :urgent => @urgent
    :inbox => @inbox
    :catch_up => @catch_up
  }
}

// Replaces any ticket with the same ID.
pub fn Backlog.put(edit self, take ticket: Ticket) {
  claim every id: Text {
    @tickets.get(id) == if id == (old ticket).id { old ticket } else { (old @tickets).get(id) }
  }

  @remove(ticket.id)
  edit queue = @queue(ticket.track())
  _ = queue.by_age.put(ticket.rank(), ())
  queue.by_article.add(ticket.article, ticket.rank())
  @tickets[ticket.id] = ticket
}

pub fn Backlog.remove(edit self, id: Str) {
  claim not @tickets.has(id)
  claim every other: Text {
    other == id or @tickets.get(other) == (old @tickets).get(other)
  }

  ticket = @tickets.swap_remove(id) else return
  edit queue = @queue(ticket.track())
  _ = queue.by_age.remove(ticket.rank())
  queue.by_article.remove(ticket.article, ticket.rank())
}

pub fn Backlog.oldest(self, track: Track) -> Ticket? {
  claim if result is some(first) { first.track() == track and @tickets.get(first.id) == first }
  claim every _, ticket in @tickets {
    if ticket.track() == track { result is some(first) and not ticket.is_before(first) }
  }

  @tickets[(try @queue(track).by_age.first()).key.1]
}

// A comment of the article that follows `previous`, going round in the order of their names. In the
// inbox it's that article's newest, whose writer may still be there, and in catch-up its oldest.
pub fn Backlog.next_in_rotation(self, track: Track, previous: Text) -> Ticket? {
  claim if result is some(next) { next.track() == track and @tickets.get(next.id) == next }
  claim every _, ticket in @tickets {
    if ticket.track() == track { result is some(next) and is_in_turn(next, ticket, previous) }
  }

  groups = @queue(track).by_article
  article = groups.article_after(previous)
  prove every id, ticket in @tickets {
    if ticket.track() == track { groups.has(ticket.article, (ticket.arrived, id)) }
  }

  @tickets[groups.end(try article, is_last: track != :catch_up).1]
}

// Whether the rotation lets `next` go before `other`, which is in the same lane.
pub spec fn is_in_turn(next: Ticket, other: Ticket, previous: Text) -> Bool {
  if next.article != other.article { return comes_sooner(previous, next.article, other.article) }
  if next.lane == :inbox { not next.is_before(other) } else { not other.is_before(next) }
}

// Whether `one` comes before `other`, going round the names from just after `previous`.
pub spec fn comes_sooner(previous: Text, one: Text, other: Text) -> Bool {
  if (one > previous) == (other > previous) { one < other } else { one > previous }
}

// Returns none if no comment is ready.
pub fn Backlog.first_arrival(self) -> Moment? {
  claim every _, ticket in @tickets { result is some(first) and first <= ticket.arrived }
  claim if result is some(first) {
    any _, ticket in @tickets { ticket.arrived == first }
  }

  Track.all.filter_map(track => @queue(track).by_age.first()?.key.0).min()
}
