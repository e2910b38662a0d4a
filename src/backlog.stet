// The comments that are ready to be checked, indexed so that a turn costs little however many
// there are.
import sorted { SortedMap, SortedSet }
import ./gauge { Arrivals }
import ./spool { Place }

// The folders in which a comment waits.
pub table Lane | place: Place {
  inbox        | :inbox
  catch_up     | :catch_up
}

pub data Ticket { id: Text, article: Text, arrived: Moment, lane: Lane }

// Comments that arrived at the same moment go by their IDs.
pub type Rank = (Moment, Text)

pub fn Ticket.rank(self) -> Rank { (@arrived, @id) }

// One lane's comments. No set in `by_article` is empty.
type Queue {
  by_age: SortedSet<Rank> = SortedSet.new(),
  by_article: SortedMap<Text, SortedSet<Rank>> = SortedMap.new(),
}

pub type Backlog {
  pub readonly tickets: Map<Text, Ticket> = Map(),
  inbox: Queue = Queue {},
  catch_up: Queue = Queue {},
}

pub fn Backlog.new() -> Backlog { Backlog {} }

fn Backlog.queue(self, lane: Lane) -> edit Queue {
  match lane {
    :inbox => @inbox
    :catch_up => @catch_up
  }
}

// Replaces any ticket with the same ID.
pub fn Backlog.put(edit self, take ticket: Ticket) {
  @remove(ticket.id)
  edit queue = @queue(ticket.lane)
  _ = queue.by_age.add(ticket.rank())
  _ = queue.by_article.get_or_insert(ticket.article, SortedSet.new()).add(ticket.rank())
  @tickets[ticket.id] = ticket
}

pub fn Backlog.remove(edit self, id: Str) {
  ticket = @tickets.swap_remove(id) else return
  edit queue = @queue(ticket.lane)
  _ = queue.by_age.remove(ticket.rank())
  edit ranks = queue.by_article.get(ticket.article) else panic("every ticket is in its queue")
  _ = ranks.remove(ticket.rank())
  if ranks.is_empty() { _ = queue.by_article.remove(ticket.article) }
}

pub fn Backlog.oldest(self, lane: Lane) -> Ticket? { @tickets[(try @queue(lane).by_age.first()).1] }

// A comment of the article that follows `previous`, going round in the order of their names. In the
// inbox it's that article's newest, whose writer may still be there, and in catch-up its oldest.
pub fn Backlog.next_in_rotation(self, lane: Lane, previous: Text) -> Ticket? {
  articles = @queue(lane).by_article
  var later = articles.iter().greater_than(previous)
  ranks = (try (later.next() else articles.first())).value
  rank = match lane {
    :inbox => ranks.last()
    :catch_up => ranks.first()
  }

  @tickets[(rank else panic("an article with no comments is removed")).1]
}

// Returns none if no comment is ready.
pub fn Backlog.arrivals(self) -> Arrivals? {
  oldest = try Lane.all.filter_map(lane => @queue(lane).by_age.first()?.0).min()
  newest = try Lane.all.filter_map(lane => @queue(lane).by_age.last()?.0).max()
  Arrivals { oldest, newest }
}
