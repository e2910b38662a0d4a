type Small = Int where 0 <= it <= 5
type Step = put(id: Small, article: Small, second: Small, lane: Lane) | remove(id: Small)

test "the indexes agree with a plain list" (steps: List<Step>, previous: Small) {
  var backlog = Backlog.new(), plain = List<Ticket>()
  for step in steps {
    match step {
      :put(id, article, second, lane) => {
        ticket = Ticket {
          id: "{id}",
          article: "{article}",
          arrived: Moment.from_seconds(second),
          lane,
        }

        backlog.put(ticket)
        plain.retain(other => other.id != ticket.id)
        plain.push(ticket)
      }
      :remove(id) => {
        backlog.remove("{id}")
        plain.retain(other => other.id != "{id}")
      }
    }
  }

  plain.sort_by(ticket => (ticket.arrived, ticket.id[..]))
  expect backlog.arrivals()?.oldest == plain.first()?.arrived
  expect backlog.arrivals()?.newest == plain.last()?.arrived
  for lane in Lane.all {
    waiting = plain.filter(ticket => ticket.lane == lane)
    expect backlog.oldest(lane) == waiting.first()

    articles = waiting.map(ticket => copy ticket.article).sorted()
    next = articles.first_where(article => article > "{previous}") else articles.first()
    its_own = waiting.filter(ticket => ticket.article == next)
    expected = if lane == :inbox { its_own.last() } else { its_own.first() }
    expect backlog.next_in_rotation(lane, "{previous}") == expected
  }
}
