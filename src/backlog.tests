type Small = Int where 0 <= it <= 5

type Step =
  | put(id: Small, article: Small, second: Small, lane: Lane, is_urgent: Bool)
  | remove(id: Small)

test "the indexes agree with a plain list" (steps: List<Step>, previous: Small) {
  var backlog = Backlog.new(), plain = List<Ticket>()
  for step in steps {
    match step {
      :put(id, article, second, lane, is_urgent) => {
        ticket = Ticket {
          id: "{id}",
          article: "{article}",
          arrived: Moment.from_seconds(second),
          lane,
          is_urgent,
        }

        backlog.put(ticket)
        plain.retain(other => other.id != ticket.id)
        plain.push(ticket)
      }
      :remove(id) => {
        backlog.remove("{id}")
        plain.retain(other => other.id != "{id}")
      }
    }
  }

  plain.sort_by(ticket => (ticket.arrived, ticket.id[..]))
  expect backlog.first_arrival() == plain.first()?.arrived
  for track in Track.all {
    waiting = plain.filter(ticket => ticket.track() == track)
    expect backlog.oldest(track) == waiting.first()

    articles = waiting.map(ticket => copy ticket.article).sorted()
    next = articles.first_where(article => article > "{previous}") else articles.first()
    its_own = waiting.filter(ticket => ticket.article == next)
    expected = if track == :catch_up { its_own.first() } else { its_own.last() }
    expect backlog.next_in_rotation(track, "{previous}") == expected
  }
}
