// Lemmas on when two plans give a guest the same itinerary. itinerary_keeps_secrets.stet and
// calls_keep_secrets.stet use the public ones, some by their `about` lines and not by name. They're
// a part of `itinerary` because they need to see how one is laid out.
part of itinerary

spec fn Version.avoids(self, place: PlaceId) -> Bool {
  @shown.place != place
    and @replaces?.place != place
    and @to_bring?.story.place != place
    and @was_to_bring?.story.place != place
    and every it in @covers_to_keep { it.story.place != place }
}

proof fn same_events(versions: [Version], a: Atlas, b: Atlas, guests: [Guest], place: PlaceId) {
  require b.differs_only_at(a, place) and every it in versions { it.avoids(place) }

  claim if event_entries(versions, a, guests) returns x
      and event_entries(versions, b, guests) returns y {
    identical(x, y)
  }
}

proof fn same_steps(versions: [Version], a: Atlas, b: Atlas, guests: [Guest], place: PlaceId) {
  require b.differs_only_at(a, place) and every it in versions { it.avoids(place) }

  claim if step_entries(versions, a, guests) returns x
      and step_entries(versions, b, guests) returns y {
    identical(x, y)
  }

  if step_entries(versions, a, guests) returns _ and step_entries(versions, b, guests) returns _ {
    same_filter_map(versions, it => step_entry(it, a, guests), it => step_entry(it, b, guests))
  }
}

proof fn same_filter_map(
  versions: [Version],
  f: fn(Version) -> Placed?,
  g: fn(Version) -> Placed?,
) {
  require every it in versions { identical(f(it), g(it)) }

  claim identical(versions.filter_map(f), versions.filter_map(g))

  if versions.size > 0 { same_filter_map(versions[..versions.size - 1], f, g) }
}

proof fn same_entries(versions: [Version], a: Atlas, b: Atlas, guests: [Guest], place: PlaceId) {
  require b.differs_only_at(a, place) and every it in versions { it.avoids(place) }

  claim if all_entries(versions, a, guests) returns x
      and all_entries(versions, b, guests) returns y {
    identical(x, y) and every it in x { it.place != place }
  }

  same_events(versions, a, b, guests, place)
  same_steps(versions, a, b, guests, place)
}

proof fn same_journeys(placed: List<Placed>, a: Atlas, b: Atlas, place: PlaceId) {
  require b.differs_only_at(a, place)
  require every it in placed { it.place != place and a.venue(it.place) == it.entry.venue }

  claim if join_up(placed, a) returns x and join_up(placed, b) returns y { identical(x, y) }

  if join_up(placed, a) returns one
      and join_up(placed, b) returns other
      and earliest_first(placed) returns in_order {
    prove every it in in_order { it.place != place }
    prove every at in 0..in_order.size { identical(one[at], other[at]) }
  }
}

proof fn same_layout(versions: [Version], a: Atlas, b: Atlas, guests: [Guest], place: PlaceId) {
  require b.differs_only_at(a, place) and every it in versions { it.avoids(place) }

  claim if lay_out(versions, a, guests) returns x and lay_out(versions, b, guests) returns y {
    identical(x, y)
  }

  same_entries(versions, a, b, guests, place)
  if all_entries(versions, a, guests) returns placed { same_journeys(placed, a, b, place) }
}

// The two plans give this guest the very same itinerary.
pub spec fn is_same_in(a: Plan, b: Plan, reader: Guest) -> Bool {
  if of_guest(a, reader) returns x and of_guest(b, reader) returns y { identical(x, y) }
}

pub proof fn ignores_a_secret_place(a: Plan, b: Plan, reader: Guest, place: PlaceId) {
  about is_same_in(a, b, reader), hidden.is_secret_from(a, reader, place)

  require b.differs_only_at(a, place) and hidden.is_secret_from(a, reader, place)

  claim is_same_in(a, b, reader)

  if versions_for(a.events, reader.id) returns versions {
    same_layout(versions, a.atlas, b.atlas, a.guests, place)
  }
}

pub proof fn ignores_hidden_edits(a: Plan, b: Plan, reader: Guest) {
  about is_same_in(a, b, reader)

  require hidden.tells_the_same(a, b, reader)

  claim is_same_in(a, b, reader)

  same_versions(a.events, b.events, reader.id)
}

pub proof fn ignores_an_unsent_event(a: Plan, b: Plan, reader: Guest, at: Size) {
  require at < a.events.size and not hidden.is_sent_to(a.events[at], reader)
  require identical(b, Plan { ..a, events: b.events })
  require identical(b.events, a.events[..at] + a.events[at + 1..])

  claim is_same_in(a, b, reader)

  prove identical(versions_for(a.events, reader.id), versions_for(b.events, reader.id))
}

proof fn same_versions(a: [Event], b: [Event], reader: GuestId) {
  require a.size == b.size
  require every at in 0..a.size {
    identical(version_for(a[at], reader), version_for(b[at], reader))
  }

  claim identical(versions_for(a, reader), versions_for(b, reader))

  if a.size > 0 { same_versions(a[..a.size - 1], b[..b.size - 1], reader) }
}
