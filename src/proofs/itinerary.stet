// Proofs that need to see how an itinerary is laid out. Nothing calls them.
part of itinerary

// A reader who believes their itinerary, and nothing else, isn't late for the real event or without
// something that they need. This is only here for its claim.
pub fn gets_its_reader_there(plan: Plan, reader: Guest, event: Event, story: Listing) -> Itinerary {
  require plan_rules.covers_work(plan)  // as in any saved plan
  require plan.events.has(event) and event.stage is :published
  require event.details.story_for(reader.id) == story

  claim any entry in result.entries { entry.leads_to(event.details.real, story.place, plan.atlas) }

  made = of_guest(plan, reader)
  prove cover.works(plan.atlas, story, event.details.real)
  made
}

spec fn Entry.leads_to(self, real: Listing, from: PlaceId, map: Atlas) -> Bool {
  identical(map.venue(from), some(@venue))
    and map.travel(from, real.place) is some(minutes)
    and @when.start + minutes <= real.when.start() <= @when.end + minutes
    and cover.lists_everything(@bring, real)
}

// An escort who does as their itinerary says finds the readers at their cover, and brings them to
// the real place just as the event starts. This too is only here for its claim.
pub fn gets_its_escort_there(plan: Plan, escort: Guest, event: Event, told: Cover) -> Itinerary {
  // as in any saved plan
  require plan_rules.covers_work(plan) and plan_rules.escorts_are_allowed(plan)
  require plan.events.has(event) and event.stage is :published
  require event.details.covers.has(told) and told.escort?.guest == escort.id

  claim any i in 0..result.entries.size {
    any j in i + 1..result.entries.size {
      result.entries[i].fetches_from(told.story, event.details.real, plan.atlas)
        and result.entries[j].shows(event.details.real, event.updated.real, plan.atlas)
    }
  }

  made = of_guest(plan, escort)
  prove duty_of(event, escort.id) == told
  prove any entry in made.entries {
    entry.fetches_from(told.story, event.details.real, plan.atlas)
  }

  prove told_to(event, escort.id) == event.details.real
  prove time_for(event, escort.id) == event.updated.real
  prove any entry in made.entries {
    entry.shows(event.details.real, event.updated.real, plan.atlas)
  }

  made
}

spec fn Entry.fetches_from(self, story: Listing, real: Listing, map: Atlas) -> Bool {
  @step is some(step)
    and identical(map.venue(story.place), some(@venue))
    and story.when.start() <= @when.start <= step.set_off <= story.when.end()
    and map.travel(story.place, real.place) is some(minutes)
    and step.set_off + minutes == @when.end
    and @when.end == real.when.start()
}

spec fn Version.avoids(self, place: PlaceId) -> Bool {
  @shown.place != place
    and @replaces?.place != place
    and @to_bring?.story.place != place
    and @was_to_bring?.story.place != place
    and every it in @covers_to_keep { it.story.place != place }
}

proof fn same_events(versions: [Version], a: Atlas, b: Atlas, guests: [Guest], place: PlaceId) {
  require b.differs_only_at(a, place) and every it in versions { it.avoids(place) }

  claim if event_entries(versions, a, guests) returns x
      and event_entries(versions, b, guests) returns y {
    identical(x, y)
  }
}

proof fn same_steps(versions: [Version], a: Atlas, b: Atlas, guests: [Guest], place: PlaceId) {
  require b.differs_only_at(a, place) and every it in versions { it.avoids(place) }

  claim if step_entries(versions, a, guests) returns x
      and step_entries(versions, b, guests) returns y {
    identical(x, y)
  }

  if step_entries(versions, a, guests) returns _ and step_entries(versions, b, guests) returns _ {
    same_filter_map(versions, it => step_entry(it, a, guests), it => step_entry(it, b, guests))
  }
}

proof fn same_filter_map(
  versions: [Version],
  f: fn(Version) -> Placed?,
  g: fn(Version) -> Placed?,
) {
  require every it in versions { identical(f(it), g(it)) }

  claim identical(versions.filter_map(f), versions.filter_map(g))

  if versions.size > 0 { same_filter_map(versions[..versions.size - 1], f, g) }
}

proof fn same_entries(versions: [Version], a: Atlas, b: Atlas, guests: [Guest], place: PlaceId) {
  require b.differs_only_at(a, place) and every it in versions { it.avoids(place) }

  claim if all_entries(versions, a, guests) returns x
      and all_entries(versions, b, guests) returns y {
    identical(x, y) and every it in x { it.place != place }
  }

  same_events(versions, a, b, guests, place)
  same_steps(versions, a, b, guests, place)
}

proof fn same_journeys(placed: List<Placed>, a: Atlas, b: Atlas, place: PlaceId) {
  require b.differs_only_at(a, place)
  require every it in placed { it.place != place and a.venue(it.place) == it.entry.venue }

  claim if join_up(placed, a) returns x and join_up(placed, b) returns y { identical(x, y) }

  if join_up(placed, a) returns one
      and join_up(placed, b) returns other
      and earliest_first(placed) returns in_order {
    prove every it in in_order { it.place != place }
    prove every at in 0..in_order.size { identical(one[at], other[at]) }
  }
}

proof fn same_layout(versions: [Version], a: Atlas, b: Atlas, guests: [Guest], place: PlaceId) {
  require b.differs_only_at(a, place) and every it in versions { it.avoids(place) }

  claim if lay_out(versions, a, guests) returns x and lay_out(versions, b, guests) returns y {
    identical(x, y)
  }

  same_entries(versions, a, b, guests, place)
  if all_entries(versions, a, guests) returns placed { same_journeys(placed, a, b, place) }
}

// The two plans give this guest the very same itinerary.
pub spec fn is_same_in(a: Plan, b: Plan, reader: Guest) -> Bool {
  if of_guest(a, reader) returns x and of_guest(b, reader) returns y { identical(x, y) }
}

pub proof fn ignores_a_secret_place(a: Plan, b: Plan, reader: Guest, place: PlaceId) {
  about is_same_in(a, b, reader), secrecy.is_secret_from(a, reader, place)

  require b.differs_only_at(a, place) and secrecy.is_secret_from(a, reader, place)

  claim is_same_in(a, b, reader)

  if versions_for(a.events, reader.id) returns versions {
    same_layout(versions, a.atlas, b.atlas, a.guests, place)
  }
}

pub proof fn ignores_hidden_edits(a: Plan, b: Plan, reader: Guest) {
  about is_same_in(a, b, reader)

  require secrecy.tells_the_same(a, b, reader)

  claim is_same_in(a, b, reader)

  same_versions(a.events, b.events, reader.id)
}

pub proof fn ignores_an_unsent_event(a: Plan, b: Plan, reader: Guest, at: Size) {
  require at < a.events.size and not secrecy.is_sent_to(a.events[at], reader)
  require identical(b, Plan { ..a, events: b.events })
  require identical(b.events, a.events[..at] + a.events[at + 1..])

  claim is_same_in(a, b, reader)

  prove identical(versions_for(a.events, reader.id), versions_for(b.events, reader.id))
}

proof fn same_versions(a: [Event], b: [Event], reader: GuestId) {
  require a.size == b.size
  require every at in 0..a.size {
    identical(version_for(a[at], reader), version_for(b[at], reader))
  }

  claim identical(versions_for(a, reader), versions_for(b, reader))

  if a.size > 0 { same_versions(a[..a.size - 1], b[..b.size - 1], reader) }
}
