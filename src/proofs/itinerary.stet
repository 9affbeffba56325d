// Proofs that need to see how an itinerary is laid out. Nothing calls them.
part of itinerary

// A reader who believes their itinerary, and nothing else, isn't late for the real event or without
// something that they need. This is only here for its claim.
pub fn gets_its_reader_there(plan: Plan, reader: Guest, event: Event, story: Listing) -> Itinerary {
  require plan_rules.covers_work(plan)  // as in any saved plan
  require plan.events.has(event) and event.stage is :published
  require event.details.story_for(reader.id) == story

  claim any entry in result.entries { entry.leads_to(event.details.real, story.place, plan.atlas) }

  made = of_guest(plan, reader)
  prove cover.works(plan.atlas, story, event.details.real)
  prove any entry in made.entries { entry.shows(story, plan.atlas) }
  made
}

spec fn Entry.leads_to(self, real: Listing, from: PlaceId, map: Atlas) -> Bool {
  identical(map.venue(from), some(@venue))
    and map.travel(from, real.place) is some(minutes)
    and @when.start + minutes <= real.when.start() <= @when.end + minutes
    and cover.lists_everything(@bring, real)
}

spec fn Version.avoids(self, place: PlaceId) -> Bool {
  @shown.place != place
    and @replaces?.place != place
    and @to_bring?.story.place != place
    and @was_to_bring?.story.place != place
    and every it in @covers_to_keep { it.story.place != place }
}

proof fn same_entries(told: [Version], a: Atlas, b: Atlas, guests: [Guest], place: PlaceId) {
  require b.differs_only_at(a, place) and every it in told { it.avoids(place) }

  claim if all_entries(told, a, guests) returns x and all_entries(told, b, guests) returns y {
    identical(x, y) and every it in x { it.place != place }
  }
}

proof fn same_layout(told: [Version], a: Atlas, b: Atlas, guests: [Guest], place: PlaceId) {
  require b.differs_only_at(a, place) and every it in told { it.avoids(place) }

  claim if lay_out(told, a, guests) returns x and lay_out(told, b, guests) returns y {
    identical(x, y)
  }

  same_entries(told, a, b, guests, place)
}

// The two plans give this guest the very same itinerary.
pub spec fn is_same_in(a: Plan, b: Plan, reader: Guest) -> Bool {
  if of_guest(a, reader) returns x and of_guest(b, reader) returns y { identical(x, y) }
}

pub proof fn ignores_a_secret_place(a: Plan, b: Plan, reader: Guest, place: PlaceId) {
  about is_same_in(a, b, reader), secrecy.is_secret_from(a, reader, place)

  require b.differs_only_at(a, place) and secrecy.is_secret_from(a, reader, place)

  claim is_same_in(a, b, reader)

  if versions_for(a.events, reader.id) returns told {
    same_layout(told, a.atlas, b.atlas, a.guests, place)
  }
}

pub proof fn ignores_hidden_edits(a: Plan, b: Plan, reader: Guest) {
  about is_same_in(a, b, reader)

  require secrecy.tells_the_same(a, b, reader)

  claim is_same_in(a, b, reader)

  same_versions(a.events, b.events, reader.id)
}

proof fn same_versions(a: [Event], b: [Event], reader: GuestId) {
  require a.size == b.size
  require every at in 0..a.size {
    identical(version_for(a[at], reader), version_for(b[at], reader))
  }

  claim identical(versions_for(a, reader), versions_for(b, reader))

  if a.size > 0 { same_versions(a[..a.size - 1], b[..b.size - 1], reader) }
}
