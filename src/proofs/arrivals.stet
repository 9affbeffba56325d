// Proofs that an itinerary gets its reader or its escort to a surprise on time. Nothing calls them.
part of itinerary

// A reader who believes their itinerary, and nothing else, isn't late for the real event or without
// something that they need.
pub fn gets_its_reader_there(plan: Plan, reader: Guest, event: Event, story: Listing) -> Itinerary {
  require plan_rules.covers_work(plan)  // as in any saved plan
  require plan.events.has(event) and event.stage is :published
  require event.details.story_for(reader.id) == story

  claim any entry in result.entries { entry.leads_to(event.details.real, story.place, plan.atlas) }

  made = of_guest(plan, reader)
  prove cover.works(plan.atlas, story, event.details.real)
  made
}

spec fn Entry.leads_to(self, real: Listing, from: PlaceId, map: Atlas) -> Bool {
  identical(map.venue(from), some(@venue))
    and map.travel(from, real.place) is some(minutes)
    and @when.start + minutes <= real.when.start() <= @when.end + minutes
    and cover.lists_everything(@bring, real)
}

// An escort who does as their itinerary says finds the readers at their cover, and brings them to
// the real place just as the event starts.
pub fn gets_its_escort_there(plan: Plan, escort: Guest, event: Event, told: Cover) -> Itinerary {
  // as in any saved plan
  require plan_rules.covers_work(plan) and plan_rules.escorts_are_allowed(plan)
  require plan.events.has(event) and event.stage is :published
  require event.details.covers.has(told) and told.escort?.guest == escort.id

  claim any i in 0..result.entries.size {
    any j in i + 1..result.entries.size {
      result.entries[i].fetches_from(told.story, event.details.real, plan.atlas)
        and result.entries[j].shows(event.details.real, event.updated.real, plan.atlas)
    }
  }

  made = of_guest(plan, escort)
  prove duty_of(event, escort.id) == told
  prove any entry in made.entries {
    entry.fetches_from(told.story, event.details.real, plan.atlas)
  }

  prove told_to(event, escort.id) == event.details.real
  prove time_for(event, escort.id) == event.updated.real
  prove any entry in made.entries {
    entry.shows(event.details.real, event.updated.real, plan.atlas)
  }

  made
}

spec fn Entry.fetches_from(self, story: Listing, real: Listing, map: Atlas) -> Bool {
  @step is some(step)
    and identical(map.venue(story.place), some(@venue))
    and story.when.start() <= @when.start <= step.set_off <= story.when.end()
    and map.travel(story.place, real.place) is some(minutes)
    and step.set_off + minutes == @when.end
    and @when.end == real.when.start()
}
