// Proofs that an itinerary gives nothing away. Each function makes one, changes something that its
// guest mustn't know, and makes it again. Nothing calls them.
import ../../share/atlas { PlaceId }
import ../../share/event { Details, Event, Updated }
import ../../share/guest { Guest, GuestId }
import ../../share/listing { Listing }
import ../../share/plan { Plan }
import ../itinerary
import ../updates
import ./hidden { is_secret_from, is_sent_to }

// So long as a reader keeps their story, all the rest of a surprise can be replaced: its name,
// place, hours, details and things to bring, who else is going, and what they're told.
pub fn hides_the_real_event(
  take plan: Plan,
  reader: Guest,
  at: Size,
  edited: Details,
  now: Moment,
) -> ProofOnly<Bool> fails nothing {
  claim result

  if at >= plan.events.size or plan.events[at].stage is :revealed { return proof_only(true) }
  story = plan.events[at].details.story_for(reader.id) else return proof_only(true)
  before = itinerary.of_guest(plan, reader)
  spec was = plan
  plan.events[at] = updates.edited(plan.events[at], edited, now)
  after = itinerary.of_guest(plan, reader)
  prove if identical(edited.story_for(reader.id), some(story)) {
    itinerary.is_same_in(was, plan, reader)
  }

  proof_only(if identical(edited.story_for(reader.id), some(story)) { identical(before, after) })
}

// A reader's itinerary is the very one that they'd have if their story were true.
pub fn passes_a_cover_off_as_real(take plan: Plan, reader: Guest, at: Size) -> ProofOnly<Bool>
    fails nothing {
  claim result

  if at >= plan.events.size or plan.events[at].stage is :revealed { return proof_only(true) }
  story = plan.events[at].details.story_for(reader.id) else return proof_only(true)
  before = itinerary.of_guest(plan, reader)
  plan.events[at] = as_if_true(plan.events[at], reader.id, story)
  after = itinerary.of_guest(plan, reader)
  proof_only(identical(before, after))
}

// It stays so through any edit that leaves them a story. Their "Updated" line does just what it
// would if the planner had made that change to an ordinary event.
pub proof fn updates_a_cover_as_if_real(
  was: Event,
  details: Details,
  reader: GuestId,
  now: Moment,
) {
  require was.stage is :published

  claim if was.details.story_for(reader) is some(had)
      and details.story_for(reader) is some(story)
      and updates.edited(was, details, now) returns surprise
      and as_if_true(was, reader, had) returns ordinary
      and as_if_true(surprise, reader, story) returns wanted
      and updates.edited(ordinary, wanted.details, now) returns changed {
    itinerary.time_for(surprise, reader) == itinerary.time_for(changed, reader)
  }
}

fn as_if_true(event: Event, reader: GuestId, story: Listing) -> Event {
  updated = Updated { real: event.updated.stories.get(reader) }
  Event { ..event, details: Details { real: story, guests: [reader] }, updated }
}

// A draft, or an event that a guest isn't going to, might as well not be there. So adding, editing
// or deleting one changes nothing for them.
pub fn hides_other_events(take plan: Plan, reader: Guest, at: Size) -> ProofOnly<Bool>
    fails nothing {
  claim result

  if at >= plan.events.size or is_sent_to(plan.events[at], reader) { return proof_only(true) }
  before = itinerary.of_guest(plan, reader)
  spec was = plan
  _ = plan.events.remove(at)
  after = itinerary.of_guest(plan, reader)
  proof itinerary.ignores_an_unsent_event(was, plan, reader, at)
  proof_only(identical(before, after))
}

// A place that a guest hasn't been told of can be added, renamed, moved or removed, and any of its
// travel times can change.
pub fn hides_a_secret_place(
  plan: Plan,
  reader: Guest,
  place: PlaceId,
  edited: Plan,
) -> ProofOnly<Bool> fails nothing {
  proved require is_secret_from(plan, reader, place)
  proved require edited.differs_only_at(plan, place)
  claim result

  before = itinerary.of_guest(plan, reader)
  after = itinerary.of_guest(edited, reader)
  proof itinerary.ignores_a_secret_place(plan, edited, reader, place)
  proof_only(identical(before, after))
}
