// Proofs that an itinerary gives nothing away. Each function makes one, changes something that its
// guest mustn't know, and makes it again. Nothing calls them.
import ../share/event { Details, Event }
import ../share/guest { Guest }
import ../share/plan { Plan }
import ./itinerary

// So long as a reader keeps their story, all the rest of a surprise can be replaced: its name,
// place, hours, details and things to bring, who else is going, and what they're told.
pub fn hides_the_real_event(
  take plan: Plan,
  reader: Guest,
  at: Size,
  edited: Details,
) -> ProofOnly<Bool> fails nothing {
  claim result

  if at >= plan.events.size or plan.events[at].stage is :revealed { return proof_only(true) }
  story = plan.events[at].details.story_for(reader.id) else return proof_only(true)
  before = itinerary.of_guest(plan, reader)
  plan.events[at].details = edited
  after = itinerary.of_guest(plan, reader)
  proof_only(if identical(edited.story_for(reader.id), some(story)) { identical(before, after) })
}

// A reader's itinerary is the very one that they'd have if their story were true.
pub fn passes_a_cover_off_as_real(take plan: Plan, reader: Guest, at: Size) -> ProofOnly<Bool>
    fails nothing {
  claim result

  if at >= plan.events.size or plan.events[at].stage is :revealed { return proof_only(true) }
  story = plan.events[at].details.story_for(reader.id) else return proof_only(true)
  before = itinerary.of_guest(plan, reader)
  plan.events[at].details = Details { real: story, guests: [reader.id] }
  after = itinerary.of_guest(plan, reader)
  proof_only(identical(before, after))
}

// A draft, or an event that a guest isn't going to, might as well not be there. So adding, editing
// or deleting one changes nothing for them.
pub fn hides_other_events(take plan: Plan, reader: Guest, at: Size) -> ProofOnly<Bool>
    fails nothing {
  claim result

  if at >= plan.events.size or is_sent_to(plan.events[at], reader) { return proof_only(true) }
  before = itinerary.of_guest(plan, reader)
  _ = plan.events.remove(at)
  after = itinerary.of_guest(plan, reader)
  proof_only(identical(before, after))
}

fn is_sent_to(event: Event, reader: Guest) -> Bool {
  is_going =
    event.details.guests.has(reader.id) or event.details.covers.any(it => it.readers.has(reader.id))
  is_going and event.stage is not :draft
}
