// What counts as hidden from a guest. The proofs in this folder are stated in these terms.
import ../../share/atlas { PlaceId }
import ../../share/event { Event }
import ../../share/guest { Guest }
import ../../share/plan { Plan }
import ../itinerary

pub fn is_sent_to(event: Event, reader: Guest) -> Bool {
  is_going =
    event.details.guests.has(reader.id) or event.details.covers.any(it => it.readers.has(reader.id))
  is_going and event.stage is not :draft
}

// A reader knows of their own cover's place, and of the real one after the reveal. A guest who's in
// on it knows of the real one, and of each cover's until then. An escort still knows of theirs
// after it.
pub spec fn is_secret_from(plan: Plan, reader: Guest, place: PlaceId) -> Bool {
  every event in plan.events {
    not is_sent_to(event, reader)
      or if event.details.story_for(reader.id) is some(story) {
        story.place != place and (event.stage is :published or event.details.real.place != place)
      } else {
        event.details.real.place != place and every told in event.details.covers {
          told.story.place != place
            or (event.stage is :revealed and not told.is_escorted_by(reader.id))
        }
      }
  }
}

// They read the same cover story before and after, or they're sent neither version.
pub spec fn is_hidden_edit(was: Event, now: Event, reader: Guest) -> Bool {
  (not is_sent_to(was, reader) and not is_sent_to(now, reader))
    or (was.stage is :published
      and now.stage is :published
      and was.details.story_for(reader.id) is some(story)
      and identical(now.details.story_for(reader.id), some(story)))
}

pub spec fn tells_the_same(was: Plan, now: Plan, reader: Guest) -> Bool {
  identical(now, Plan { ..was, events: now.events, kept: now.kept })
    and now.events.size == was.events.size
    and every at, event in was.events {
      edited = now.events[at]
      identical(event, edited)
        or (is_hidden_edit(event, edited, reader)
          and (not is_sent_to(event, reader)
            or itinerary.time_for(event, reader.id) == itinerary.time_for(edited, reader.id)))
    }
}
