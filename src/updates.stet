// The times that itineraries show as "Updated". A reader's goes by their story and never by the
// real event, so that a hidden edit can't show, and a cover changes just as an ordinary event does.
import ../share/cover { Cover }
import ../share/event { Details, Event, Updated }
import ../share/guest { GuestId }
import ../share/listing { Listing }

// The event as it is once the planner has saved these details.
pub fn edited(was: Event, details: Details, now: Moment) -> Event {
  claim identical(result, Event { ..was, details, updated: result.updated })
  claim if was.stage is :draft { identical(result.updated, was.updated) }

  // The event's time is now if it has changed, and otherwise stays.
  claim if was.stage is not :draft {
    result.updated.real
      == if details.real.reads_as(was.details.real) { was.updated.real } else { now }
  }

  // So is a reader's, going by the story that they had, or by the event if they were in on it.
  claim if was.stage is not :draft {
    every id: GuestId {
      if details.story_for(id) is some(story) {
        if was.details.story_for(id) is some(had) {
          result.updated.stories.get(id)
            == if story.reads_as(had) { was.updated.stories.get(id) } else { now }
        } else if was.details.guests.has(id) {
          result.updated.stories.get(id)
            == if story.reads_as(was.details.real) { was.updated.real } else { now }
        }
      }
    }
  }

  // No time is made up, and a save that changes nothing adds none.
  claim result.updated.all(at => was.updated.has(at) or (at == now and details != was.details))

  if was.stage is :draft { return Event { ..was, details } }
  var stories = Map<GuestId, Moment>()
  readers = details.readers()
  for done, reader in readers {
    invariant every id: GuestId {
      stories.get(id)
        == if readers[..done].has(id) { story_time(was, details, id, now) } else { none }
    }

    if story_time(was, details, reader, now) is some(at) { stories[reader] = at }
  }

  real = Reading { shown: was.details.real, updated: was.updated.real }.after(details.real, now)
  Event { ..was, details, updated: Updated { real, stories } }
}

// What someone has on their itinerary while an event is unrevealed.
data Reading { shown: Listing, updated: Moment? }

fn reading(event: Event, guest: GuestId) -> Reading? {
  if event.details.story_for(guest) is some(story) {
    return Reading { shown: story, updated: event.updated.stories.get(guest) }
  }

  if not event.details.guests.has(guest) { return none }
  Reading { shown: event.details.real, updated: event.updated.real }
}

// Its time once a save has put `next` in its place.
fn Reading.after(self, next: Listing, now: Moment) -> Moment? {
  if next.reads_as(@shown) { @updated } else { now }
}

fn story_time(was: Event, details: Details, reader: GuestId, now: Moment) -> Moment? {
  told = try details.covers.first_where(it => it.readers.has(reader))
  before = reading(was, reader) else try already_there(was, told)
  before.after(told.story, now)
}

// Someone who has just been added takes over from their cover's first reader who was going. That
// may be one whom this very save takes off it.
fn already_there(was: Event, told: Cover) -> Reading? {
  earlier = was.details.covers.first_where(it => it.id == told.id)?.readers else []
  going = was.details.everyone()
  reading(was, try (told.readers + earlier).first_where(it => going.has(it)))
}
