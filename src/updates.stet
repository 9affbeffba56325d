// The times that itineraries show as "Updated". A reader's goes by their story and never by the
// real event, so that a hidden edit can't show, and a cover changes just as an ordinary event does.
import ../share/cover { Cover }
import ../share/event { Details, Event, Updated }
import ../share/guest { GuestId }
import ../share/listing { Listing }

// The event as it is once the planner has saved these details.
pub fn edited(was: Event, details: Details, now: Moment) -> Event {
  if was.stage is :draft { return Event { ..was, details } }
  var stories = Map<GuestId, Moment>()
  for reader in details.readers() {
    if story_time(was, details, reader, now) is some(at) { stories[reader] = at }
  }

  real = Reading { shown: was.details.real, updated: was.updated.real }.after(details.real, now)
  Event { ..was, details, updated: Updated { real, stories } }
}

// What someone has on their itinerary while an event is unrevealed.
data Reading { shown: Listing, updated: Moment? }

fn reading(event: Event, guest: GuestId) -> Reading? {
  if event.details.story_for(guest) is some(story) {
    return Reading { shown: story, updated: event.updated.stories.get(guest) }
  }

  if not event.details.guests.has(guest) { return none }
  Reading { shown: event.details.real, updated: event.updated.real }
}

// Its time once a save has put `next` in its place.
fn Reading.after(self, next: Listing, now: Moment) -> Moment? {
  if next.reads_as(@shown) { @updated } else { now }
}

fn story_time(was: Event, details: Details, reader: GuestId, now: Moment) -> Moment? {
  told = try details.covers.first_where(it => it.readers.has(reader))
  before = reading(was, reader) else try already_there(was, told)
  before.after(told.story, now)
}

// Someone who has just been added takes over from their cover's first reader who was going. That
// may be one whom this very save takes off it.
fn already_there(was: Event, told: Cover) -> Reading? {
  earlier = was.details.covers.first_where(it => it.id == told.id)?.readers else []
  going = was.details.everyone()
  reading(was, try (told.readers + earlier).first_where(it => going.has(it)))
}
