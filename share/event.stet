// One event of the weekend, and who is going to it.
import json { Json }
import server/store
import ./atlas { PlaceId }
import ./cover { Cover }
import ./guest { GuestId }
import ./listing { Listing }

pub type EventId = Int

// No guest sees a draft. Once an event is published, its covers stand in for it until it's
// revealed.
pub type Stage = draft | published | revealed

// The part of an event that its form edits. `guests` are told the truth, and the readers of its
// covers are going too.
pub data Details { real: Listing, guests: List<GuestId> = [], covers: List<Cover> = [] }

// When the server last accepted a change to an event, or to a reader's story, if it has since the
// event was published. Each reader has their own time, since they mustn't notice being moved to
// another cover with the same story.
pub data Updated { real: Moment? = none, stories: Map<GuestId, Moment> = Map() }

pub fn Updated.has(self, at: Moment) -> Bool { @real == at or @stories.any((_, it) => it == at) }

pub fn Updated.all(self, is_fine: fn(Moment) -> Bool) -> Bool {
  (@real.map(is_fine) else true) and @stories.all((_, at) => is_fine(at))
}

pub data Event {
  key id: EventId,
  details: Details,
  stage: Stage = :draft,
  updated: Updated = Updated {},
}

// The times are saved, but they only leave the server on an itinerary, and no call can carry one
// in.
pub Event is Json { skip updated }
pub Event is store.Row

// The event as the planner's screens have it.
pub fn Event.as_sent(self) -> Event { Event { ..self, updated: Updated {} } }

// Those who are given a cover story.
pub fn Details.readers(self) -> List<GuestId> { @covers.flat_map(it => it.readers) }

pub fn Details.everyone(self) -> List<GuestId> { @guests + @readers() }

pub fn Details.escorts(self) -> List<GuestId> { @covers.filter_map(it => it.escort?.guest) }

pub fn Details.is_reader(self, id: GuestId) -> Bool {
  claim result == (@story_for(id) is not none)

  @covers.any(it => it.readers.has(id))
}

pub fn Details.is_in_on_it(self, id: GuestId) -> Bool { @guests.has(id) and not @is_reader(id) }

pub fn Details.places(self) -> List<PlaceId> { [@real.place] + @covers.map(it => it.story.place) }

pub fn Details.remove_guest(edit self, id: GuestId) {
  claim @guests == (old @guests).filter(it => it != id)
  claim @tells_others_the_same(old self, id)

  @guests.retain(other => other != id)
  for edit told in @covers {
    told.readers.retain(other => other != id)
    if told.is_escorted_by(id) { told.escort = none }
  }

  @covers.retain(it => not it.readers.is_empty())
}

// Everyone but this guest has the story that they had, or is still told the truth.
pub spec fn Details.tells_others_the_same(self, was: Details, id: GuestId) -> Bool {
  identical(@real, was.real)
    and (every other: GuestId { other == id or @guests.has(other) == was.guests.has(other) })
    and @has_stories_of(was, but: id)
    and was.has_stories_of(self, but: id)
}

spec fn Details.has_stories_of(self, other: Details, but: GuestId) -> Bool {
  every told in other.covers {
    every reader in told.readers {
      reader == but
        or any it in @covers { it.readers.has(reader) and identical(it.story, told.story) }
    }
  }
}

// Whether this guest's itinerary has the real event.
pub fn Event.is_given_to(self, id: GuestId) -> Bool {
  match @stage {
    :draft => false
    :published => @details.guests.has(id)
    :revealed => @details.guests.has(id) or @details.is_reader(id)
  }
}

pub fn Event.shows_cover_to(self, id: GuestId) -> Bool {
  @stage is :published and @details.is_reader(id)
}

// The covers that are still meant to be believed.
pub fn Event.standing_covers(self) -> List<Cover> {
  if @stage is :revealed { [] } else { @details.covers }
}

pub fn Details.story_for(self, reader: GuestId) -> Listing? {
  claim (result is none) == every told in @covers { not told.readers.has(reader) }
  claim if result is some(story) {
    any told in @covers { told.readers.has(reader) and identical(told.story, story) }
  }

  @covers.first_where(it => it.readers.has(reader))?.story
}

pub fn Details.cover_escorted_by(self, id: GuestId) -> Cover? {
  claim (result is none) == every told in @covers { not told.is_escorted_by(id) }
  claim if result is some(found) {
    any told in @covers { told.escort?.guest == id and identical(told, found) }
  }

  @covers.first_where(it => it.is_escorted_by(id))
}
