// Everything that a planner has entered for one weekend. Only she is ever sent one of these.
import json { Json }
import time
import server/store
import ./atlas { Atlas, PlaceId }
import ./event { Event }
import ./guest { Guest, GuestId, names_of }
import ./kept { Kept }
import ./wording

// A form shows the message that follows each `where`.
pub type Name = Text
  where not it.is_blank() and it.char_count() <= 80, "Enter a name of up to 80 characters."

pub data Heading { title: Name, wedding_day: time.Date }

pub data Plan {
  heading: Heading,
  atlas: Atlas = Atlas {},
  guests: List<Guest> = [],
  events: List<Event> = [],
  last_id: Int = 0,
  kept: Kept = Kept {},
}

pub Plan is Json

pub Plan is store.Row {
  version = 2

  fn upgrade(take old: PlanV1) -> Plan { old.upgraded() }
}

// A plan as it was first saved, which didn't remember whom its events are kept from.
data PlanV1 {
  heading: Heading,
  atlas: Atlas = Atlas {},
  guests: List<Guest> = [],
  events: List<Event> = [],
  last_id: Int = 0,
}

pub PlanV1 is store.Row

fn PlanV1.upgraded(self) -> Plan {
  PlanV1 { heading, atlas, guests, events, last_id } = self
  plan = Plan { heading, atlas, guests, events, last_id }
  Plan { ..plan, kept: kept.after_save(plan) }
}

// Ids count up, so they're never sent to a guest, who could count the gaps.
pub fn Plan.new_id(edit self) -> Int {
  @last_id += 1
  @last_id
}

pub fn Plan.guest(self, id: GuestId) -> Guest? { @guests.first_where(guest => guest.id == id) }

pub fn Plan.guest_with(self, address: Str) -> Guest? {
  claim (result is none) == every it in @guests { not it.has_email(address) }
  claim if result is some(found) { @guests.has(found) and found.has_email(address) }

  @guests.first_where(it => it.has_email(address))
}

// Names some guests in the guest list's order, as in "Nora, Sam and Bo".
pub fn Plan.names(self, ids: [GuestId]) -> Text { wording.name_list(names_of(@guests, ids)) }

// The plan as it would be if this event were added, or took the place of the saved one.
pub fn Plan.with_event(take self, edited: Event) -> Plan {
  @events.retain(it => it.id != edited.id)
  @events.push(edited)
  self
}

pub fn Plan.remove_guest(edit self, id: GuestId) {
  claim @events.size == old @events.size
  claim every at, event in @events {
    was = (old @events)[at]
    event.id == was.id
      and event.stage == was.stage
      and identical(event.updated, was.updated)
      and event.details.guests == was.details.guests.filter(it => it != id)
  }

  claim every at, event in @events {
    event.details.tells_others_the_same((old @events)[at].details, id)
  }

  @guests.retain(guest => guest.id != id)
  for edit event in @events { event.details.remove_guest(id) }
}

// Nothing that she has entered has changed but one place and its travel times.
pub spec fn Plan.differs_only_at(self, was: Plan, place: PlaceId) -> Bool {
  identical(self, Plan { ..was, atlas: @atlas, last_id: @last_id, kept: @kept })
    and @atlas.differs_only_at(was.atlas, place)
}

// Nothing that she has entered has changed but the event at this position.
pub spec fn Plan.differs_only_by(self, was: Plan, at: Int, event: Event) -> Bool {
  identical(self, Plan { ..was, events: @events, kept: @kept })
    and 0 <= at < was.events.size
    and identical(@events, was.events.with_item_at(at, event))
}
