// Whom each event is kept from. A plan remembers this, since covers, guests and addresses come and
// go.
part proofs/kept

import ./event { Event, EventId }
import ./guest { Guest, GuestId }
import ./plan { Plan }

// The events that are kept from each guest, and from each address as `email_key` gives it.
pub data Kept {
  guests: Map<GuestId, List<EventId>> = Map(),
  addresses: Map<Text, List<EventId>> = Map(),
}

pub spec fn Kept.has_guest(self, id: GuestId, event: EventId) -> Bool {
  @guests.get(id) is some(events) and events.has(event)
}

pub spec fn Kept.has_address(self, address: Str, event: EventId) -> Bool {
  @addresses.get(address) is some(events) and events.has(event)
}

// The events that are kept from this guest, or from the address that they have now.
pub fn Kept.events_from(self, guest: Guest) -> List<EventId> {
  claim every event: EventId {
    result.has(event)
      == (@has_guest(guest.id, event)
        or (guest.address() is some(theirs) and @has_address(theirs, event)))
  }

  own = @guests.get(guest.id) else []
  address = guest.address() else return own
  own + (@addresses.get(address) else [])
}

// Giving a guest an unrevealed event that's kept from them, which the planner has to agree to. It
// has their address, so that what she agreed to can't reach an account that she wasn't shown.
pub data Telling { event: EventId, guest: GuestId, address: Text? }

// The code of the refusal that a save gets if she hasn't agreed.
pub const would_tell = "would_tell"

// Whom it would tell to save this plan. Its `kept` is still as the last save left it.
pub fn tellings(plan: Plan) -> List<Telling> {
  claim every it: Telling {
    result.has(it) == any guest in plan.guests {
      any event in plan.events {
        it == Telling { event: event.id, guest: guest.id, address: guest.address() }
          and event.stage is :published
          and event.details.guests.has(guest.id)
          and plan.kept.events_from(guest).has(event.id)
      }
    }
  }

  plan.guests.flat_map(guest => {
    secrets = plan.kept.events_from(guest)
    plan.events.filter_map(event => {
      is_told = event.stage is :published and secrets.has(event.id) and event.is_given_to(guest.id)
      if is_told {
        Telling { event: event.id, guest: guest.id, address: guest.address() }
      } else {
        none
      }
    })
  })
}

// Names every guest and event, however many there are. Each has to be in the plan.
pub fn describe(plan: Plan, to_tell: [Telling]) -> Text {
  sentences = to_tell.map(telling => {
    contact = plan.guest(telling.guest)?.contact else panic("no such guest")
    event = plan.events.first_where(it => it.id == telling.event) else panic("no such event")
    address = if telling.address is none { "" } else { " ({contact.email.trim()})" }
    "{contact.name}{address} would see “{event.details.real.title}”."
  })

  sentences.join(" ")
}

// What a plan has to remember once it's saved. Its own `kept` is still as the last save left it.
pub fn after_save(plan: Plan) -> Kept {
  claim result.is_right_for(plan)

  guests = Map.of(plan.guests, it => (it.id, kept_from_guest(plan, it.id)))
  listed = plan.guests.map(it => (it.address(), it.id))
  known = plan.kept.addresses.keys() + listed.filter_map(it => it.0)
  prove every address: Text {
    known.has(address)
      or every event_id: EventId { not is_kept_from_address(plan, event_id, address) }
  }

  var addresses = Map<Text, List<EventId>>()
  for done, address in known {
    invariant every it: Text {
      every event_id: EventId {
        (addresses.get(it) is some(ids) and ids.has(event_id))
          == (known[..done].has(it) and is_kept_from_address(plan, event_id, it))
      }
    }

    events = kept_from_address(plan, address, listed)
    if not events.is_empty() { addresses[address] = events }
  }

  Kept { guests: guests.filter((_, events) => not events.is_empty()), addresses }
}

// It has just those whom each event is kept from, and no other address counts toward the limit.
pub spec fn Kept.is_right_for(self, plan: Plan) -> Bool {
  has_guests = every id: GuestId {
    every event_id: EventId {
      @has_guest(id, event_id)
        == (plan.guests.any(it => it.id == id) and is_kept_from_guest(plan, event_id, id))
    }
  }

  has_addresses = every address: Text {
    every event_id: EventId {
      @has_address(address, event_id) == is_kept_from_address(plan, event_id, address)
    }
  }

  has_guests and has_addresses and every _, events in @addresses { not events.is_empty() }
}

// It's kept from a reader of its published cover, until they're given the real event.
spec fn is_kept_from_guest(plan: Plan, event_id: EventId, id: GuestId) -> Bool {
  any event in plan.events {
    is_reader = event.stage is :published and event.details.story_for(id) is not none
    event.id == event_id
      and (is_reader or plan.kept.has_guest(id, event_id))
      and not event.is_given_to(id)
  }
}

// It's kept from each address that they have meanwhile, until a guest with that one is given it.
spec fn is_kept_from_address(plan: Plan, event_id: EventId, address: Str) -> Bool {
  opaque

  is_theirs = any it in plan.guests {
    it.address() == address and is_kept_from_guest(plan, event_id, it.id)
  }

  (is_theirs or plan.kept.has_address(address, event_id)) and any event in plan.events {
    event.id == event_id
      and every it in plan.guests { it.address() != address or not event.is_given_to(it.id) }
  }
}

fn kept_from_guest(plan: Plan, id: GuestId) -> List<EventId> {
  claim every event_id: EventId {
    result.has(event_id) == is_kept_from_guest(plan, event_id, id)
  }

  before = plan.kept.guests.get(id) else []
  plan.events.filter_map(event => {
    is_kept = (before.has(event.id) or event.shows_cover_to(id)) and not event.is_given_to(id)
    if is_kept { event.id } else { none }
  })
}

// `listed` has each guest's address and id, since an address is slow to fold.
fn kept_from_address(plan: Plan, address: Str, listed: [(Text?, GuestId)]) -> List<EventId> {
  proved require listed == plan.guests.map(it => (it.address(), it.id))
  claim every event_id: EventId {
    result.has(event_id) == is_kept_from_address(plan, event_id, address)
  }

  holders = listed.filter(it => it.0 == address).map(it => it.1)
  before = plan.kept.addresses.get(address) else []
  theirs = holders.flat_map(id => kept_from_guest(plan, id))
  prove every event_id: EventId {
    theirs.has(event_id) == any it in plan.guests {
      it.address() == address and is_kept_from_guest(plan, event_id, it.id)
    }
  }

  prove every event in plan.events {
    holders.any(id => event.is_given_to(id))
      == any it in plan.guests { it.address() == address and event.is_given_to(it.id) }
  }

  plan.events.filter_map(event => {
    is_kept = (before.has(event.id) or theirs.has(event.id))
      and not holders.any(id => event.is_given_to(id))
    if is_kept { event.id } else { none }
  })
}
