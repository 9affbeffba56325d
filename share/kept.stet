// Whom each event is kept from. A plan remembers this, since covers, guests and addresses come and
// go.
import ./event { EventId }
import ./guest { Guest, GuestId }
import ./plan { Plan }

// The events that are kept from each guest, and from each address as `email_key` gives it.
pub data Kept {
  guests: Map<GuestId, List<EventId>> = Map(),
  addresses: Map<Text, List<EventId>> = Map(),
}

// The events that are kept from this guest, or from the address that they have now.
pub fn Kept.events_from(self, guest: Guest) -> List<EventId> {
  own = @guests.get(guest.id) else []
  address = guest.address() else return own
  own + (@addresses.get(address) else [])
}

// Giving a guest an unrevealed event that's kept from them, which the planner has to agree to. It
// has their address, so that what she agreed to can't reach an account that she wasn't shown.
pub data Telling { event: EventId, guest: GuestId, address: Text? }

// The code of the refusal that a save gets if she hasn't agreed.
pub const would_tell = "would_tell"

// Whom it would tell to save this plan. Its `kept` is still as the last save left it.
pub fn tellings(plan: Plan) -> List<Telling> {
  plan.guests.flat_map(guest => {
    secrets = plan.kept.events_from(guest)
    plan.events.filter_map(event => {
      is_told = event.stage is :published and secrets.has(event.id) and event.is_given_to(guest.id)
      if is_told {
        Telling { event: event.id, guest: guest.id, address: guest.address() }
      } else {
        none
      }
    })
  })
}

// Names every guest and event, however many there are. Each has to be in the plan.
pub fn describe(plan: Plan, told: [Telling]) -> Text {
  sentences = told.map(telling => {
    contact = plan.guest(telling.guest)?.contact else panic("no such guest")
    event = plan.events.first_where(it => it.id == telling.event) else panic("no such event")
    address = if telling.address is none { "" } else { " ({contact.email.trim()})" }
    "{contact.name}{address} would see “{event.details.real.title}”."
  })

  sentences.join(" ")
}

// What a plan has to remember once it's saved. Its own `kept` is still as the last save left it.
pub fn after_save(plan: Plan) -> Kept {
  guests = Map.of(plan.guests, it => (it.id, kept_from_guest(plan, it.id)))
  listed = plan.guests.filter_map(it => (try it.address(), it.id))
  addresses = Map.of(plan.kept.addresses.keys() + listed.map(it => it.0), address => {
    holders = listed.filter(it => it.0 == address).map(it => it.1)
    (address, kept_from_address(plan, address, holders))
  })

  Kept {
    guests: guests.filter((_, events) => not events.is_empty()),
    addresses: addresses.filter((_, events) => not events.is_empty()),
  }
}

fn kept_from_guest(plan: Plan, id: GuestId) -> List<EventId> {
  before = plan.kept.guests.get(id) else []
  plan.events.filter_map(event => {
    is_kept = (before.has(event.id) or event.shows_cover_to(id)) and not event.is_given_to(id)
    if is_kept { event.id } else { none }
  })
}

// `holders` has the guest whose address it is now, if there is one.
fn kept_from_address(plan: Plan, address: Str, holders: [GuestId]) -> List<EventId> {
  before = plan.kept.addresses.get(address) else []
  theirs = holders.flat_map(id => kept_from_guest(plan, id))
  plan.events.filter_map(event => {
    is_kept = (before.has(event.id) or theirs.has(event.id))
      and not holders.any(id => event.is_given_to(id))
    if is_kept { event.id } else { none }
  })
}
