// Whom each event is kept from. A plan remembers this, since covers, guests and addresses come and
// go.
import ./event { EventId }
import ./guest { Guest, GuestId }
import ./plan { Plan }

// The events that are kept from each guest, and from each address as `email_key` gives it.
pub data Kept {
  guests: Map<GuestId, List<EventId>> = Map(),
  addresses: Map<Text, List<EventId>> = Map(),
}

// What a plan has to remember once it's saved. Its own `kept` is still as the last save left it.
pub fn after_save(plan: Plan) -> Kept {
  guests = Map.of(plan.guests, it => (it.id, kept_from_guest(plan, it.id)))
  listed = plan.guests.filter_map(it => (try it.address(), it.id))
  addresses = Map.of(plan.kept.addresses.keys() + listed.map(it => it.0), address => {
    holders = listed.filter(it => it.0 == address).map(it => it.1)
    (address, kept_from_address(plan, address, holders))
  })

  Kept {
    guests: guests.filter((_, events) => not events.is_empty()),
    addresses: addresses.filter((_, events) => not events.is_empty()),
  }
}

fn kept_from_guest(plan: Plan, id: GuestId) -> List<EventId> {
  before = plan.kept.guests.get(id) else []
  plan.events.filter_map(event => {
    is_kept = (before.has(event.id) or event.shows_cover_to(id)) and not event.is_given_to(id)
    if is_kept { event.id } else { none }
  })
}

// `holders` has the guest whose address it is now, if there is one.
fn kept_from_address(plan: Plan, address: Str, holders: [GuestId]) -> List<EventId> {
  before = plan.kept.addresses.get(address) else []
  theirs = holders.flat_map(id => kept_from_guest(plan, id))
  plan.events.filter_map(event => {
    is_kept = (before.has(event.id) or theirs.has(event.id))
      and not holders.any(id => event.is_given_to(id))
    if is_kept { event.id } else { none }
  })
}
