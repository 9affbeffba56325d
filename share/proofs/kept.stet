// A reveal is never refused for the sake of what a plan remembers.
part of kept

// It needs no agreement, and no more addresses.
pub proof fn a_reveal_adds_nothing(was: Plan, now: Plan, at: Size) {
  require at < was.events.size

  spec is_reveal = identical(now.kept, was.kept)
    and now.differs_only_by(was, at, Event { ..was.events[at], stage: :revealed })
    and was.events.all_distinct(it => it.id)
    and was.kept.is_right_for(was)
  claim if is_reveal and tellings(now) returns told { told.is_empty() }
  claim if is_reveal and after_save(now) returns next {
    next.addresses.size <= was.kept.addresses.size
  }

  if not is_reveal { return }
  prove every event in now.events { event.stage is not :published or was.events.has(event) }
  prove every event in was.events {
    every guest in was.guests {
      if event.is_given_to(guest.id) { not was.kept.has_guest(guest.id, event.id) }
    }
  }

  prove every event in was.events {
    every guest in was.guests {
      if event.is_given_to(guest.id) and guest.address() is some(address) {
        not is_kept_from_address(was, event.id, address)
      }
    }
  }

  prove every id: GuestId {
    every event: EventId {
      if is_kept_from_guest(now, event, id) { is_kept_from_guest(was, event, id) }
    }
  }

  prove every address: Text {
    every event: EventId {
      if is_kept_from_address(now, event, address) { is_kept_from_address(was, event, address) }
    }
  }

  if after_save(now) returns next {
    prove every address, events in next.addresses { next.has_address(address, events[0]) }
    prove every address, events in next.addresses { was.kept.has_address(address, events[0]) }
    prove every address in next.addresses.keys() { was.kept.addresses.keys().has(address) }
    pigeonhole(next.addresses.keys(), it => it, was.kept.addresses.keys())
  }
}
