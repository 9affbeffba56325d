// A reveal is never refused for the sake of what a plan remembers.
part of kept

// It needs no agreement, and no more addresses.
pub proof fn a_reveal_adds_nothing(was: Plan, now: Plan, at: Size) {
  require at < was.events.size

  spec is_reveal = identical(now.kept, was.kept)
    and now.differs_only_by(was, at, Event { ..was.events[at], stage: :revealed })
    and was.events.all_distinct(it => it.id)
    and was.kept.is_right_for(was)
  claim if is_reveal and tellings(now) returns to_tell { to_tell.is_empty() }
  claim if is_reveal and after_save(now) returns next {
    next.addresses.size <= was.kept.addresses.size
  }

  if is_reveal and after_save(now) returns next {
    prove every id: GuestId {
      every event_id: EventId {
        if is_kept_from_guest(now, event_id, id) { is_kept_from_guest(was, event_id, id) }
      }
    }

    prove every address: Text {
      every event_id: EventId {
        if is_kept_from_address(now, event_id, address) {
          is_kept_from_address(was, event_id, address)
        }
      }
    }

    prove every address, events in next.addresses { was.kept.has_address(address, events[0]) }

    // Each address was there before, so there can't be more of them.
    pigeonhole(next.addresses.keys(), it => it, was.kept.addresses.keys())
  }
}
