// What guests call, and the planner's preview of it.
import calls
import server/backend { User }
import ../share/guest { GuestId }
import ./access
import ./itinerary { Itinerary }
import ./state { State }
import ./weekends { Weekend, earliest_first }

// The weekends whose guest lists the user is on, earliest first.
export query invitations(user: User, db: State) -> List<Weekend> {
  claim if succeeds {
    every it in result {
      access.is_invited(db, user, it.id)
        and db.saved_plan(it.id) is some(plan)
        and plan.heading == it.heading
    }
  }

  claim if succeeds {
    every id in access.invitations_for(db, user) {
      any it in result { it.id == id }
    }
  }

  earliest_first(invited_to(db, user, access.invitations_for(db, user)))
}

pub fn invited_to(db: State, user: User, ids: [Text]) -> List<Weekend> {
  claim succeeds == every id in ids { access.is_invited(db, user, id) }
  claim if fails refusal { identical(refusal, calls.not_found(access.no_such_weekend)) }
  claim if succeeds { weekends.are_headings_of(db, ids, result) }

  ids.map(id => Weekend { id, heading: access.own_itinerary(db, user, id).heading })
}

export query mine(user: User, db: State, id: Text) -> Itinerary {
  claim succeeds == access.is_invited(db, user, id)
  claim if succeeds { access.is_own_itinerary(db, user, id, result) }

  access.own_itinerary(db, user, id)
}

export query preview(user: User, db: State, id: Text, guest_id: GuestId) -> Itinerary {
  claim if succeeds { db.plans.row(id)?.owner == user.id }

  // She prints this for them, so it's the very itinerary that they'd be sent.
  claim if succeeds {
    db.saved_plan(id) is some(saved) and any it in saved.guests {
      it.id == guest_id and identical(result, itinerary.of_guest(saved, it))
    }
  }

  plan = access.own_plan(db, user, id)
  reader = plan.guest(guest_id) else fail calls.not_found("That guest has been removed.")
  itinerary.of_guest(plan, reader)
}
