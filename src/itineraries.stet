// What guests call, and the planner's preview of it.
import calls
import server/backend { User }
import ../share/guest { GuestId }
import ./access
import ./itinerary { Itinerary }
import ./state { State }
import ./weekends { Weekend }

// The weekends whose guest lists the user is on, earliest first.
export query invitations(user: User, db: State) -> List<Weekend> {
  access.invitations_for(db, user)
    .map(id => Weekend { id, heading: access.own_itinerary(db, user, id).heading })
    .sorted_by(weekend => weekend.heading.wedding_day)
}

export query mine(user: User, db: State, id: Text) -> Itinerary {
  access.own_itinerary(db, user, id)
}

export query preview(user: User, db: State, id: Text, guest_id: GuestId) -> Itinerary {
  plan = access.own_plan(db, user, id)
  reader = plan.guest(guest_id) else fail calls.not_found("That guest has been removed.")
  itinerary.of_guest(plan, reader)
}
