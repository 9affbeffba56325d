// A planner's changes to her guest list.
import calls { Edit, Seen }
import unicode
import server/backend { User }
import ../share/guest { Contact, Guest, GuestId }
import ../share/kept { Telling }
import ../share/plan { Plan }
import ./access
import ./state { State }
import ./weekends

const max_guests = 250

export mutation add(user: User, edit db: State, id: Text, contact: Contact) -> GuestId {
  var plan = access.own_plan(db, user, id)
  if plan.guests.size >= max_guests {
    fail calls.invalid("A weekend can have up to {max_guests} guests.")
  }

  guest = Guest { id: plan.new_id(), contact }
  check_is_distinct(plan, guest)
  plan.guests.push(guest)
  weekends.save(edit db, user, id, plan)
  guest.id
}

export mutation update(
  user: User,
  edit db: State,
  id: Text,
  guest_id: GuestId,
  change: Edit<Contact>,
  agreed: List<Telling> = [],
) -> Contact {
  claim if succeeds { weekends.tells_only(old db, db, id, agreed) }

  var plan = access.own_plan(db, user, id)
  at = position(plan, guest_id)
  guest = Guest { id: guest_id, contact: change.over(plan.guests[at].contact) }
  check_is_distinct(plan, guest)
  plan.guests[at] = guest
  weekends.save(edit db, user, id, plan, agreed)
  guest.contact
}

export mutation remove(user: User, edit db: State, id: Text, seen: Seen<Guest>) {
  // Nobody else loses an event or a cover story, or gains one.
  claim if succeeds {
    (old db).saved_plan(id) is some(was)
      and db.saved_plan(id) is some(now)
      and now.events.size == was.events.size
      and every at, event in now.events {
        event.stage == was.events[at].stage
          and event.details.tells_others_the_same(was.events[at].details, seen.value.id)
      }
  }

  var plan = access.own_plan(db, user, id)
  seen.check_unchanged(plan.guests[position(plan, seen.value.id)])
  plan.remove_guest(seen.value.id)
  weekends.save(edit db, user, id, plan)
}

fn position(plan: Plan, id: GuestId) -> Size {
  plan.guests.find_where(guest => guest.id == id)
    else fail calls.not_found("That guest has been removed.")
}

// If two guests could be mixed up, one might be shown the other's surprise.
fn check_is_distinct(plan: Plan, guest: Guest) {
  for other in plan.guests {
    if other.id == guest.id { continue }
    name = other.contact.name
    if other.has_email(guest.contact.email) {
      fail calls.invalid("{name} has that email address. Each guest needs their own.")
    }

    if unicode.name_key(name) == unicode.name_key(guest.contact.name) {
      fail calls.invalid("You already have a guest called {name}. Add a surname or a nickname.")
    }
  }
}
