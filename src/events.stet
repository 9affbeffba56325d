// Drafting, editing and publishing events.
import calls { Edit, Seen }
import server/backend { User }
import ../share/event { Details, Event, EventId, Stage }
import ../share/plan { Plan }
import ./access
import ./state { State }
import ./weekends

const max_events = 100

export mutation add(user: User, edit db: State, id: Text, details: Details) -> EventId {
  var plan = access.own_plan(db, user, id)
  if plan.events.size >= max_events {
    fail calls.invalid("A weekend can have up to {max_events} events.")
  }

  check_details(plan, details)
  event_id = plan.new_id()
  plan.events.push(Event { id: event_id, details })
  weekends.save(edit db, user, id, plan)
  event_id
}

export mutation update(
  user: User,
  edit db: State,
  id: Text,
  event_id: EventId,
  change: Edit<Details>,
) -> Details {
  var plan = access.own_plan(db, user, id)
  at = position(plan, event_id)
  details = change.over(plan.events[at].details)
  check_details(plan, details)
  plan.events[at].details = details
  weekends.save(edit db, user, id, plan)
  details
}

export mutation set_stage(user: User, edit db: State, id: Text, seen: Seen<Event>, stage: Stage) {
  var plan = access.own_plan(db, user, id)
  at = position(plan, seen.value.id)
  seen.check_unchanged(plan.events[at])
  plan.events[at].stage = stage
  weekends.save(edit db, user, id, plan)
}

export mutation delete(user: User, edit db: State, id: Text, seen: Seen<Event>) {
  var plan = access.own_plan(db, user, id)
  seen.check_unchanged(plan.events.remove(position(plan, seen.value.id)))
  weekends.save(edit db, user, id, plan)
}

fn position(plan: Plan, id: EventId) -> Size {
  plan.events.find_where(event => event.id == id)
    else fail calls.not_found("That event has been deleted.")
}

fn check_details(plan: Plan, details: Details) {
  if details.places().any(place => plan.atlas.venue(place) is none) {
    fail calls.invalid("That place has been removed. Choose another.")
  }

  everyone = details.everyone()
  for guest_id in everyone {
    guest = plan.guest(guest_id) else fail calls.invalid("One of those guests has been removed.")
    if everyone.count(other => other == guest_id) > 1 {
      fail calls.invalid("{guest.contact.name} is listed twice, and can only be told one story.")
    }
  }
}
