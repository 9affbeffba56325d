// Drafting, editing and publishing events.
import calls { Edit, Seen }
import server/backend { Tx, User }
import ../share/event { Details, Event, EventId, Stage, Updated }
import ../share/kept { Telling }
import ../share/plan { Plan }
import ./access
import ./plan_rules
import ./state { State }
import ./updates
import ./weekends

const max_events = 100
const max_covers = 6

export mutation add(user: User, edit db: State, id: Text, details: Details) -> EventId {
  var plan = access.own_plan(db, user, id)
  if plan.events.size >= max_events {
    fail calls.invalid("A weekend can have up to {max_events} events.")
  }

  check_details(plan, details)
  event_id = plan.new_id()
  plan.events.push(Event { id: event_id, details })
  weekends.save(edit db, user, id, plan)
  event_id
}

export mutation update(
  user: User,
  edit db: State,
  edit tx: Tx,
  id: Text,
  event_id: EventId,
  change: Edit<Details>,
  agreed: List<Telling> = [],
) -> Details {
  // It saves what was typed and when, and leaves the event's stage and the rest of the plan alone.
  claim if succeeds {
    (old db).saved_plan(id) is some(was)
      and db.saved_plan(id) is some(now)
      and any at, event in was.events {
        event.id == event_id
          and change.over(event.details) returns typed
          and identical(typed, result)
          and now.differs_only_by(was, at, updates.edited(event, typed, (old tx).now))
      }
  }

  claim if succeeds { weekends.tells_only(old db, db, id, agreed) }
  claim if fails { identical(db, old db) }

  var plan = access.own_plan(db, user, id)
  at = position(plan, event_id)
  details = change.over(plan.events[at].details)
  check_details(plan, details)
  check_can_hide(plan.events[at], details)
  plan.events[at] = updates.edited(plan.events[at], details, tx.now)
  weekends.save(edit db, user, id, plan, agreed)
  details
}

export mutation set_stage(
  user: User,
  edit db: State,
  id: Text,
  seen: Seen<Event>,
  stage: Stage,
  agreed: List<Telling> = [],
) {
  // It moves the very event that the planner was looking at, and changes nothing else in the plan
  // but to clear a draft's times.
  claim if succeeds {
    (old db).saved_plan(id) is some(was)
      and db.saved_plan(id) is some(now)
      and any at, event in was.events {
        updated = if stage is :draft { Updated {} } else { event.updated }
        event.as_sent() == seen.value
          and now.differs_only_by(was, at, Event { ..event, stage, updated })
      }
  }

  // Its planner can always reveal a published surprise, if her screen is up to date.
  claim if (old db).plans.row(id)?.owner == user.id and (old db).saved_plan(id) is some(was) {
    event = seen.value
    is_current = was.events.first_where(it => it.id == event.id)?.as_sent() == event
    is_surprise = event.stage is :published and not event.details.covers.is_empty()

    // These are true of every saved plan.
    is_valid = plan_rules.covers_work(was)
      and plan_rules.escorts_are_allowed(was)
      and was.events.all_distinct(it => it.id)
      and was.kept.is_right_for(was)
      and was.kept.addresses.size <= 500
    if stage is :revealed and is_current and is_surprise and is_valid { succeeds }
  }

  claim if succeeds and stage is :revealed {
    seen.value.stage is not :draft and not seen.value.details.covers.is_empty()
  }

  claim if succeeds { weekends.tells_only(old db, db, id, agreed) }

  var plan = access.own_plan(db, user, id)
  at = position(plan, seen.value.id)
  seen.check_unchanged(plan.events[at].as_sent())
  if stage is :revealed { check_can_reveal(plan.events[at]) }
  spec before = plan
  plan.events[at].stage = stage
  if stage is :draft { plan.events[at].updated = Updated {} }
  proof kept.a_reveal_adds_nothing(before, plan, at)
  weekends.save(edit db, user, id, plan, agreed)
}

export mutation delete(user: User, edit db: State, id: Text, seen: Seen<Event>) {
  var plan = access.own_plan(db, user, id)
  seen.check_unchanged(plan.events.remove(position(plan, seen.value.id)).as_sent())
  weekends.save(edit db, user, id, plan)
}

fn position(plan: Plan, id: EventId) -> Size {
  plan.events.find_where(event => event.id == id)
    else fail calls.not_found("That event has been deleted.")
}

fn check_details(plan: Plan, details: Details) {
  if details.places().any(place => plan.atlas.venue(place) is none) {
    fail calls.invalid("That place has been removed. Choose another.")
  }

  if details.covers.size > max_covers {
    fail calls.invalid("An event can have up to {max_covers} cover stories.")
  }

  if details.covers.first_where(it => it.readers.is_empty()) is some(unread) {
    fail calls.invalid("Choose who is told the cover story “{unread.story.title}”.")
  }

  everyone = details.everyone()
  for guest_id in everyone {
    guest = plan.guest(guest_id) else fail calls.invalid("One of those guests has been removed.")
    if everyone.count(other => other == guest_id) > 1 {
      fail calls.invalid("{guest.contact.name} is listed twice, and can only be told one story.")
    }
  }
}

fn check_can_reveal(event: Event) {
  if event.details.covers.is_empty() { fail calls.invalid("That event isn't a surprise.") }
  if event.stage is :draft {
    fail calls.invalid("Publish the surprise before you reveal it.")
  }
}

// A new reader of a revealed surprise would see straight through their cover.
fn check_can_hide(event: Event, edited: Details) {
  readers = event.details.readers()
  if event.stage is :revealed and edited.readers().any(reader => not readers.has(reader)) {
    fail calls.invalid(
      "This surprise has been revealed. Hide it again before you give anyone a cover story."
    )
  }
}
