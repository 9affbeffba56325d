// Starting a weekend, and reading, renaming or deleting its plan.
import calls { Edit, Seen }
import time
import server/backend { Tx, User }
import server/private_rows { Private }
import ../share/cover
import ../share/guest { email_key }
import ../share/kept { Telling }
import ../share/plan { Heading, Plan }
import ./access
import ./itinerary
import ./plan_rules
import ./sample
import ./state { State }

const max_weekends = 20
const max_kept_addresses = 500

pub data Weekend { key id: Text, heading: Heading }

// The weekends that the user is planning, earliest first.
export query planned(user: User, db: State) -> List<Weekend> {
  claim if succeeds {
    every it in result { db.plans.row(it.id)?.owner == user.id }
  }

  earliest_first(own_weekends(db, user, access.planned_by(db, user)))
}

pub fn own_weekends(db: State, user: User, ids: [Text]) -> List<Weekend> {
  claim succeeds == every id in ids { db.plans.row(id)?.owner == user.id }
  claim if succeeds { are_headings_of(db, ids, result) }

  ids.map(id => Weekend { id, heading: access.own_plan(db, user, id).heading })
}

pub spec fn are_headings_of(db: State, ids: [Text], listed: [Weekend]) -> Bool {
  listed.size == ids.size and every i, it in listed {
    it.id == ids[i] and db.saved_plan(it.id) is some(plan) and plan.heading == it.heading
  }
}

pub fn earliest_first(listed: [Weekend]) -> List<Weekend> {
  listed.sorted_by(weekend => weekend.heading.wedding_day)
}

export query get(user: User, db: State, id: Text) -> Plan {
  claim succeeds == (db.plans.row(id)?.owner == user.id)

  access.own_plan(db, user, id)
}

// Returns the new weekend's id.
export mutation start(user: User, edit db: State, edit tx: Tx, heading: Heading) -> Text {
  add(edit db, edit tx, user, Plan { heading })
}

// The sample wedding is on the Saturday four weeks after this one.
export mutation start_sample(user: User, edit db: State, edit tx: Tx) -> Text {
  saturday = time.date(tx.now).monday().plus_days(4 * 7 + 5) else panic("the calendar has ended")
  add(edit db, edit tx, user, sample.wedding(saturday))
}

fn add(edit db: State, edit tx: Tx, user: User, plan: Plan) -> Text {
  if access.planned_by(db, user).size >= max_weekends {
    fail calls.invalid("You can plan up to {max_weekends} weekends. Delete one first.")
  }

  id = tx.new_id()
  if db.plans.has(id) { panic("a new id is in use") }
  save(edit db, user, id, plan)
  id
}

export mutation rename(user: User, edit db: State, id: Text, change: Edit<Heading>) -> Heading {
  var plan = access.own_plan(db, user, id)
  plan.heading = change.over(plan.heading)
  save(edit db, user, id, plan)
  plan.heading
}

export mutation delete(user: User, edit db: State, seen: Seen<Weekend>) {
  id = seen.value.id
  seen.check_unchanged(Weekend { id, heading: access.own_plan(db, user, id).heading })
  db.plans.remove(id)
  for key in db.packed.all().under(id).keys() { db.packed.remove(key) }
}

// Every mutation saves its plan with this. `agreed` is whom the planner has agreed to tell what.
pub fn save(edit db: State, user: User, id: Str, plan: Plan, agreed: [Telling] = []) {
  // So no mutation can forget whom an event is kept from, or edit that.
  proved require if db.saved_plan(id) is some(was) { identical(plan.kept, was.kept) }

  spec saved = Plan { ..plan, kept: kept.after_save(plan) }
  claim succeeds
    == (plan_rules.covers_work(plan)
      and plan_rules.escorts_are_allowed(plan)
      and saved.kept.addresses.size <= 500
      and every it in kept.tellings(plan) { agreed.has(it) })
  claim if succeeds { identical(db.saved_plan(id), some(saved)) }
  claim if succeeds { tells_only(old db, db, id, agreed) }

  if not plan_rules.covers_work(plan) { fail calls.invalid(explain_covers(plan)) }
  if not plan_rules.escorts_are_allowed(plan) { fail calls.invalid(explain_escorts(plan)) }
  remembered = kept.after_save(plan)
  if remembered.addresses.size > max_kept_addresses {
    fail calls.invalid(
      "A weekend can keep its surprises from up to {max_kept_addresses} email addresses, counting old ones."
    )
  }

  unasked = kept.tellings(plan).filter(it => not agreed.has(it))
  if not unasked.is_empty() {
    fail calls.invalid("That would spoil a surprise. {kept.describe(plan, unasked)}")
      .with_code(kept.would_tell)
  }

  db.plans.put(id, Private(user.id, Plan { ..plan, kept: remembered }))
}

// Of an unrevealed event that was kept from them, or from an account that can read their itinerary,
// a guest has a cover story or nothing, unless the planner agreed to tell them.
pub spec fn tells_only(before: State, after: State, id: Str, agreed: [Telling]) -> Bool {
  (some(was), some(now)) = (before.saved_plan(id), after.saved_plan(id)) else return true
  every event in now.events {
    every guest in now.guests {
      was_kept = was.kept.has_guest(guest.id, event.id) or any account: Text {
        guest.has_email(account) and was.kept.has_address(email_key(account), event.id)
      }

      if was_kept
          and event.stage is not :revealed
          and itinerary.told_to(event, guest.id) is some(shown) {
        event.details.story_for(guest.id) == shown
          or agreed.has(Telling { event: event.id, guest: guest.id, address: guest.address() })
      }
    }
  }
}

fn explain_covers(plan: Plan) -> Text {
  for event in plan.events {
    for told in event.standing_covers() {
      faults = cover.faults(plan.atlas, told.story, event.details.real).join(" ")
      if faults.is_empty() { continue }
      readers = plan.names(told.readers)
      return "The cover story “{told.story.title}” wouldn't work for {readers}. {faults}"
    }
  }

  panic("a cover that doesn't work has a fault")
}

fn explain_escorts(plan: Plan) -> Text {
  for event in plan.events {
    escort = plan_rules.wrong_escort(event.details) else continue
    name = plan.names([escort])
    if event.details.is_in_on_it(escort) {
      return "{name} can only be the escort for one of an event's cover stories."
    }

    return "An escort has to be one of the guests who are told the real event."
  }

  panic("an escort who isn't allowed is on some event")
}
