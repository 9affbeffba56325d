// What has to be true of every plan that's saved. `State` enforces these.
import ../share/atlas { Atlas }
import ../share/cover
import ../share/event { Details, Event, EventId, Updated }
import ../share/guest { GuestId, email_key }
import ../share/kept
import ../share/plan { Plan }

pub fn covers_work(plan: Plan) -> Bool {
  claim result == every event in plan.events {
    event.stage is :revealed or every told in event.details.covers {
      cover.works(plan.atlas, told.story, event.details.real)
    }
  }

  plan.events.all(event => is_covered(plan.atlas, event))
}

fn is_covered(map: Atlas, event: Event) -> Bool {
  event.standing_covers().all(it => cover.works(map, it.story, event.details.real))
}

pub fn escorts_are_allowed(plan: Plan) -> Bool {
  // Each is told the real event and no story, and has just one of its covers.
  claim result == every event in plan.events {
    every told in event.details.covers {
      if told.escort is some(escort) {
        event.details.guests.has(escort.guest)
          and event.details.story_for(escort.guest) is none
          and event.details.covers.count(it => it.is_escorted_by(escort.guest)) == 1
      }
    }
  }

  plan.events.all(event => wrong_escort(event.details) is none)
}

// Finds an escort who isn't in on this event, or who has two of its covers.
pub fn wrong_escort(details: Details) -> GuestId? {
  details.escorts().first_where(id => {
    not details.is_in_on_it(id) or details.covers.count(it => it.is_escorted_by(id)) != 1
  })
}

// Its events are kept from their readers, and from nobody who has been given them.
pub fn remembers_readers(plan: Plan) -> Bool {
  claim if result { plan.kept.is_right_for(plan) }

  plan.kept == kept.after_save(plan)
}

// If a change reveals an event, that one was published, and nothing else in the plan has changed
// but whom its events are kept from.
pub fn reveals_one_at_most(before: Plan, after: Plan) -> Bool {
  at = after.events.find_where(it => it.stage is :revealed and not is_revealed(before, it.id))
    else return true
  var undone = Plan { ..after, kept: before.kept }
  undone.events[at].stage = :published
  undone == before
}

fn is_revealed(plan: Plan, id: EventId) -> Bool {
  plan.events.any(it => it.id == id and it.stage is :revealed)
}

// Each "Updated" time is one that its event already had, or else it's now and the event was edited.
pub fn has_true_times(before: [Event], after: [Event], now: Moment) -> Bool {
  after.all(event => {
    event.updated == Updated {}
      or before.any(was => was.id == event.id and follows(was, event, now))
  })
}

fn follows(was: Event, event: Event, now: Moment) -> Bool {
  event.updated == was.updated
    or event.updated.all(at => was.updated.has(at) or (at == now and event.details != was.details))
}

pub fn is_consistent(plan: Plan) -> Bool {
  addresses = plan.guests.map(it => email_key(it.contact.email)).filter(it => not it.is_blank())
  Set.of(addresses).size == addresses.size
    and has_distinct_ids(plan)
    and plan.events.all(it => fits_in(plan, it.details))
}

// Two guests with one id would read each other's events, and Reveal couldn't tell two events apart.
fn has_distinct_ids(plan: Plan) -> Bool {
  [
    plan.guests.map(it => it.id),
    plan.events.map(it => it.id),
    plan.atlas.places.map(it => it.id),
  ].all(ids => Set.of(ids).size == ids.size)
}

fn fits_in(plan: Plan, details: Details) -> Bool {
  (everyone, listed) = (details.everyone(), Set.of(plan.guests.map(it => it.id)))
  details.places().all(place => plan.atlas.venue(place) is not none)
    and everyone.all(id => listed.has(id))
    and Set.of(everyone).size == everyone.size
}
