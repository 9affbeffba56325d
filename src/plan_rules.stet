// What has to be true of every plan that's saved. `State` enforces these.
import ../share/atlas { Atlas }
import ../share/cover
import ../share/event { Details, Event }
import ../share/guest { GuestId, email_key }
import ../share/plan { Plan }

pub fn covers_work(plan: Plan) -> Bool {
  claim result == every event in plan.events {
    event.stage is :revealed or every told in event.details.covers {
      cover.works(plan.atlas, told.story, event.details.real)
    }
  }

  plan.events.all(event => is_covered(plan.atlas, event))
}

fn is_covered(map: Atlas, event: Event) -> Bool {
  event.standing_covers().all(it => cover.works(map, it.story, event.details.real))
}

// The guests who were reading a cover story, and would now read the real event with no reveal.
pub fn spoiled_for(before: Plan, after: Plan) -> List<GuestId> {
  var spoiled = List<GuestId>()
  for was in before.events {
    now = after.events.first_where(it => it.id == was.id) else continue
    if was.stage is :published and now.stage is :published {
      spoiled.append(was.details.readers().filter(reader => now.details.guests.has(reader)))
    }
  }

  spoiled
}

pub fn is_consistent(plan: Plan) -> Bool {
  addresses = plan.guests.map(it => email_key(it.contact.email)).filter(it => not it.is_blank())
  Set.of(addresses).size == addresses.size and plan.events.all(it => fits_in(plan, it.details))
}

fn fits_in(plan: Plan, details: Details) -> Bool {
  (everyone, listed) = (details.everyone(), Set.of(plan.guests.map(it => it.id)))
  details.places().all(place => plan.atlas.venue(place) is not none)
    and everyone.all(id => listed.has(id))
    and Set.of(everyone).size == everyone.size
}
