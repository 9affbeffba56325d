// Every guest's conflicts, in words, with the guests who have the same one listed together.
import ./atlas { Atlas }
import ./day_check { Conflict, Side }
import ./event { EventId }
import ./guest { GuestId }
import ./plan { Plan }
import ./wording { length }

pub data Problem {
  events: (EventId, EventId),
  text: Text,
  only_on: Side?,  // This is none if the real day and the pretend day both have it.
  guests: List<GuestId> = [],
}

pub fn Problem.involves(self, event: EventId) -> Bool { @events.0 == event or @events.1 == event }

pub fn in_plan(plan: Plan) -> List<Problem> {
  var guests_with = Map<Problem, List<GuestId>>()
  for guest in plan.guests {
    for problem in for_guest(plan, guest.id) {
      guests_with.get_or_insert(problem, []).push(guest.id)
    }
  }

  guests_with.map((problem, guests) => Problem { ..problem, guests })
}

fn for_guest(plan: Plan, guest: GuestId) -> List<Problem> {
  real = day_check.conflicts(plan.atlas, day_check.stops(plan, guest, :real))
  pretend = day_check.conflicts(plan.atlas, day_check.stops(plan, guest, :pretend))
  var found = real.map(it => describe(plan.atlas, it, if pretend.has(it) { none } else { :real }))
  for it in pretend {
    if not real.has(it) { found.push(describe(plan.atlas, it, :pretend)) }
  }

  found
}

fn describe(map: Atlas, conflict: Conflict, only_on: Side?) -> Problem {
  Conflict { earlier, later, trouble } = conflict
  lead_in = if later.start < later.main_start { "the lead-in to " } else { "" }
  both = "“{earlier.title}” and {lead_in}“{later.title}”"
  journey = "{map.name(earlier.last_place)} to {map.name(later.first_place)}"
  text = match trouble {
    :clash => "{both} overlap by {length(min(earlier.end, later.end) - later.start)}."
    :untimed => "{both} need a travel time from {journey}."
    :too_far(minutes) =>
      "{both} are {length(later.start - earlier.end)} apart, but {journey} takes {length(minutes)}."
  }

  Problem { events: (earlier.event, later.event), text, only_on }
}
