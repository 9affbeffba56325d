// Clashes, impossible journeys and missing escorts, as the planner's screens show them.
import ../../share/day_check
import ../../share/event { Details, Event, EventId }
import ../../share/guest { GuestId }
import ../../share/plan { Plan }
import ../../share/problems { Problem }

pub fn whose(plan: Plan, problem: Problem) -> Text {
  names = plan.names(problem.guests)
  if problem.only_on is some(side) { "{names} ({side.name} day)" } else { names }
}

// The plan as it would be if this event were added, or took the place of the saved one.
fn with_event(take plan: Plan, edited: Event) -> Plan {
  plan.events.retain(it => it.id != edited.id)
  plan.events.push(edited)
  plan
}

pub fn problems_if_saved(plan: Plan, edited: Event) -> List<Problem> {
  problems.in_plan(with_event(plan, edited)).filter(it => it.involves(edited.id))
}

// A sentence for each earlier event that would keep a reader or an escort from an unrevealed
// event's cover, and one if that lacks an escort.
pub fn cover_warnings(plan: Plan, edited: Event) -> List<Text> {
  // A verdict never says "This works" while a reader or an escort has a warning about the event.
  claim every problem in problems_if_saved(plan, edited) {
    every guest in problem.guests {
      if edited.details.readers().has(guest) or edited.details.escorts().has(guest) {
        not result.is_empty()
      }
    }
  }

  if edited.stage is :revealed { return [] }
  changed = with_event(plan, edited)
  Details { real, covers, .. } = edited.details
  lacking = covers.filter(it => it.lacks_escort(real))
  delays_of(changed, edited.details.readers(), edited.id)
    + delays_of(changed, edited.details.escorts(), edited.id)
    + lacking.map(told => {
      readers = if told.readers.is_empty() { "its readers" } else { plan.names(told.readers) }
      "There's no escort to bring {readers} to “{real.title}”."
    })
}

fn delays_of(plan: Plan, guests: [GuestId], event_id: EventId) -> List<Text> {
  delays = guests.map(it => (it, day_check.held_up_by(plan, it, event_id)))
  plan.events.filter_map(earlier => {
    late = delays.filter(it => it.1.has(earlier.id)).map(it => it.0)
    if late.is_empty() { return none }
    "{plan.names(late)} may not get here in time from “{earlier.details.real.title}”."
  })
}

pub view ProblemList(plan: Plan, found: [Problem]) {
  for i, problem in found key i {
    <div class="alert warning problem">
      <p><strong>"{whose(plan, problem)}: "</strong>{problem.text}</p>
    </div>
  }
}
