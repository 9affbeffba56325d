// Clashes, impossible journeys and missing escorts, as the planner's screens show them.
import ../../share/day_check { Obstacles, has_conflict }
import ../../share/event { Event, EventId }
import ../../share/guest { GuestId }
import ../../share/plan { Plan }
import ../../share/problems { Problem }

pub fn whose(plan: Plan, problem: Problem) -> Text {
  names = plan.names(problem.guests)
  if problem.only_on is some(side) { "{names} ({side.name} day)" } else { names }
}

// The plan as it would be if this event were added, or took the place of the saved one.
fn with_event(take plan: Plan, edited: Event) -> Plan {
  plan.events.retain(it => it.id != edited.id)
  plan.events.push(edited)
  plan
}

pub fn problems_if_saved(plan: Plan, edited: Event) -> List<Problem> {
  problems.of_event(with_event(plan, edited), edited.id)
}

// Sentences on each other event that a reader or an escort can't manage as well as this one, and on
// each unrevealed cover that lacks an escort.
pub fn cover_warnings(plan: Plan, edited: Event) -> List<Text> {
  // A verdict never says "This works" while a reader or an escort has a warning about the event.
  claim every problem in problems_if_saved(plan, edited) {
    every guest in problem.guests {
      if edited.details.readers().has(guest) or edited.details.escorts().has(guest) {
        not result.is_empty()
      }
    }
  }

  (changed, details) = (with_event(plan, edited), edited.details)
  lacking = edited.standing_covers().filter(it => it.lacks_escort(details.real))
  conflict_warnings(changed, details.readers(), details.escorts(), edited.id)
    + lacking.map(told => {
      readers = if told.readers.is_empty() { "its readers" } else { plan.names(told.readers) }
      "There's no escort to bring {readers} to “{details.real.title}”."
    })
}

fn conflict_warnings(
  plan: Plan,
  readers: [GuestId],
  escorts: [GuestId],
  id: EventId,
) -> List<Text> {
  claim result.is_empty()
    == ((every it in readers { is_free(plan, it, id) })
      and every it in escorts { is_free(plan, it, id) })

  of_readers = readers.map(it => (it, day_check.obstacles(plan, it, id)))
  of_escorts = escorts.map(it => (it, day_check.obstacles(plan, it, id)))
  delays_of(plan, of_readers)
    + delays_of(plan, of_escorts)
    + strains_on(plan, of_readers + of_escorts)
}

spec fn is_free(plan: Plan, guest: GuestId, id: EventId) -> Bool {
  every other in plan.events {
    not has_conflict(plan, guest, other.id, id) and not has_conflict(plan, guest, id, other.id)
  }
}

fn delays_of(plan: Plan, guests: [(GuestId, Obstacles)]) -> List<Text> {
  claim result.is_empty() == every it in guests {
    every event in plan.events { not it.1.earlier.has(event.id) }
  }

  plan.events.filter_map(earlier => {
    late = guests.filter(it => it.1.earlier.has(earlier.id)).map(it => it.0)
    if late.is_empty() { return none }
    "{plan.names(late)} may not get here in time from “{earlier.details.real.title}”."
  })
}

fn strains_on(plan: Plan, guests: [(GuestId, Obstacles)]) -> List<Text> {
  claim result.is_empty() == every it in guests {
    every event in plan.events { not it.1.later.has(event.id) }
  }

  plan.events.filter_map(later => {
    torn = guests.filter(it => it.1.later.has(later.id)).map(it => it.0)
    if torn.is_empty() { return none }
    "{plan.names(torn)} may not manage both this and “{later.details.real.title}”."
  })
}

pub view ProblemList(plan: Plan, found: [Problem]) {
  for i, problem in found key i {
    <div class="alert warning problem">
      <p><strong>"{whose(plan, problem)}: "</strong>{problem.text}</p>
    </div>
  }
}
