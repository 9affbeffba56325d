// What an event's form says of a cover as the planner types it.
import ../../share/cover
import ../../share/day_check { Obstacles, has_conflict }
import ../../share/event { Event, EventId }
import ../../share/guest { GuestId }
import ../../share/listing { Listing }
import ../../share/plan { Plan }
import ./problem_list { problems_if_saved }

// `edited` is the event as it's typed, with just the cover that tells `story`. That cover's faults
// come from the server's own test, and stop it from being saved. Its warnings don't.
pub view Verdict(plan: Plan, edited: Event, story: Listing) {
  live faults = cover.faults(plan.atlas, story, edited.details.real)
  live warnings = cover_warnings(plan, edited)

  <p
    class="alert verdict"
    class.success={@faults.is_empty() and @warnings.is_empty()}
    class.warning={@faults.is_empty() and not @warnings.is_empty()}
    class.danger={not @faults.is_empty()}
    role="status"
  >
    if not @faults.is_empty() {
      {@faults.join(" ")}
    } else if not @warnings.is_empty() {
      {@warnings.join(" ")}
    } else {
      "This works. {cover.handover(plan.atlas, story, edited.details.real)}"
    }
  </p>
}

// Sentences on each other event that a reader or an escort can't manage as well as this one, and on
// each unrevealed cover that lacks an escort.
fn cover_warnings(plan: Plan, edited: Event) -> List<Text> {
  // A verdict never says "This works" while a reader or an escort has a warning about the event.
  claim every problem in problems_if_saved(plan, edited) {
    every guest in problem.guests {
      if edited.details.readers().has(guest) or edited.details.escorts().has(guest) {
        not result.is_empty()
      }
    }
  }

  (changed, details) = (plan.with_event(edited), edited.details)
  lacking = edited.standing_covers().filter(it => it.lacks_escort(details.real))
  conflict_warnings(changed, details.readers(), details.escorts(), edited.id)
    + lacking.map(told => {
      readers = if told.readers.is_empty() { "its readers" } else { plan.names(told.readers) }
      "There's no escort to bring {readers} to “{details.real.title}”."
    })
}

// A reader or an escort, with the other events that conflict with this one for them.
data Traveler { guest: GuestId, obstacles: Obstacles }

// Whether such an event is before this one or after it.
type Order = earlier | later

fn Traveler.conflicts(self, order: Order, other: EventId) -> Bool {
  match order {
    :earlier => @obstacles.earlier.has(other)
    :later => @obstacles.later.has(other)
  }
}

fn conflict_warnings(
  plan: Plan,
  readers: [GuestId],
  escorts: [GuestId],
  id: EventId,
) -> List<Text> {
  claim result.is_empty()
    == ((every it in readers { is_free(plan, it, id) })
      and every it in escorts { is_free(plan, it, id) })

  (brought, bringing) = (travelers(plan, readers, id), travelers(plan, escorts, id))

  // Readers are due when the cover starts and their escort at the meeting, so each is late for
  // something different, and gets their own sentence. They go on together, so they share the rest.
  sentences(plan, brought, :earlier)
    + sentences(plan, bringing, :earlier)
    + sentences(plan, brought + bringing, :later)
}

spec fn is_free(plan: Plan, guest: GuestId, id: EventId) -> Bool {
  every other in plan.events {
    not has_conflict(plan, guest, other.id, id) and not has_conflict(plan, guest, id, other.id)
  }
}

fn travelers(plan: Plan, guests: [GuestId], id: EventId) -> List<Traveler> {
  guests.map(guest => Traveler { guest, obstacles: day_check.obstacles(plan, guest, id) })
}

// One for each event that's in the way of any of this group, which names those guests.
fn sentences(plan: Plan, group: [Traveler], order: Order) -> List<Text> {
  claim result.is_empty() == every it in group {
    every other in plan.events {
      not (if order is :earlier { it.obstacles.earlier } else { it.obstacles.later }).has(other.id)
    }
  }

  plan.events.filter_map(other => {
    hindered = group.filter(it => it.conflicts(order, other.id)).map(it => it.guest)
    if hindered.is_empty() { return none }
    (names, title) = (plan.names(hindered), other.details.real.title)
    match order {
      :earlier => "{names} may not get here in time from “{title}”."
      :later => "{names} may not manage both this and “{title}”."
    }
  })
}
