// The times that itineraries show as "Updated".
import ../share/event { Details, Event, Updated }

// The event as it is once the planner has saved these details.
pub fn edited(was: Event, details: Details, now: Moment) -> Event {
  if was.stage is :draft { return Event { ..was, details } }
  real = if details.real.reads_as(was.details.real) { was.updated.real } else { now }
  Event { ..was, details, updated: Updated { real } }
}
