// Every guest's real and pretend days side by side, under a list of what's wrong with them.
import time
import widgets/tabs
import ../../share/atlas { Atlas }
import ../../share/event { Event }
import ../../share/hours
import ../../share/problems
import ../../src/weekends
import ./agenda
import ./planner_layout { PlannerLayout }
import ./problem_list { ProblemList }
import ./timeline { Timeline }

view ChecksScreen(id: Text, edit day: time.Date? = none) at "/plan/{id}/checks" in PlannerLayout {
  live plan = await Server.weekends.get(id)
  live found = problems.in_plan(@plan)
  live days = agenda.distinct_days(@plan.events.flat_map(event => days_of(@plan.atlas, event)))
  live chosen = if @day is some(asked) and @days.has(asked) { some(asked) } else { @days.first() }

  <title>"Checks"</title>
  <hgroup>
    <h1>"Real days and pretend days"</h1>
    <p>"Both are checked for every guest, with and without the drafts."</p>
  </hgroup>
  if @chosen is some(shown) {
    <div class="stack">
      if @found.is_empty() {
        <p class="alert success">"No clashes, and everyone can make every journey."</p>
      }
      <ProblemList plan={@plan} found={@found}/>
    </div>
    <tabs.Tabs id="days" aria-label="Days" items={@days} selected={shown} on.select={@day = value}>
      view label(date) { {agenda.day_name(date)} }
    </tabs.Tabs>
    <tabs.Panel id="days" class="stack"><Timeline id={id} plan={@plan} day={shown}/></tabs.Panel>
  } else {
    <p class="empty">"Add an event, and its guests' days appear here."</p>
  }
}

// Before a long journey, a meeting can be on a day between the cover's and the event's.
fn days_of(map: Atlas, planned: Event) -> List<time.Date> {
  (real, covers) = (planned.details.real, planned.standing_covers())
  meetings = covers.filter_map(it => it.trip(map, real)).map(trip => hours.day_of(trip.meet))
  [real.when.day] + covers.map(it => it.story.when.day) + meetings
}
