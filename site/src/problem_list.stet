// Clashes and impossible journeys, as the planner's screens show them.
import ../../share/event { Event }
import ../../share/plan { Plan }
import ../../share/problems { Problem }

pub fn whose(plan: Plan, problem: Problem) -> Text {
  names = plan.names(problem.guests)
  if problem.only_on is some(side) { "{names} ({side.name} day)" } else { names }
}

// The problems that an event would have, if it were added or took the place of the saved one.
pub fn problems_if_saved(take plan: Plan, edited: Event) -> List<Problem> {
  plan.events.retain(it => it.id != edited.id)
  plan.events.push(edited)
  problems.in_plan(plan).filter(it => it.involves(edited.id))
}

pub view ProblemList(plan: Plan, found: [Problem]) {
  for i, problem in found key i {
    <div class="alert warning problem">
      <p><strong>"{whose(plan, problem)}: "</strong>{problem.text}</p>
    </div>
  }
}
