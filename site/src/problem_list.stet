// Clashes, impossible journeys and missing escorts, as the planner's screens show them.
import ../../share/event { Event }
import ../../share/plan { Plan }
import ../../share/problems { Problem }

pub fn whose(plan: Plan, problem: Problem) -> Text {
  names = plan.names(problem.guests)
  if problem.only_on is some(side) { "{names} ({side.name} day)" } else { names }
}

pub fn problems_if_saved(plan: Plan, edited: Event) -> List<Problem> {
  problems.of_event(plan.with_event(edited), edited.id)
}

pub view ProblemList(plan: Plan, found: [Problem]) {
  for i, problem in found key i {
    <div class="alert warning problem">
      <p><strong>"{whose(plan, problem)}: "</strong>{problem.text}</p>
    </div>
  }
}
