// Clashes and impossible journeys, as the planner's screens show them.
import ../../share/plan { Plan }
import ../../share/problems { Problem }

pub fn whose(plan: Plan, problem: Problem) -> Text {
  names = plan.names(problem.guests)
  if problem.only_on is some(side) { "{names} ({side.name} day)" } else { names }
}

pub view ProblemList(plan: Plan, found: [Problem]) {
  for i, problem in found key i {
    <div class="alert warning problem">
      <p><strong>"{whose(plan, problem)}: "</strong>{problem.text}</p>
    </div>
  }
}
