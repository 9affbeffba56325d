// The planner's main screen.
import icons { Icon }
import locale
import ../../share/plan { Plan }
import ../../share/problems
import ../../src/weekends { Weekend }
import ./agenda { Day }
import ./event_card { EventCard }
import ./planner_layout { PlannerLayout }
import ./weekend_dialogs { SettingsDialog }

view ScheduleScreen(id: Text) at "/plan/{id}" in PlannerLayout {
  live plan = await Server.weekends.get(id)
  live in_order = @plan.events.sorted_by(it => it.details.real.when.start())
  live found = problems.in_plan(@plan)
  var is_in_settings = false

  <title>{@plan.heading.title}</title>
  <header>
    <hgroup>
      <h1>{@plan.heading.title}</h1>
      <p>{locale.date(@plan.heading.wedding_day, :full)}</p>
    </hgroup>
    <button class="ghost" on.click={@is_in_settings = true}>
      <Icon name={icons.settings}/>"Settings"
    </button>
    if not @plan.atlas.places.is_empty() {
      <a class="button primary" href="/plan/{id}/new-event"><Icon name={icons.plus}/>"New event"</a>
    }
  </header>
  if @plan.events.is_empty() {
    <FirstSteps id={id} plan={@plan}/>
  } else {
    <Totals plan={@plan} problem_count={@found.size}/>
  }
  for day in agenda.distinct_days(@in_order.map(it => it.details.real.when.day)) key day {
    <Day day={day} wedding_day={@plan.heading.wedding_day}>
      for planned in @in_order if planned.details.real.when.day == day {
        <EventCard
          id={id}
          plan={@plan}
          planned={planned}
          found={@found.filter(it => it.involves(planned.id))}
        />
      }
    </Day>
  }
  if @is_in_settings {
    <SettingsDialog
      weekend={Weekend { id, heading: @plan.heading }}
      on.close={@is_in_settings = false}
    />
  }
}

view Totals(plan: Plan, problem_count: Int) {
  <dl class="stats">
    <div><dt>"Guests"</dt><dd>"{plan.guests.size}"</dd></div>
    <div>
      <dt>"Events published"</dt>
      <dd>"{plan.events.count(it => it.stage is not :draft)} of {plan.events.size}"</dd>
    </div>
    <div>
      <dt>"Surprises to come"</dt>
      <dd>"{plan.events.count(it => not it.standing_covers().is_empty())}"</dd>
    </div>
    <div><dt>"Problems"</dt><dd class.warning={problem_count > 0}>"{problem_count}"</dd></div>
  </dl>
}

view FirstSteps(id: Text, plan: Plan) {
  <div class="card stack">
    <h2>"Three steps to a weekend"</h2>
    <ol class="list">
      <li>
        <div>
          <a href="/plan/{id}/places">"Add your places"</a>
          <small>"And how long it takes to get between them."</small>
        </div>
        <span class="badge">{plan.atlas.places.size.with_noun("place", "places")}</span>
      </li>
      <li>
        <div>
          <a href="/plan/{id}/guests">"List your guests"</a>
          <small>"They don't need accounts yet."</small>
        </div>
        <span class="badge">{plan.guests.size.with_noun("guest", "guests")}</span>
      </li>
      <li>
        <div>
          "Draft your events"<small>"With a cover story for anyone who mustn't know."</small>
        </div>
      </li>
    </ol>
  </div>
}
