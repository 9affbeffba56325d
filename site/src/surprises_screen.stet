// What the planner keeps open on the day: each surprise in turn, with its Reveal button.
import calls
import icons { Icon }
import widgets/dialog
import ../../share/event { Event }
import ../../share/plan { Plan }
import ../../share/wording { clock_time }
import ../../src/events
import ../../src/weekends
import ./agenda { day_name }
import ./event_card { CoverNotes }
import ./planner_layout { PlannerLayout }

view SurprisesScreen(id: Text) at "/plan/{id}/surprises" in PlannerLayout {
  live plan = await Server.weekends.get(id)
  live surprises = @plan.events
    .filter(it => it.stage is :revealed or not it.details.covers.is_empty())
    .sorted_by(it => it.details.real.when.start())

  <title>"Surprises"</title>
  <hgroup><h1>"Surprises"</h1><p>"Nothing is revealed until you press its button."</p></hgroup>
  if @surprises.is_empty() {
    <p class="empty">"Give an event a cover story, and it appears here."</p>
  }
  <div class="envelopes">
    for surprise in @surprises { <Envelope id={id} plan={@plan} surprise={surprise}/> }
  </div>
}

view Envelope(id: Text, plan: Plan, surprise: Event) {
  live decision = calls.deciding_on(surprise)
  live real = surprise.details.real
  live readers = plan.names(surprise.details.readers())
  live starts = "{day_name(@real.when.day)} at {clock_time(@real.when.start())}"

  fn ask_and_reveal() {
    detail = "{@readers} will see it straight away. It's planned for {@starts}."
    if await dialog.confirm(
      "Reveal “{@real.title}”?",
      detail: detail,
      accept: "Reveal it",
      decline: "Not yet",
    ) {
      await Server.events.set_stage(id, @decision.seen, :revealed)
    }
  }

  <article class="card stack" class.opened={surprise.stage is :revealed}>
    <hgroup>
      <p class="for">"For {@readers}"</p>
      <h2>{@real.title}</h2>
      <p class="muted">"{@starts}, {plan.atlas.name(@real.place)}"</p>
    </hgroup>
    <CoverNotes plan={plan} planned={surprise}/>
    <div class="row last">
      match surprise.stage {
        :draft => <p class="muted">"This is still a draft. Publish it from the schedule."</p>
        :published => <button
          class="primary"
          aria-label="Reveal {@real.title}"
          on.click={await ask_and_reveal()}
        >
          <Icon name={icons.party_popper}/>"Reveal"
        </button>
        :revealed => {
          <span class="badge success">"Revealed"</span>
          <button
            class="ghost small end"
            aria-label="Hide {@real.title} again"
            on.click={await Server.events.set_stage(id, @decision.seen, :published)}
          >
            "Hide again"
          </button>
        }
      }
    </div>
  </article>
}
