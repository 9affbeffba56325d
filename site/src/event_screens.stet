// The screens that add an event and edit one.
import calls { Edit }
import drafts
import editing { Draft }
import form_state
import router
import ../../share/event { Details, Event, EventId }
import ../../share/plan { Plan }
import ../../src/events
import ../../src/weekends
import ./event_form { EventFields }
import ./planner_layout { PlannerLayout }
import ./telling { save_or_ask }

view NewEventScreen(id: Text) at "/plan/{id}/new-event" in PlannerLayout {
  live plan = await Server.weekends.get(id)
  var draft =
    Draft<Details>.blank().preset((edit new) => new.real.when.day.set(@plan.heading.wedding_day))

  <title>"A new event"</title>
  <hgroup>
    <h1>"A new event"</h1><p>"It stays a draft, which only you can see, until you publish it."</p>
  </hgroup>
  <form
    class="event-form"
    edits={edit @draft}
    key={id}
    on.submit={
      _ = await Server.events.add(id, form)
      form.reset()
      router.push("/plan/{id}")
    }
  >
    <drafts.Autosave name="a new event"/>
    <EventFields id={id} plan={@plan} saved={none} details={edit @draft}/>
    <footer>
      <button
        type="button"
        on.click={
          form.reset()
          router.push("/plan/{id}")
        }
      >
        "Cancel"
      </button>
      <button class="primary">"Save draft"</button>
    </footer>
  </form>
}

view EditEventScreen(
  id: Text,
  event_id: EventId,
) at "/plan/{id}/events/{event_id}" in PlannerLayout {
  live plan = await Server.weekends.get(id)

  <title>"Edit an event"</title>
  if @plan.events.first_where(it => it.id == event_id) is some(saved) {
    <EventEditor id={id} plan={@plan} saved={saved}/>
  } else {
    <p class="empty">"That event has been deleted."</p>
  }
}

view EventEditor(id: Text, plan: Plan, saved: Event) {
  var draft = Draft.of(saved.details)

  fn save(change: Edit<Details>) {
    is_saved = await save_or_ask(
      id,
      agreed => _ = await Server.events.update(id, saved.id, change, agreed),
      (edit latest) => for edit it in latest.events {
        if it.id == saved.id { it.details = form_state.typed(change) }
      },
    )

    if is_saved { router.push("/plan/{id}") }
  }

  <hgroup>
    <h1>{saved.details.real.title}</h1>
    <p>
      if saved.stage is :draft {
        "This is a draft, which only you can see."
      } else {
        "This is published, so itineraries follow as soon as you save."
      }
    </p>
  </hgroup>
  <form class="event-form" edits={edit @draft} key={saved.id} on.submit={await save(form)}>
    <drafts.Autosave name="an event"/>
    <EventFields id={id} plan={plan} saved={copy saved} details={edit @draft}/>
    <footer>
      <button
        type="button"
        on.click={
          form.reset()
          router.push("/plan/{id}")
        }
      >
        "Cancel"
      </button>
      <button class="primary">"Save"</button>
    </footer>
  </form>
}
