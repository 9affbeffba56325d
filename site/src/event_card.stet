// An event on the planner's schedule.
import calls
import drafts
import icons { Icon }
import widgets/dialog
import widgets/menus
import ../../share/cover
import ../../share/event { Event, EventId }
import ../../share/kept { Telling }
import ../../share/plan { Plan }
import ../../share/problems { Problem }
import ../../share/wording
import ../../src/events
import ./agenda { Fact, Slot, ThingsToBring }
import ./problem_list { ProblemList, problems_if_saved, whose }
import ./telling

pub view EventCard(id: Text, plan: Plan, planned: Event, found: List<Problem>) {
  live real = planned.details.real

  <Slot when={@real.when.span()} class.draft={planned.stage is :draft}>
    <div class="row">
      <h3>{@real.title}</h3>
      if planned.stage is :draft { <span class="badge">"Draft"</span> }
      if planned.stage is :revealed {
        <span class="badge success">"Revealed"</span>
      } else if not planned.details.covers.is_empty() {
        <span class="badge hidden-from">"Surprise"</span>
      }
      if has_unsaved_changes(id, planned) { <span class="badge warning">"Unsaved changes"</span> }
      <EventButtons id={id} plan={plan} planned={planned}/>
    </div>
    <div class="facts">
      <Fact icon={icons.map_pin}>{plan.atlas.name(@real.place)}</Fact>
      <Fact icon={icons.users} class="who">{plan.names(planned.details.everyone())}</Fact>
      <ThingsToBring things={@real.bring}/>
    </div>
    <CoverNotes plan={plan} planned={planned}/>
    <ProblemList plan={plan} found={found}/>
  </Slot>
}

fn form_address(id: Str, planned: Event) -> Href { "/plan/{id}/events/{planned.id}" }

// This counts what's been typed in any tab of this browser.
fn has_unsaved_changes(id: Str, planned: Event) -> Bool {
  drafts.all.any(it => it.path == "{form_address(id, planned)}")
}

pub view CoverNotes(plan: Plan, planned: Event) {
  for i, told in planned.standing_covers() key i {
    story = told.story
    <Fact icon={icons.venetian_mask} class="secret">
      <strong>"{plan.names(told.readers)}: "</strong>
      "“{story.title}” at {plan.atlas.name(story.place)}, {wording.time_span(story.when)}. "
      {cover.handover(plan.atlas, story, planned.details.real)}
      if told.escort is some(escort) and told.trip(plan.atlas, planned.details.real) is some(trip) {
        (name, meeting) = (plan.names([escort.guest]), wording.clock_time(trip.meet))
        match escort.meets {
          :at_set_off => " {name} picks them up at {meeting}."
          :at_start => " {name} is there from the start, at {meeting}."
        }
      }
    </Fact>
  }
}

// What Publish may ask, in order. A press asks each at most once, and ends if she cancels one.
type Question = unsaved_changes | problems | spoiling

view EventButtons(id: Text, plan: Plan, planned: Event) {
  live decision = calls.deciding_on(planned)
  live title = planned.details.real.title

  // The question about changes waits until there are some, and then comes next. She may type in
  // another tab while one of the others is open.
  fn is_due(question: Question) -> Bool {
    question is not :unsaved_changes or has_unsaved_changes(id, planned)
  }

  fn save_published(agreed: List<Telling>) {
    await Server.events.set_stage(id, @decision.seen, :published, agreed)
  }

  fn publish() {
    var unasked: List<Question> = Question.all, agreed = List<Telling>()
    while unasked.find_where(it => is_due(it)) is some(next) {
      match unasked.remove(next) {
        :unsaved_changes => if not await ask_about_changes(@title) { return }
        :problems => if not await ask_about_problems(plan, planned) { return }
        :spoiling => {
          // Only the server knows if this has to be asked. If it doesn't, that has published it.
          if await telling.try_save(() => await save_published([])) { return }
          agreed = await telling.ask(id, (edit latest) => mark_published(edit latest, planned.id))
            else return
        }
      }
    }

    await save_published(agreed)
  }

  fn delete() {
    if await dialog.confirm(
      "Delete “{@title}”?",
      detail: "It comes off every itinerary.",
      accept: "Delete",
      is_destructive: true,
    ) {
      await Server.events.delete(id, @decision.seen)
    }
  }

  <div class="row end">
    if planned.stage is :draft {
      <button class="small" aria-label="Publish {@title}" on.click={await publish()}>
        "Publish"
      </button>
    }
    <a class="button ghost small" aria-label="Edit {@title}" href={form_address(id, planned)}>
      "Edit"
    </a>
    <menus.Menu class="ghost icon small" aria-label="More for {@title}">
      view label() { <Icon name={icons.ellipsis}/> }
      if planned.stage is not :draft {
        <menus.MenuItem on.click={await Server.events.set_stage(id, @decision.seen, :draft)}>
          "Take back to draft"
        </menus.MenuItem>
      }
      <menus.MenuItem on.click={await delete()}>"Delete event"</menus.MenuItem>
    </menus.Menu>
  </div>
}

// These two return whether she wants to go on.
fn ask_about_changes(title: Text) -> Bool {
  await dialog.confirm(
    "Publish without your unsaved changes?",
    detail: "Guests will get “{title}” as it was last saved. What you've typed stays in its form.",
    accept: "Publish anyway",
  )
}

fn ask_about_problems(plan: Plan, planned: Event) -> Bool {
  found = problems_if_saved(plan, Event { ..planned, stage: :published })
  if found.is_empty() { return true }

  // There can be hundreds of conflicts, so the first stands for them all.
  listed = found[..1] + found[1..].filter(it => it.cause is :no_escort(_))
  await dialog.confirm(
    "Publish with a problem?",
    detail: listed.map(it => "{whose(plan, it)}: {it.text}").join(" "),
    accept: "Publish anyway",
  )
}

fn mark_published(edit plan: Plan, event_id: EventId) {
  for edit it in plan.events {
    if it.id == event_id { it.stage = :published }
  }
}
