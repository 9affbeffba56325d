// An event on the planner's schedule.
import calls
import drafts
import icons { Icon }
import widgets/dialog
import widgets/menus
import ../../share/cover
import ../../share/event { Event }
import ../../share/plan { Plan }
import ../../share/problems { Problem }
import ../../share/wording
import ../../src/events
import ./agenda { Fact, Slot, ThingsToBring }
import ./problem_list { ProblemList, problems_if_saved, whose }
import ./telling { save_or_ask }

pub view EventCard(id: Text, plan: Plan, planned: Event, found: List<Problem>) {
  live real = planned.details.real

  <Slot when={@real.when.span()} class.draft={planned.stage is :draft}>
    <div class="row">
      <h3>{@real.title}</h3>
      if planned.stage is :draft { <span class="badge">"Draft"</span> }
      if planned.stage is :revealed {
        <span class="badge success">"Revealed"</span>
      } else if not planned.details.covers.is_empty() {
        <span class="badge hidden-from">"Surprise"</span>
      }
      if has_unsaved_changes(id, planned) { <span class="badge warning">"Unsaved changes"</span> }
      <EventButtons id={id} plan={plan} planned={planned}/>
    </div>
    <div class="facts">
      <Fact icon={icons.map_pin}>{plan.atlas.name(@real.place)}</Fact>
      <Fact icon={icons.users} class="who">{plan.names(planned.details.everyone())}</Fact>
      <ThingsToBring things={@real.bring}/>
    </div>
    <CoverNotes plan={plan} planned={planned}/>
    <ProblemList plan={plan} found={found}/>
  </Slot>
}

fn form_address(id: Str, planned: Event) -> Href { "/plan/{id}/events/{planned.id}" }

// This counts what's been typed in any tab of this browser.
fn has_unsaved_changes(id: Str, planned: Event) -> Bool {
  drafts.all.any(it => it.path == "{form_address(id, planned)}")
}

pub view CoverNotes(plan: Plan, planned: Event) {
  for i, told in planned.standing_covers() key i {
    story = told.story
    <Fact icon={icons.venetian_mask} class="secret">
      <strong>"{plan.names(told.readers)}: "</strong>
      "“{story.title}” at {plan.atlas.name(story.place)}, {wording.time_span(story.when)}. "
      {cover.handover(plan.atlas, story, planned.details.real)}
      if told.escort is some(escort) and told.trip(plan.atlas, planned.details.real) is some(trip) {
        (name, meeting) = (plan.names([escort.guest]), wording.clock_time(trip.meet))
        match escort.meets {
          :at_set_off => " {name} picks them up at {meeting}."
          :at_start => " {name} is there from the start, at {meeting}."
        }
      }
    </Fact>
  }
}

view EventButtons(id: Text, plan: Plan, planned: Event) {
  live decision = calls.deciding_on(planned)
  live title = planned.details.real.title
  var may_skip_changes = false

  // Asks once for each press of Publish. Returns false if she cancels.
  fn agree_to_skip_changes() -> Bool {
    if @may_skip_changes or not has_unsaved_changes(id, planned) { return true }
    @may_skip_changes = await dialog.confirm(
      "Publish without your unsaved changes?",
      detail: "Guests will get “{@title}” as it was last saved. What you've typed stays in its form.",
      accept: "Publish anyway",
    )

    @may_skip_changes
  }

  fn publish() {
    @may_skip_changes = false
    if not await agree_to_skip_changes() { return }

    found = problems_if_saved(plan, Event { ..planned, stage: :published })
    if not found.is_empty() {
      // There can be hundreds of conflicts, so the first stands for them all.
      listed = found[..1] + found[1..].filter(it => it.cause is :no_escort(_))
      if not await dialog.confirm(
        "Publish with a problem?",
        detail: listed.map(it => "{whose(plan, it)}: {it.text}").join(" "),
        accept: "Publish anyway",
      ) {
        return
      }
    }

    _ = await save_or_ask(
      id,
      // She may have typed in another tab while a question was open.
      agreed => if await agree_to_skip_changes() {
        await Server.events.set_stage(id, @decision.seen, :published, agreed)
      },
      (edit latest) => for edit it in latest.events {
        if it.id == planned.id { it.stage = :published }
      },
    )
  }

  fn delete() {
    if await dialog.confirm(
      "Delete “{@title}”?",
      detail: "It comes off every itinerary.",
      accept: "Delete",
      is_destructive: true,
    ) {
      await Server.events.delete(id, @decision.seen)
    }
  }

  <div class="row end">
    if planned.stage is :draft {
      <button class="small" aria-label="Publish {@title}" on.click={await publish()}>
        "Publish"
      </button>
    }
    <a class="button ghost small" aria-label="Edit {@title}" href={form_address(id, planned)}>
      "Edit"
    </a>
    <menus.Menu class="ghost icon small" aria-label="More for {@title}">
      view label() { <Icon name={icons.ellipsis}/> }
      if planned.stage is not :draft {
        <menus.MenuItem on.click={await Server.events.set_stage(id, @decision.seen, :draft)}>
          "Take back to draft"
        </menus.MenuItem>
      }
      <menus.MenuItem on.click={await delete()}>"Delete event"</menus.MenuItem>
    </menus.Menu>
  </div>
}
