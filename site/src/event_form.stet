// What's inside an event's form: the real event, and then its cover stories.
import editing { Draft }
import icons { Icon }
import ../../share/cover { Cover }
import ../../share/event { Details, Event }
import ../../share/guest { Guest, GuestId }
import ../../share/plan { Plan }
import ./cover_fields { CoverFields }
import ./event_fields { GuestPicker, ListingFields }
import ./problem_list { ProblemList, problems_if_saved }

pub view EventFields(id: Text, plan: Plan, saved: Event?, edit details: Draft<Details>) {
  live event_id = saved?.id else (plan.last_id + 1)
  live stage = saved?.stage else :draft
  live readers = @details.covers.flat_map(it => it.readers.value() else [])
  live told_truth = @details.guests.value() else []
  live taken = @told_truth + @readers
  live may_know =
    plan.guests.filter(it => @stage is :revealed or not plan.kept.events_from(it).has(@event_id))
  live left_out = @may_know.map(it => it.id).filter(it => not @taken.has(it))

  // A guest can leave through either picker, or by a change that's made in another tab.
  task drop_escorts_who_left {
    restart on @told_truth

    allowed = @told_truth
    for edit told in @details.covers {
      if told.escort.guest.value() is some(escort) and not allowed.has(escort) {
        told.escort.set(none)
      }
    }
  }

  fn may_escort(told: Draft<Cover>) -> List<Guest> {
    busy = @details.covers.filter_map(it => it.escort.guest.value())
    in_on_it = plan.guests.filter(it => @told_truth.has(it.id))
    in_on_it.filter(it => told.escort.guest.value() == it.id or not busy.has(it.id))
  }

  // The name, the place and the details start blank, so that nothing secret is copied by accident.
  fn add_cover() {
    var told = Draft<Cover>.blank()
    told.id.set(Random.below(1 << 50))
    told.story.when.day.set(@details.real.when.day.value() else plan.heading.wedding_day)
    @details.covers.push(told)
  }

  // After the reveal its readers have the real event, and they're still going to that.
  fn remove_cover(cover_id: Int?) {
    at = @details.covers.find_where(it => it.id.value() == cover_id) else return
    going = @details.covers.remove(at).readers.value() else []
    if @stage is :revealed {
      @details.guests.set((@details.guests.value() else []) + going)
    }
  }

  // The usual way to plan a surprise is to add everyone, and then to pick who mustn't know.
  fn keep_from(chosen: [GuestId]) {
    @details.guests.set((@details.guests.value() else []).filter(it => not chosen.has(it)))
  }

  <div class="versions">
    <div class="card stack truth">
      <h2>"What's really happening"</h2>
      <ListingFields shown={edit @details.real} places={plan.atlas.places} prefix="Event"/>
      <GuestPicker
        chosen={edit @details.guests}
        label="Guests who are told this"
        guests={plan.guests}
        taken={@taken}
      />
      <div>
        <button
          type="button"
          class="small"
          disabled={@left_out.is_empty()}
          on.click={@details.guests.set((@details.guests.value() else []) + @left_out)}
        >
          "Add everyone else"
        </button>
      </div>
    </div>
    <div class="stack">
      for i, told in @details.covers {
        <CoverFields
          id={id}
          told={edit @details.covers[i]}
          label="Cover {i + 1}"
          plan={plan}
          event_id={@event_id}
          stage={@stage}
          real={@details.real.value()}
          taken={@readers}
          may_escort={may_escort(told)}
          on.choose={keep_from(value)}
          on.remove={remove_cover(told.id.value())}
        />
      }
      <div class="invitation stack">
        if @details.covers.is_empty() {
          <h2>"Is it a surprise?"</h2>
          <p class="muted">
            "Give anyone who mustn't know a harmless event to read instead. They're still going to the real one."
          </p>
        }
        <button type="button" on.click={add_cover()}>
          <Icon name={icons.venetian_mask}/>"Add a cover story"
        </button>
      </div>
    </div>
  </div>
  if @details.value() is some(typed) {
    edited = Event { id: @event_id, details: typed, stage: @stage }
    <ProblemList plan={plan} found={problems_if_saved(plan, edited)}/>
  }
}
