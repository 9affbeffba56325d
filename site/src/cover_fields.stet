// One cover story in an event's form.
import calls { Edit }
import editing { Draft }
import icons { Icon }
import ../../share/atlas { Minutes, PlaceId }
import ../../share/cover { Cover, Escort }
import ../../share/event { Details, Event, EventId, Stage }
import ../../share/guest { Guest, GuestId }
import ../../share/listing { Listing }
import ../../share/plan { Plan }
import ../../src/places
import ./event_fields { GuestPicker, ListingFields }
import ./verdict { Verdict }

// `real` is none until the event's own fields have been filled in.
pub view CoverFields(
  id: Text,
  edit told: Draft<Cover>,
  label: Str,
  plan: Plan,
  event_id: EventId,
  stage: Stage,
  real: Listing?,
  taken: [GuestId],
  may_escort: [Guest],
  on.choose: List<GuestId>,
  on.remove,
) {
  <div class="card stack cover">
    <div class="row">
      <h2><Icon name={icons.venetian_mask}/>" {label}"</h2>
      <button
        type="button"
        class="ghost small end"
        aria-label="Remove {label}"
        on.click={on.remove()}
      >
        "Remove"
      </button>
    </div>
    <GuestPicker
      chosen={edit @told.readers}
      label="{label} is told to"
      guests={plan.guests}
      taken={taken}
      on.choose={on.choose(value)}
    />
    <ListingFields shown={edit @told.story} places={plan.atlas.places} prefix={label}/>
    <EscortFields escort={edit @told.escort} offered={may_escort} prefix={label}/>
    if real is some(truth) and @told.story.value() is some(story) {
      // The event's other covers are left out, since they may be half written.
      alone = Cover {
        id: 0,
        readers: @told.readers.value() else [],
        story,
        escort: @told.escort.value(),
      }
      details = Details { real: truth, guests: may_escort.map(it => it.id), covers: [alone] }
      edited = Event { id: event_id, details, stage }
      <Verdict plan={plan} edited={edited} story={story}/>
      if plan.atlas.travel(story.place, truth.place) is none {
        <TravelPrompt id={id} from={story.place} to={truth.place}/>
      }
      missing = cover.missing_things(story, truth)
      if not missing.is_empty() {
        <div>
          <button
            type="button"
            class="small"
            on.click={for thing in missing { @told.story.bring.push(Draft.of(thing)) }}
          >
            "Add what's missing"
          </button>
        </div>
      }
    }
  </div>
}

view EscortFields(edit escort: Draft<Escort?>, offered: [Guest], prefix: Str) {
  <div class="columns escort">
    <div>
      <label>
        "Escort"
        <select
          aria-label="{prefix} escort"
          value={edit @escort.guest}
          on.change={if @escort.guest.value() is none { @escort.set(none) }}
        >
          <option value="">"Nobody"</option>
          for guest in offered { <option value={guest.id}>{guest.contact.name}</option> }
        </select>
      </label>
    </div>
    if @escort.is_on() {
      <div>
        <label>
          "When they meet"
          <select aria-label="{prefix} when they meet" value={edit @escort.meets}>
            <option value="at_set_off">"Picks them up"</option>
            <option value="at_start">"There from the start"</option>
          </select>
        </label>
      </div>
    }
  </div>
}

// Saves a missing travel time from here, so that she needn't leave a half-written event.
view TravelPrompt(id: Text, from: PlaceId, to: PlaceId) {
  var minutes: Minutes? = none

  fn save() {
    _ = await Server.places.set_travel(id, from, to, Edit.of(none, @minutes))
  }

  <div class="row">
    <input
      aria-label="Travel time in minutes"
      placeholder="Minutes"
      inputmode="numeric"
      style.width="7rem"
      value={edit @minutes}
      on.keydown.enter.prevent={await save()}
    />
    <button type="button" disabled={@minutes is none} on.click={await save()}>
      "Save travel time"
    </button>
  </div>
}
