// The weekend's places, and the travel times between them.
import calls
import editing { Draft }
import icons { Icon }
import widgets/dialog
import ../../share/atlas { Place, Venue }
import ../../src/places
import ../../src/weekends
import ./layout { Field }
import ./planner_layout { PlannerLayout }
import ./travel_table { TravelTable }

view PlacesScreen(id: Text) at "/plan/{id}/places" in PlannerLayout {
  live plan = await Server.weekends.get(id)

  <title>"Places"</title>
  <header>
    <hgroup><h1>"Places"</h1><p>"Guests only see the places on their own itineraries."</p></hgroup>
  </header>
  <div class="columns" style.column-gap="3rem">
    <div class="stack">
      if @plan.atlas.places.is_empty() {
        <p class="empty">"Add the hotel, the venue and any secret spots."</p>
      }
      <ul class="list places">
        for place in @plan.atlas.places { <PlaceRow id={id} place={place}/> }
      </ul>
      <NewPlaceForm id={id}/>
    </div>
    <div class="wide stack">
      <hgroup>
        <h2>"Travel times"</h2>
        <p>
          "Door to door, either way. Each is saved as you leave its box. Skip any that nobody needs."
        </p>
      </hgroup>
      <TravelTable id={id} map={@plan.atlas}/>
    </div>
  </div>
}

view NewPlaceForm(id: Text) {
  <form
    class="card"
    on.submit={
      _ = await Server.places.add(id, form)
      form.reset()
    }
  >
    <Field label="New place" name="name" required autocomplete="off"/>
    <Field label="Its address (optional)" name="address" autocomplete="off"/>
    <button class="primary">"Add place"</button>
  </form>
}

view PlaceRow(id: Text, place: Place) {
  live decision = calls.deciding_on(place)
  live name = place.venue.name
  var is_editing = false

  fn remove() {
    if await dialog.confirm(
      "Remove {@name}?",
      detail: "Its travel times go too.",
      accept: "Remove",
      is_destructive: true,
    ) {
      await Server.places.remove(id, @decision.seen)
    }
  }

  <li tabindex="-1">
    <div><strong>{@name}</strong><small>{place.venue.address}</small></div>
    <button class="ghost icon" aria-label="Edit {@name}" on.click={@is_editing = true}>
      <Icon name={icons.pencil}/>
    </button>
    <button class="ghost icon" aria-label="Remove {@name}" on.click={await remove()}>
      <Icon name={icons.trash_2}/>
    </button>
    if @is_editing {
      <PlaceEditor id={id} place={place} on.close={@is_editing = false}/>
    }
  </li>
}

view PlaceEditor(id: Text, place: Place, on.close) {
  var draft: Draft<Venue> = Draft.of(place.venue)

  <dialog.Dialog aria-label="Edit a place" on.close={on.close()}>
    <form
      edits={edit @draft}
      key={place.id}
      on.submit={
        await Server.places.update(id, place.id, form)
        on.close()
      }
    >
      <h2>"Edit a place"</h2>
      <Field label="Name" value={edit @draft.name} required/>
      <Field label="Address" value={edit @draft.address}/>
      <footer>
        <button type="button" on.click={on.close()}>"Cancel"</button>
        <button class="primary">"Save"</button>
      </footer>
    </form>
  </dialog.Dialog>
}
