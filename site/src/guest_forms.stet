// Adding, editing and removing a guest.
import calls { Edit }
import editing { Draft }
import form_state
import icons { Icon }
import widgets/dialog
import ../../share/guest { Contact, Guest }
import ../../share/plan { Plan }
import ../../src/guests
import ./layout { Field }
import ./telling { save_or_ask }

pub view NewGuestForm(id: Text) {
  <form
    class="card add-guest"
    on.submit={
      _ = await Server.guests.add(id, form)
      form.reset()
      Window.focus("new-guest")
    }
  >
    <Field label="New guest" id="new-guest" name="name" required autocomplete="off"/>
    <Field label="Their email (optional)" name="email" type="email" autocomplete="off"/>
    <button class="primary">"Add guest"</button>
  </form>
}

pub view GuestButtons(id: Text, plan: Plan, guest: Guest) {
  live decision = calls.deciding_on(guest)
  live name = guest.contact.name
  var is_editing = false

  fn remove() {
    var detail = "They'll be taken off every event, and lose their itinerary."
    for event in plan.events {
      told = event.details.cover_escorted_by(guest.id) else continue
      detail.add(
        " {@name} was to bring {plan.names(told.readers)} to “{event.details.real.title}”."
      )
    }

    if await dialog.confirm(
      "Remove {@name}?",
      detail: detail,
      accept: "Remove",
      is_destructive: true,
    ) {
      await Server.guests.remove(id, @decision.seen)
    }
  }

  <a
    class="button ghost small"
    aria-label="See {@name}'s itinerary"
    href="/plan/{id}/guests/{guest.id}"
  >
    <Icon name={icons.eye}/>"Itinerary"
  </a>
  <button class="ghost icon" aria-label="Edit {@name}" on.click={@is_editing = true}>
    <Icon name={icons.pencil}/>
  </button>
  <button class="ghost icon" aria-label="Remove {@name}" on.click={await remove()}>
    <Icon name={icons.trash_2}/>
  </button>
  if @is_editing {
    <GuestEditor id={id} guest={guest} on.close={@is_editing = false}/>
  }
}

view GuestEditor(id: Text, guest: Guest, on.close) {
  var draft = Draft.of(guest.contact)

  fn save(change: Edit<Contact>) {
    is_saved = await save_or_ask(
      id,
      agreed => _ = await Server.guests.update(id, guest.id, change, agreed),
      (edit latest) => for edit it in latest.guests {
        if it.id == guest.id { it.contact = form_state.typed(change) }
      },
    )

    if is_saved { await on.close() }
  }

  <dialog.Dialog class="editor" aria-label="Edit a guest" on.close={on.close()}>
    <form edits={edit @draft} key={guest.id} on.submit={await save(form)}>
      <h2>"Edit a guest"</h2>
      <Field label="Guest's name" value={edit @draft.name} required/>
      <Field label="Guest's email" type="email" value={edit @draft.email}/>
      <p class="muted">"Whoever has this address can read this guest's itinerary."</p>
      <footer>
        <button type="button" on.click={on.close()}>"Cancel"</button>
        <button class="primary">"Save"</button>
      </footer>
    </form>
  </dialog.Dialog>
}
