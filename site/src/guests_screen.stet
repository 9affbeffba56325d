// The guest list.
import browser
import fields
import icons { Icon }
import extra/data_table
import widgets/toasts
import ../../share/guest { Guest }
import ../../share/plan { Plan }
import ../../src/weekends
import ./guest_forms { GuestButtons, NewGuestForm }
import ./planner_layout { PlannerLayout }

data GuestRow { guest: Guest, events: Int, surprises: Text }

pub GuestRow is fields.Fields

fn row_for(plan: Plan, guest: Guest) -> GuestRow {
  hidden =
    plan.events.filter(event => event.stage is not :revealed and event.details.is_reader(guest.id))
  GuestRow {
    guest,
    events: plan.events.count(event => event.details.everyone().has(guest.id)),
    surprises: hidden.map(event => Text(event.details.real.title)).join(", "),
  }
}

view GuestsScreen(id: Text) at "/plan/{id}/guests" in PlannerLayout {
  live plan = await Server.weekends.get(id)

  <title>"Guests"</title>
  <header>
    <hgroup>
      <h1>"Guests"</h1>
      <p>
        "Send everyone the same link. Each signs in with their address below, and gets their own itinerary."
      </p>
    </hgroup>
    <button on.click={await copy_link(id)}><Icon name={icons.link}/>"Copy the link"</button>
  </header>
  <NewGuestForm id={id}/>
  <GuestTable id={id} plan={@plan}/>
}

fn copy_link(id: Text) {
  link = "{browser.window.origin}/weekend/{id}"
  if await Clipboard.write(link) {
    toasts.show("Copied. It's safe to post in the group chat.", kind: :success)
  } else {
    toasts.show("The link is {link}", duration: 0s)
  }
}

view GuestTable(id: Text, plan: Plan) {
  live columns = [
    data_table.column("guest.contact.name", "Name"),
    data_table.column("guest.contact.email", "Email"),
    data_table.column("events", "Events", cell_class: "wide-only"),
    data_table.column("surprises", "Doesn't know about", cell_class: "wrap"),
    data_table.actions_column("Actions", width: 220),
  ]
  live rows = plan.guests.map(guest => row_for(plan, guest))
  live table =
    data_table.table(@rows, row => "{row.guest.id}", @columns, default_sort: "guest.contact.name")

  <div class="stack">
    <data_table.Search table={@table} label="Find a guest"/>
    <data_table.Table
      table={@table}
      label="Guest list"
      empty="Nobody yet. Start with the happy couple."
    >
      view cell(row, field) {
        match field {
          "actions" => <GuestButtons id={id} plan={plan} guest={row.guest}/>
          "guest.contact.email" if row.guest.contact.email.is_blank() => <span class="muted">
            "None, so print theirs"
          </span>
          else => "{@table.cell_text(row, field)}"
        }
      }
    </data_table.Table>
    <data_table.Footer table={@table}/>
  </div>
}
