// The small wedding that most tests start from. Ann plans it, Nora and Sam are the couple, and Bo
// is a friend. The spa is 15 minutes from the inn and the pier is 30. Nobody has timed spa to pier.
import calls { Edit, Seen }
import time
import server/scenarios { TestClient }
import ../share/atlas { Atlas, Minutes, Place, Route, Venue }
import ../share/cover { Cover, Escort, Meets }
import ../share/event { Details, Event, EventId, Stage }
import ../share/guest { Contact, Guest, GuestId }
import ../share/hours { Hours }
import ../share/kept { Telling }
import ../share/listing { Listing, Things }
import ../share/plan { Heading, Plan }
import ./account { joined }
import ./events
import ./guests
import ./itineraries
import ./places
import ./weekends

// These are the ids that the server gives out.
pub const inn = 1
pub const spa = 2
pub const pier = 3
pub const nora = 4
pub const sam = 5
pub const bo = 6

pub const nora_and_sam = Heading {
  title: "Nora & Sam",
  wedding_day: time.Date { year: 2027, month: 6, day: 12 },
}

pub fn small_plan() -> Plan {
  Plan {
    heading: nora_and_sam,
    atlas: Atlas {
      places: [place(inn, "Inn"), place(spa, "Spa"), place(pier, "Pier")],
      routes: [Route { a: inn, b: spa, minutes: 15 }, Route { a: inn, b: pier, minutes: 30 }],
    },
    guests: [named(nora, "Nora"), named(sam, "Sam"), named(bo, "Bo")],
  }
}

fn place(id: Int, name: Str) -> Place {
  Place { id, venue: Venue { name, address: "{id} Shore Road" } }
}

fn named(id: Int, name: Str) -> Guest {
  Guest { id, contact: Contact { name, email: "{name}@example.com" } }
}

// Something on the wedding day.
pub fn saturday(title: Str, place: Int, starts: Str, ends: Str, bring: Things = []) -> Listing {
  when = Hours { day: nora_and_sam.wedding_day, starts: clock(starts), ends: clock(ends) }
  Listing { title, place, when, bring }
}

pub fn clock(text: Str) -> time.TimeOfDay { time.TimeOfDay.parse(text) else panic("not a time") }

pub fn lunch() -> Details {
  Details { real: saturday("Lunch", inn, "12:00", "13:00"), guests: [nora, sam] }
}

// A surprise for Nora that Bo is in on. She has to leave the inn at 17:30.
pub fn cruise() -> Details {
  drinks = saturday("Drinks", inn, "17:00", "19:00", bring: ["Coat"])
  Details {
    real: saturday("Cruise", pier, "18:00", "21:00", bring: ["Coat"]),
    guests: [bo],
    covers: [Cover { id: 1, readers: [nora], story: drinks }],
  }
}

// Gives an event's first cover this escort.
pub fn escorted(take details: Details, guest: GuestId, meets: Meets = :at_set_off) -> Details {
  details.covers[0].escort = Escort { guest, meets }
  details
}

// The small plan, with these events published.
pub fn plan_with(all_details: [Details]) -> Plan {
  var plan = small_plan()
  for i, details in all_details {
    plan.events.push(Event { id: 10 + i, details, stage: :published })
  }

  plan.kept = kept.after_save(plan)
  plan
}

// ## On the server

pub fn retimed(was: Minutes?, now: Minutes?) -> Edit<Minutes?> { Edit.of(was, now) }

// Enters the small plan on the server, and returns the weekend's id.
pub fn enter_small_plan(planner: TestClient) -> Text {
  plan = small_plan()
  id = planner.send(Server.weekends.start(plan.heading))
  for it in plan.atlas.places {
    expect planner.send(Server.places.add(id, it.venue)) == it.id
  }

  for it in plan.guests {
    expect planner.send(Server.guests.add(id, it.contact)) == it.id
  }

  for route in plan.atlas.routes {
    _ = planner.send(Server.places.set_travel(id, route.a, route.b, retimed(none, route.minutes)))
  }

  id
}

// Returns Ann, and her weekend's id.
pub fn anns_weekend() -> (TestClient, Text) {
  ann = joined("ann")
  id = enter_small_plan(ann)
  (ann, id)
}

pub fn saved_event(planner: TestClient, id: Str, event_id: EventId) -> Event {
  plan = planner.send(Server.weekends.get(id))
  plan.events.first_where(it => it.id == event_id) else panic("no such event")
}

pub fn save_event(
  planner: TestClient,
  id: Str,
  event_id: EventId,
  details: Details,
  agreed: List<Telling> = [],
) {
  was = saved_event(planner, id, event_id).details
  _ = planner.send(Server.events.update(id, event_id, Edit.of(was, details), agreed))
}

pub fn change(planner: TestClient, id: Str, event_id: EventId, make_edit: fn(edit Details)) {
  var details = saved_event(planner, id, event_id).details
  make_edit(edit details)
  save_event(planner, id, event_id, details)
}

pub fn move_to(planner: TestClient, id: Str, event_id: EventId, stage: Stage) {
  planner.send(Server.events.set_stage(id, Seen.of(saved_event(planner, id, event_id)), stage))
}

// Adds an event and publishes it.
pub fn publish(planner: TestClient, id: Str, details: Details) -> EventId {
  event_id = planner.send(Server.events.add(id, details))
  move_to(planner, id, event_id, :published)
  event_id
}

// Joanna and Ann join the guests, in that order. The cruise is published, with Bo to pick Nora up
// and the others in on it. Returns the planner, the weekend's id and the cruise's.
pub fn cruise_for_five() -> (TestClient, Text, EventId) {
  (planner, id) = anns_weekend()
  joanna = planner.send(Server.guests.add(id, Contact { name: "Joanna" }))
  ann = planner.send(Server.guests.add(id, Contact { name: "Ann" }))
  details = Details { ..escorted(cruise(), bo), guests: [sam, bo, joanna, ann] }
  (planner, id, publish(planner, id, details))
}

// The names of what's on a guest's itinerary, without any escort's step.
pub fn read_by(planner: TestClient, id: Str, guest: GuestId) -> List<Text> {
  entries = planner.send(Server.itineraries.preview(id, guest)).entries
  entries.filter(it => it.step is none).map(it => Text(it.title))
}
