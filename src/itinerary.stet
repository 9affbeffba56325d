// All that a guest is ever sent about a weekend. It has no ids and no lists of who else is going,
// since those would differ between an ordinary event and a cover story.
import ../share/atlas { Atlas, Minutes, Venue }
import ../share/event { Event }
import ../share/guest { Guest, GuestId }
import ../share/hours { Hours }
import ../share/listing { Listing }
import ../share/plan { Heading, Plan }

pub data Itinerary { heading: Heading, guest_name: Text, entries: List<Entry> }

pub data Entry {
  title: Text,
  when: Hours,
  venue: Venue,
  note: Text,
  bring: List<Text>,
  journey: Journey?,
}

// The way here from the day's previous entry.
pub data Journey { from: Text, minutes: Minutes }

pub fn for_address(plan: Plan, address: Str) -> Itinerary? {
  claim (result is not none) == plan.guests.any(it => it.has_email(address))

  of_guest(plan, try plan.guests.first_where(it => it.has_email(address)))
}

pub fn of_guest(plan: Plan, reader: Guest) -> Itinerary {
  told = plan.events.filter_map(event => version_for(event, reader.id))
  Itinerary {
    heading: plan.heading,
    guest_name: reader.contact.name,
    entries: lay_out(told, plan.atlas),
  }
}

// What this guest is told about an event, if anything.
fn version_for(event: Event, reader: GuestId) -> Listing? {
  if event.stage is :draft or not event.details.guests.has(reader) { return none }
  event.details.real
}

// This is given only what the guest is told, so the order and the journeys can't hint at more.
fn lay_out(told: [Listing], map: Atlas) -> List<Entry> {
  var entries = List<Entry>(), previous: Listing? = none
  for shown in told.sorted_by(it => (it.when.start(), it.when.end(), Text(it.title))) {
    entries.push(Entry {
      title: shown.title,
      when: shown.when,
      venue: map.venue(shown.place) else panic("a place that's in use can't be removed"),
      note: shown.note,
      bring: shown.bring,
      journey: if previous is some(earlier) { journey_between(map, earlier, shown) } else { none },
    })

    previous = shown
  }

  entries
}

fn journey_between(map: Atlas, earlier: Listing, later: Listing) -> Journey? {
  if earlier.when.day != later.when.day or earlier.place == later.place { return none }
  Journey { from: map.name(earlier.place), minutes: try map.travel(earlier.place, later.place) }
}
