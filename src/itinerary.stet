// All that a guest is ever sent about a weekend. It has no ids and no lists of who else is going,
// since those would differ between an ordinary event and a cover story.
import ../share/atlas { Atlas, Minutes, Venue }
import ../share/cover { Cover }
import ../share/event { Event }
import ../share/guest { Guest, GuestId }
import ../share/hours { Hours }
import ../share/listing { Listing }
import ../share/plan { Heading, Plan }

pub data Itinerary { heading: Heading, guest_name: Text, entries: List<Entry> }

pub data Entry {
  title: Text,
  when: Hours,
  venue: Venue,
  note: Text,
  bring: List<Text>,
  journey: Journey?,
  secrets: List<Secret>,
  replaces: OldStory?,
}

// What a guest had been told before the reveal. They may be at its place by now.
pub data OldStory { title: Text, journey: Journey? }

// A cover story, as it's told to someone who is in on the surprise and has to play along.
pub data Secret { kept_from: List<Text>, title: Text, place: Text, when: Hours }

// The way to an entry from somewhere else, such as the day's previous one.
pub data Journey { from: Text, minutes: Minutes }

pub fn for_address(plan: Plan, address: Str) -> Itinerary? {
  claim (result is not none) == plan.guests.any(it => it.has_email(address))
  claim if result is some(shown) {
    any it in plan.guests {
      it.has_email(address) and identical(shown, of_guest(plan, it))
    }
  }

  of_guest(plan, try plan.guests.first_where(it => it.has_email(address)))
}

pub fn of_guest(plan: Plan, reader: Guest) -> Itinerary {
  told = plan.events.filter_map(event => version_for(event, reader.id))
  Itinerary {
    heading: plan.heading,
    guest_name: reader.contact.name,
    entries: lay_out(told, plan.atlas, plan.guests),
  }
}

// What one guest is told about an event.
data Version { shown: Listing, covers_to_keep: List<Cover> = [], replaces: Listing? = none }

fn version_for(event: Event, reader: GuestId) -> Version? {
  // An empty itinerary would keep every secret, so these say what a reader does get.
  claim if event.details.story_for(reader) is some(told) and event.stage is :published {
    result?.shown == told
  }

  claim if event.details.story_for(reader) is not none and event.stage is :revealed {
    result?.shown == event.details.real
  }

  if event.stage is :draft { return none }
  if event.details.story_for(reader) is some(story) {
    if event.stage is :published { return Version { shown: story } }
    return Version { shown: event.details.real, replaces: story }
  }

  if not event.details.guests.has(reader) { return none }
  Version { shown: event.details.real, covers_to_keep: event.standing_covers() }
}

// This is given no events but the guest's versions, so the order and the journeys can't hint at
// more.
fn lay_out(told: [Version], map: Atlas, guests: [Guest]) -> List<Entry> {
  in_order =
    told.sorted_by(it => (it.shown.when.start(), it.shown.when.end(), Text(it.shown.title)))
  var entries = List<Entry>(), previous: Listing? = none
  for version in in_order {
    shown = version.shown
    entries.push(Entry {
      title: shown.title,
      when: shown.when,
      venue: map.venue(shown.place) else panic("a place that's in use can't be removed"),
      note: shown.note,
      bring: shown.bring,
      journey: if previous is some(earlier) and earlier.when.day == shown.when.day {
        journey_between(map, earlier, shown)
      } else {
        none
      },
      secrets: version.covers_to_keep.map(it => secret_of(it, map, guests)),
      replaces: version.replaces.map(story => OldStory {
        title: story.title,
        journey: journey_between(map, story, shown),
      }),
    })

    previous = shown
  }

  entries
}

fn secret_of(told: Cover, map: Atlas, guests: [Guest]) -> Secret {
  Secret {
    kept_from: guests.filter(it => told.readers.has(it.id)).map(it => Text(it.contact.name)),
    title: told.story.title,
    place: map.name(told.story.place),
    when: told.story.when,
  }
}

fn journey_between(map: Atlas, earlier: Listing, later: Listing) -> Journey? {
  if earlier.place == later.place { return none }
  Journey { from: map.name(earlier.place), minutes: try map.travel(earlier.place, later.place) }
}
